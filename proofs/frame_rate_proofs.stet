// Why removing the finished items in two goes is the same as removing them in one.

part of stage

// What `remove_finished` leaves and returns, in a form that a claim can call.
internal fn Stage.caught_up(self, now: Duration) -> (Stage<K, V>, List<Exit<K, V>>) {
  proved require @is_nested() and @parents_wait()

  var rest = copy self
  exits = rest.remove_finished(now)
  (rest, exits)
}

// A change's outcome depends on this stage only through `caught_up`.
pub spec fn Stage.changes_to(
  self,
  after: Stage<K, V>,
  exits: [Exit<K, V>],
  change: Change<K, V>,
  timing: Timing,
  now: Duration,
) -> Bool {
  (current, earlier) = @caught_up(now)
  (rest, caused) = current.changed(change, timing, now).caught_up(now)
  identical(after, rest) and identical(exits, earlier + caused)
}

pub proof fn removals_join<K: Key + Copy + Owned, V: Copy + Owned>(
  first: Stage<K, V>,
  second: Stage<K, V>,
  third: Stage<K, V>,
  early: [Exit<K, V>],
  late: [Exit<K, V>],
  between: Duration,
  now: Duration,
) {
  require between <= now
  require second.keeps(first, between) and first.lists_exits(early, between)
  require third.keeps(second, now) and second.lists_exits(late, now)

  claim third.keeps(first, now)
  claim first.lists_exits(early + late, now)

  filters_join(first.entries.entry_list(), between, now)
  prove every exit in late { exit.at > between and first.reports(exit) }
  prove every at in 0..late.size {
    every earlier in 0..at { first.sorts_before(late[earlier], late[at]) }
  }
}

proof fn filters_join<K: Key + Copy + Owned, V: Copy + Owned>(
  items: [MapEntry<K, Entry<K, V>>],
  between: Duration,
  now: Duration,
) {
  require between <= now

  claim identical(
    items
      .filter(item => not item.value.motion.has_left(between))
      .filter(item => not item.value.motion.has_left(now)),
    items.filter(item => not item.value.motion.has_left(now)),
  )
}

pub proof fn rest_is_unique<K: Key + Copy + Owned, V: Copy + Owned>(
  stage: Stage<K, V>,
  one: Stage<K, V>,
  other: Stage<K, V>,
  now: Duration,
) {
  require one.keeps(stage, now) and other.keeps(stage, now)

  claim identical(one, other)

  maps_go_by_entries()
}

// Only one list has just the finished exits, in order.
pub proof fn exits_are_unique<K: Key + Copy + Owned, V: Copy + Owned>(
  stage: Stage<K, V>,
  one: [Exit<K, V>],
  other: [Exit<K, V>],
  now: Duration,
) {
  require stage.lists_exits(one, now) and stage.lists_exits(other, now)

  claim identical(one, other)

  same_members_sorted(one, other, (first, second) => stage.sorts_before(first, second))
}
