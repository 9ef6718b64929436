// Why a change of timing keeps the rules in retiming_rules.stet.

part of stage

// Whether the item at this index has been retimed on `next`, where no parent waits yet.
spec fn Stage.is_retimed_at(
  self,
  next: Stage<K, V>,
  at: Int,
  timing: Timing,
  now: Duration,
) -> Bool {
  require 0 <= at < @entries.size and at < next.entries.size

  planned = next.entries.value_at(at).motion
  has_children = @has_children(@entries.key_at(at), now)
  allows_retiming(@entries.value_at(at).motion, planned, has_children, timing, now)
    and if planned.is_exit and has_children { planned.start == now }
}

proof fn holding_keeps_retiming<K: Key + Copy + Owned, V: Copy + Owned>(
  stage: Stage<K, V>,
  unheld: Stage<K, V>,
  next: Stage<K, V>,
  timing: Timing,
  now: Duration,
) {
  require stage.is_nested() and stage.is_current(now) and unheld.differs_only_in_motions(stage)
  require every at in 0..stage.entries.size { stage.is_retimed_at(unheld, at, timing, now) }
  require next.differs_only_in_later_exits(unheld) and next.is_held_by_children(unheld)

  claim next.differs_only_in_motions(stage)
  claim stage.retimes_each(next, timing, now)

  new_motions_move_nothing(stage, unheld)
  new_motions_move_nothing(stage, next)
}

// A change of timing removes the exits that were due, retimes, and then removes those that it has
// `caused`. `current` and `retimed` are the stages in between.
proof fn retiming_keeps_rules<K: Key + Copy + Owned, V: Copy + Owned>(
  before: Stage<K, V>,
  current: Stage<K, V>,
  retimed: Stage<K, V>,
  after: Stage<K, V>,
  caused: [Exit<K, V>],
  timing: Timing,
  now: Duration,
) {
  require current.keeps(before, now) and current.is_nested() and after.keeps(retimed, now)
  require retimed.differs_only_in_motions(current) and current.retimes_each(retimed, timing, now)
  require retimed.lists_exits(caused, now) and after.is_nested() and after.is_current(now)

  claim every key: K {
    retimed.entries.position(key) == current.entries.position(key)
  }

  claim before.keeps_data(after) and before.leaves_as_it_was(after, now)
  claim before.retimes_each(after, timing, now) and after.moves_at(timing)
  claim after.has_no_instant_wait(timing, now)
  claim every exit in caused { before.is_due(exit, timing, now) } by {
    retimed_exit_is_due(before, current, retimed, timing, now, exit)
  }

  // This gives the first claim.
  new_motions_move_nothing(current, retimed)
  retiming_keeps_data(before, current, retimed, after, now)
  retiming_keeps_time(before, current, retimed, after, timing, now)
  retiming_leaves_no_instant_wait(before, after, timing, now)
}

proof fn retiming_keeps_data<K: Key + Copy + Owned, V: Copy + Owned>(
  before: Stage<K, V>,
  current: Stage<K, V>,
  retimed: Stage<K, V>,
  after: Stage<K, V>,
  now: Duration,
) {
  require current.keeps(before, now) and current.is_nested() and after.keeps(retimed, now)
  require retimed.differs_only_in_motions(current)

  claim before.keeps_data(after) and before.leaves_as_it_was(after, now)

  new_motions_move_nothing(current, retimed)

  // This is for values that are variants with one case.
  prove every key, _ in after.entries {
    before.entries.has(key) and identical(after.entries[key].value, before.entries[key].value)
  } by {
    removals_keep_value(before, current, retimed, after, key, now)
  }
}

proof fn retiming_keeps_time<K: Key + Copy + Owned, V: Copy + Owned>(
  before: Stage<K, V>,
  current: Stage<K, V>,
  retimed: Stage<K, V>,
  after: Stage<K, V>,
  timing: Timing,
  now: Duration,
) {
  require current.keeps(before, now) and after.keeps(retimed, now)
  require current.retimes_each(retimed, timing, now)

  claim before.retimes_each(after, timing, now) and after.moves_at(timing)

  removal_keeps_plans(before, current, now)
  removal_keeps_waits(retimed, after, now)
}

proof fn retimed_exit_is_due<K: Key + Copy + Owned, V: Copy + Owned>(
  before: Stage<K, V>,
  current: Stage<K, V>,
  retimed: Stage<K, V>,
  timing: Timing,
  now: Duration,
  exit: Exit<K, V>,
) {
  require current.keeps(before, now) and current.is_nested()
  require retimed.differs_only_in_motions(current) and current.retimes_each(retimed, timing, now)
  require retimed.has_left(exit.key, now) and retimed.reports(exit)

  claim before.is_due(exit, timing, now)
}
