// Why an update keeps the rules in update_rules.stet.

part of stage

// The number of these sources that were present until now, and so may take a turn to leave.
spec fn Stage.turns(self, sources: [Source]) -> Int { sources.count(source => @is_removal(source)) }

spec fn Stage.is_removal(self, source: Source) -> Bool {
  source is :leaving(position)
    and position < @entries.size
    and not @entries.value_at(position).motion.is_exit
}

proof fn turns_are_removals<K: Key + Copy + Owned, V: Copy + Owned>(
  stage: Stage<K, V>,
  latest: Outline<K, V>,
  previous: [Previous],
  sources: [Source],
) {
  require stage.is_woven_as(sources, previous, latest)

  claim stage.turns(sources) <= stage.removals(key => latest.values.has(key))

  unfold stage.is_woven_as(sources, previous, latest)
  takers = sources.filter(source => stage.is_removal(source))
  removed = stage.entries.entry_list()
    .filter(item => not item.value.motion.is_exit and not latest.values.has(item.key))
  pigeonhole(takers, source => stage.key_of(source, latest), removed.map(item => some(item.key)))
}

// Whether each motion on `next` is allowed, and each leaving parent is to start at once.
spec fn Stage.plans(self, next: Stage<K, V>, timing: Timing, now: Duration, removals: Int) -> Bool {
  every key, entry in next.entries {
    @allows(key, entry.motion, timing, now, removals)
      and (@motion_of(key, now) is not none
        or next.is_first_turn(entry.motion.start, entry.parent, timing, now))
      and if entry.motion.is_exit and @has_children(key, now) { entry.motion.start == now }
  }
}

// What's true of `next` when these sources have been pushed on it.
spec fn Stage.is_partly_merged(
  self,
  next: Stage<K, V>,
  sources: [Source],
  previous: [Previous],
  latest: Outline<K, V>,
  timing: Timing,
  now: Duration,
  removals: Int,
) -> Bool {
  opaque

  claim if result { @is_arranged_as(next, sources, previous, latest) }

  @is_arranged_as(next, sources, previous, latest)
    and next.has_values_of(latest)
    and @leaves_as_it_was(next, now)
    and @plans(next, timing, now, removals)
}

// What's true of the two staggers when these sources have been pushed on `next`.
spec fn Stage.are_staggers_after(
  self,
  sources: [Source],
  next: Stage<K, V>,
  arrivals: Stagger,
  departures: Stagger,
  timing: Timing,
  now: Duration,
) -> Bool {
  arrivals.is_from(now, timing.enter_stagger, timing.max_delay)
    and departures.is_from(now, timing.exit_stagger, timing.max_delay)
    and departures.is_within(@turns(sources), now)
    and if @admits_instantly(timing, now) {
      next.has_no_waiting_arrival(now) and arrivals.is_within(0, now)
    }
}

// If the next source is leaving, it's known whether it has children, and a turn is left for it.
proof fn can_leave_next<K: Key + Copy + Owned, V: Copy + Owned>(
  stage: Stage<K, V>,
  sources: [Source],
  at: Size,
  now: Duration,
  removals: Int,
) {
  require stage.is_nested() and stage.is_current(now)
  require at < sources.size and stage.turns(sources) <= removals

  claim if stage.is_removal(sources[at]) { stage.turns(sources[..at]) < removals }
  claim if sources[at] is :leaving(position) and position < stage.entries.size {
    stage.has_children(stage.entries.key_at(position), now) == stage.is_parent_at(position)
  }

  // This is why the second claim holds.
  if sources[at] is :leaving(position) and position < stage.entries.size {
    first_child_is_next(stage, position, now)
  }
}

proof fn merges_one_more<K: Key + Copy + Owned, V: Copy + Owned>(
  stage: Stage<K, V>,
  latest: Outline<K, V>,
  previous: [Previous],
  sources: [Source],
  last: Stage<K, V>,
  next: Stage<K, V>,
  at: Size,
  timing: Timing,
  now: Duration,
  removals: Int,
) {
  require at < sources.size
    and stage.is_partly_merged(last, sources[..at], previous, latest, timing, now, removals)
  require next.entries.size == at + 1
    and identical(next.entries.entry_list()[..at], last.entries.entry_list())
  require stage.is_arranged_at(next, sources[at], previous, latest, at)
  require stage.motion_of(next.entries.key_at(at), now) is not none
    or last.is_first_turn(
      next.entries.value_at(at).motion.start,
      next.entries.value_at(at).parent,
      timing,
      now,
    )
  require stage.is_merged_as(
    next.entries.key_at(at),
    next.entries.value_at(at),
    latest,
    timing,
    now,
    removals,
  )

  claim stage.is_partly_merged(next, sources[..at + 1], previous, latest, timing, now, removals)
}

spec fn Stage.is_merged_as(
  self,
  key: K,
  entry: Entry<K, V>,
  latest: Outline<K, V>,
  timing: Timing,
  now: Duration,
  removals: Int,
) -> Bool {
  @allows(key, entry.motion, timing, now, removals)
    and (if latest.values.get(key) is some(given) {
      identical(entry.value, given.value) and entry.size == given.size
    })
    and if entry.motion.is_exit {
      @entries.get(key) is some(last)
        and identical(entry.value, last.value)
        and entry.size == last.size
        and entry.parent == last.parent
        and if @has_children(key, now) { entry.motion.start == now }
    }
}

// An item only starts later than on `unheld` if a child's motion ends just then.
spec fn Stage.is_held_by_children(self, unheld: Stage<K, V>) -> Bool {
  every key, entry in @entries {
    unheld.entries.get(key)?.motion == entry.motion or @has_child_until(key, entry.motion.start)
  }
}

proof fn holding_keeps_time<K: Key + Copy + Owned, V: Copy + Owned>(
  stage: Stage<K, V>,
  unheld: Stage<K, V>,
  next: Stage<K, V>,
  timing: Timing,
  now: Duration,
  removals: Int,
) {
  require stage.plans(unheld, timing, now, removals) and stage.leaves_as_it_was(unheld, now)
  require next.differs_only_in_later_exits(unheld)
    and next.is_held_by_children(unheld)
    and next.parents_wait()

  claim stage.leaves_as_it_was(next, now)
  claim stage.times(next, timing, now, removals)
  claim every key, entry in next.entries { stage.allows(key, entry.motion, timing, now, removals) }
}

proof fn none_is_put_off<K: Key + Copy + Owned, V: Copy + Owned>(
  stage: Stage<K, V>,
  next: Stage<K, V>,
  timing: Timing,
  now: Duration,
  removals: Int,
) {
  require next.is_nested() and stage.parents_wait() and stage.moves_at(timing)
  require stage.times(next, timing, now, removals) and stage.leaves_as_it_was(next, now)

  claim stage.puts_off_no_exit(next, now)

  prove every at in 0..next.entries.size {
    not stage.is_put_off(next.entries.key_at(at), next.entries.value_at(at).motion, now)
  } by {
    is_not_put_off(stage, next, timing, now, removals, at)
  }
}

// A parent waits for a child that it was already waiting for, and that child isn't put off either.
proof fn is_not_put_off<K: Key + Copy + Owned, V: Copy + Owned>(
  stage: Stage<K, V>,
  next: Stage<K, V>,
  timing: Timing,
  now: Duration,
  removals: Int,
  at: Size,
) {
  require at < next.entries.size and next.is_nested()
  require stage.parents_wait() and stage.moves_at(timing)
  require stage.times(next, timing, now, removals) and stage.leaves_as_it_was(next, now)
  decreases next.entries.size - at

  key = next.entries.key_at(at)
  planned = next.entries.value_at(at).motion

  claim not stage.is_put_off(key, planned, now)

  if planned.is_exit
      and stage.motion_of(key, now) is some(current)
      and current.is_exit
      and stage.has_children(key, now) {
    prove now < current.start
    prove every below in at + 1..next.entries.size {
      if next.entries.value_at(below).parent == key {
        next.entries.value_at(below).motion.end() <= current.start
      }
    } by {
      is_not_put_off(stage, next, timing, now, removals, below)
    }

    prove planned.start <= current.start
      and planned.from == current.from
      and planned.span == current.span
  }
}

// An update removes the exits that were due, merges, and then removes those that take no time.
// `current` and `merged` are the stages in between.
spec fn Stage.steps_to(
  self,
  current: Stage<K, V>,
  merged: Stage<K, V>,
  after: Stage<K, V>,
  latest: Outline<K, V>,
  timing: Timing,
  now: Duration,
) -> Bool {
  current.keeps(self, now)
    and after.keeps(merged, now)
    and current.times(merged, timing, now, current.removals(key => latest.values.has(key)))
    and current.leaves_as_it_was(merged, now)
    and every key: K { merged.is_present(key) == latest.values.has(key) }
}

// `caused` is the exits that were removed after merging.
proof fn update_keeps_rules<K: Key + Copy + Owned, V: Copy + Owned>(
  before: Stage<K, V>,
  current: Stage<K, V>,
  merged: Stage<K, V>,
  after: Stage<K, V>,
  caused: [Exit<K, V>],
  latest: Outline<K, V>,
  timing: Timing,
  now: Duration,
) {
  removals = before.removals(key => after.is_present(key))

  require before.parents_wait()
    and before.moves_at(timing)
    and before.has_no_instant_wait(timing, now)
  require before.steps_to(current, merged, after, latest, timing, now)
  require current.closes_up(merged, key => latest.values.has(key), now)
  require if current.admits_instantly(timing, now) { merged.has_no_waiting_arrival(now) }
  require merged.lists_exits(caused, now) and after.is_nested() and after.is_current(now)

  claim before.leaves_as_it_was(after, now) and before.times(after, timing, now, removals)
  claim before.closes_up(after, key => after.is_present(key), now)
  claim before.lets_none_overtake(after, now) and after.has_no_instant_wait(timing, now)
  claim before.puts_off_no_start(after) and before.puts_off_no_exit(after, now)
  claim every exit in caused { before.is_due(exit, timing, now) } by {
    merged_exit_is_due(before, current, merged, after, latest, timing, now, exit)
  }

  // Our own types can do without this first step, but some users' can't.
  update_keeps_data(before, current, merged, after, now)
  update_keeps_time(before, current, merged, after, latest, timing, now)
  update_closes_up(before, current, merged, after, latest, timing, now)
  none_overtakes(before, after, now)
  no_start_is_put_off(before, after, timing, now, removals)
  none_is_put_off(before, after, timing, now, removals)
  update_leaves_no_instant_wait(before, current, merged, after, timing, now)
}

proof fn update_keeps_data<K: Key + Copy + Owned, V: Copy + Owned>(
  before: Stage<K, V>,
  current: Stage<K, V>,
  merged: Stage<K, V>,
  after: Stage<K, V>,
  now: Duration,
) {
  require current.keeps(before, now) and after.keeps(merged, now)
  require current.leaves_as_it_was(merged, now)

  claim before.leaves_as_it_was(after, now)

  // This is for values that are variants with one case.
  prove every key, entry in after.entries {
    if entry.motion.is_exit {
      before.entries.has(key) and identical(after.entries[key].value, before.entries[key].value)
    }
  } by {
    removals_keep_value(before, current, merged, after, key, now)
  }
}

proof fn update_keeps_time<K: Key + Copy + Owned, V: Copy + Owned>(
  before: Stage<K, V>,
  current: Stage<K, V>,
  merged: Stage<K, V>,
  after: Stage<K, V>,
  latest: Outline<K, V>,
  timing: Timing,
  now: Duration,
) {
  require before.steps_to(current, merged, after, latest, timing, now)

  claim before.times(after, timing, now, before.removals(key => after.is_present(key)))

  prove every key: K { after.is_present(key) == latest.values.has(key) }

  // An item counts as removed if it isn't in the latest data.
  prove before.removals(key => after.is_present(key))
    == before.removals(key => latest.values.has(key))

  // The items that had already left weren't present, so they never counted.
  prove before.removals(key => latest.values.has(key))
    == current.removals(key => latest.values.has(key))

  // Taking the two removals together needs a long search, which fails for some users' types.
  removals = before.removals(key => after.is_present(key))
  first_removal_keeps_time(before, current, merged, timing, now, removals)
  second_removal_keeps_time(before, merged, after, timing, now, removals)
}

proof fn first_removal_keeps_time<K: Key + Copy + Owned, V: Copy + Owned>(
  before: Stage<K, V>,
  current: Stage<K, V>,
  merged: Stage<K, V>,
  timing: Timing,
  now: Duration,
  removals: Int,
) {
  require current.keeps(before, now) and current.times(merged, timing, now, removals)

  claim before.times(merged, timing, now, removals)

  removal_keeps_plans(before, current, now)
}

proof fn second_removal_keeps_time<K: Key + Copy + Owned, V: Copy + Owned>(
  before: Stage<K, V>,
  merged: Stage<K, V>,
  after: Stage<K, V>,
  timing: Timing,
  now: Duration,
  removals: Int,
) {
  require before.times(merged, timing, now, removals) and after.keeps(merged, now)

  claim before.times(after, timing, now, removals)

  removal_keeps_waits(merged, after, now)
}

proof fn merged_exit_is_due<K: Key + Copy + Owned, V: Copy + Owned>(
  before: Stage<K, V>,
  current: Stage<K, V>,
  merged: Stage<K, V>,
  after: Stage<K, V>,
  latest: Outline<K, V>,
  timing: Timing,
  now: Duration,
  exit: Exit<K, V>,
) {
  require before.steps_to(current, merged, after, latest, timing, now)
  require merged.has_left(exit.key, now) and merged.reports(exit)

  claim before.is_due(exit, timing, now)
}
