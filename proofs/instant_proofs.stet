// Why nothing waits for an instant motion, which is one that has neither a time nor a stagger.

part of stage

// Whether an arrival would have nothing to wait for: no stagger, and no parent that's waiting.
spec fn Stage.admits_instantly(self, timing: Timing, now: Duration) -> Bool {
  has_instant_entrances(timing) and @has_no_waiting_arrival(now)
}

proof fn update_leaves_no_instant_wait<K: Key + Copy + Owned, V: Copy + Owned>(
  before: Stage<K, V>,
  current: Stage<K, V>,
  merged: Stage<K, V>,
  after: Stage<K, V>,
  timing: Timing,
  now: Duration,
) {
  require before.has_no_instant_wait(timing, now)
    and current.keeps(before, now)
    and after.keeps(merged, now)
  require if current.admits_instantly(timing, now) { merged.has_no_waiting_arrival(now) }
  require before.times(after, timing, now, before.removals(key => after.is_present(key)))
  require after.is_nested() and after.is_current(now)

  claim after.has_no_instant_wait(timing, now)

  if has_instant_exits(timing) { none_is_leaving(after, 0) }
}

proof fn retiming_leaves_no_instant_wait<K: Key + Copy + Owned, V: Copy + Owned>(
  before: Stage<K, V>,
  after: Stage<K, V>,
  timing: Timing,
  now: Duration,
) {
  require before.retimes_each(after, timing, now) and after.is_nested() and after.is_current(now)

  claim after.has_no_instant_wait(timing, now)

  if has_instant_exits(timing) { none_is_leaving(after, 0) }
}

// If an item could only still be leaving because a child holds it, then the last one isn't.
proof fn none_is_leaving<K: Key + Copy + Owned, V: Copy + Owned>(stage: Stage<K, V>, from: Size) {
  require stage.is_nested() and from <= stage.entries.size
  require every key, entry in stage.entries {
    if entry.motion.is_exit { stage.has_child_until(key, entry.motion.start) }
  }

  decreases stage.entries.size - from

  claim every at in from..stage.entries.size { not stage.entries.value_at(at).motion.is_exit }

  if from < stage.entries.size { none_is_leaving(stage, from + 1) }
}
