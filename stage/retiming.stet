// How the items that are being drawn take on a new timing.

part of stage

// Returns a stage on which every item moves at this timing's speed, and none waits for an instant
// motion.
fn Stage.retimed(take self, timing: Timing, now: Duration) -> Stage<K, V> {
  spec before = old self

  proved require @is_nested() and @parents_wait() and @is_current(now)

  claim never panics
  claim result.is_nested() and result.parents_wait()
  claim result.differs_only_in_motions(before) and before.retimes_each(result, timing, now)

  for at in 0..@entries.size {
    invariant @differs_only_in_motions(before)

    // The items so far are done. The prover finds this for our own types, but not for every user's.
    invariant every done in 0..at { before.is_retimed_at(self, done, timing, now) }

    // The rest haven't been touched. Some users' releases need this too.
    invariant every later in at..@entries.size {
      @entries.value_at(later).motion == before.entries.value_at(later).motion
    }

    proof first_child_is_next(before, at, now)
    has_children = @is_parent_at(at)
    edit planned = @entries.value_at(in_range(at, @entries.size)).motion
    planned = planned.at_speed(now, if planned.is_exit { timing.exit } else { timing.enter })
    if timing.is_instant(planned.is_exit) { planned.start = min(planned.start, now) }

    // A parent's wait is worked out afresh, since its children may now go sooner.
    if planned.is_exit and has_children { planned.start = now }
  }

  spec unheld = self
  proof new_motions_move_nothing(before, self)
  @hold_parents()
  proof holding_keeps_retiming(before, unheld, self, timing, now)
  self
}
