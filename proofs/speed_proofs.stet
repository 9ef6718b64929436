// Why a change of timing keeps the rules in speed_rules.stet.

part of stage

// Whether the item at this index has the new speed on `next`, where no parent waits yet.
spec fn Stage.is_replanned_at(
  self,
  next: Stage<K, V>,
  at: Int,
  timing: Timing,
  now: Duration,
) -> Bool {
  require 0 <= at < @entries.size and at < next.entries.size

  planned = next.entries.value_at(at).motion
  has_children = @has_children(@entries.key_at(at), now)
  allows_speed(@entries.value_at(at).motion, planned, has_children, timing, now)
    and if planned.is_exit and has_children { planned.start == now }
}

proof fn next_is_deeper<K: Key + Copy + Owned, V: Copy + Owned>(
  stage: Stage<K, V>,
  at: Size,
  now: Duration,
) {
  require stage.is_nested() and stage.parents_wait() and stage.is_current(now)
  require at < stage.entries.size

  planned = stage.entries.value_at(at).motion
  has_children = stage.has_children(stage.entries.key_at(at), now)

  claim has_children
    == (at + 1 < stage.entries.size
      and stage.entries.value_at(at + 1).depth > stage.entries.value_at(at).depth)
  claim if planned.is_exit and has_children { now < planned.start }
}

proof fn holding_keeps_pace<K: Key + Copy + Owned, V: Copy + Owned>(
  stage: Stage<K, V>,
  unheld: Stage<K, V>,
  next: Stage<K, V>,
  timing: Timing,
  now: Duration,
) {
  require stage.is_nested() and stage.is_current(now) and unheld.differs_only_in_motions(stage)
  require every at in 0..stage.entries.size { stage.is_replanned_at(unheld, at, timing, now) }
  require next.differs_only_in_later_exits(unheld) and next.is_held_by_children(unheld)

  claim next.differs_only_in_motions(stage)
  claim stage.paces(next, timing, now)

  new_motions_move_nothing(stage, unheld)
  new_motions_move_nothing(stage, next)
}

// A change removes the exits that were due, changes speed, and then removes those that take no
// time. `current` and `sped` are the stages in between.
proof fn change_keeps_time<K: Key + Copy + Owned, V: Copy + Owned>(
  before: Stage<K, V>,
  current: Stage<K, V>,
  sped: Stage<K, V>,
  after: Stage<K, V>,
  timing: Timing,
  now: Duration,
) {
  require current.keeps(before, now) and current.is_nested() and after.keeps(sped, now)
  require sped.differs_only_in_motions(current) and current.paces(sped, timing, now)

  claim every key: K { sped.entries.position(key) == current.entries.position(key) }
  claim before.keeps_data(after) and before.leaves_as_it_was(after, now)
  claim before.paces(after, timing, now) and after.moves_at(timing)

  new_motions_move_nothing(current, sped)
  prove every key: K { current.motion_of(key, now) == before.motion_of(key, now) }
  prove every key: K {
    current.has_children(key, now) == before.has_children(key, now)
  }

  prove every key, entry in after.entries {
    if entry.motion.start > now and sped.has_child_until(key, entry.motion.start) {
      after.has_child_until(key, entry.motion.start)
    }
  } by {
    unfinished_child_stays(sped, after, key, entry.motion.start, now)
  }
}

proof fn hurried_exit_is_due<K: Key + Copy + Owned, V: Copy + Owned>(
  before: Stage<K, V>,
  current: Stage<K, V>,
  sped: Stage<K, V>,
  timing: Timing,
  now: Duration,
  exit: Exit<K, V>,
) {
  require current.keeps(before, now) and current.is_nested()
  require sped.differs_only_in_motions(current) and current.paces(sped, timing, now)
  require sped.has_left(exit.key, now) and sped.reports(exit)

  claim before.is_due(exit, timing, now)
}

pub proof fn no_speed_jumps<K: Key + Copy + Owned, V: Copy + Owned>(
  before: Stage<K, V>,
  after: Stage<K, V>,
  frame: Frame<K, V>,
  timing: Timing,
  now: Duration,
) {
  require before.changes_speed_to(after, frame.exits, timing, now)
    and after.is_drawn_as(frame.items, now)

  claim before.is_continued_by(frame.items, timing, now)

  prove every key, entry in after.entries {
    if now + (if entry.motion.is_exit { timing.exit } else { timing.enter }) > now {
      entry.motion.level_at(now) == before.level_of(key, now)
    }
  }
}
