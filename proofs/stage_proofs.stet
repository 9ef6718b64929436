// Why merging and removing keep a stage's rules.

part of stage

// These describe a stage that's partway through being merged.

spec fn Stage.key_of(self, source: Source, latest: Outline<K, V>) -> K? {
  match source {
    :row(row) => if row < latest.values.size { latest.values.key_at(row) } else { none }
    :leaving(position) => if position < @entries.size { @entries.key_at(position) } else { none }
  }
}

spec fn Stage.has_values_of(self, latest: Outline<K, V>) -> Bool {
  every key, entry in @entries {
    if latest.values.get(key) is some(given) {
      identical(entry.value, given.value) and entry.size == given.size
    }
  }
}

spec fn Stage.is_matched_as(self, previous: [Previous], latest: Outline<K, V>) -> Bool {
  previous.size == @entries.size and every at, item in previous {
    item.row == latest.values.position(@entries.key_at(at)) and match @entries.value_at(at).parent {
      some(parent) => item.parent == @entries.position(parent)
      none => item.parent is none
    }
  }
}

spec fn Stage.is_woven_as(
  self,
  sources: [Source],
  previous: [Previous],
  latest: Outline<K, V>,
) -> Bool {
  opaque

  @is_nested()
    and is_forest(latest.rows)
    and @is_matched_as(previous, latest)
    and weave.is_drawing_order(previous, latest.rows, sources)
}

// Whether `next` has an entry for each source, with the parent and the depth that weaving gave it.
spec fn Stage.is_arranged_as(
  self,
  next: Stage<K, V>,
  sources: [Source],
  previous: [Previous],
  latest: Outline<K, V>,
) -> Bool {
  next.entries.size == sources.size
    and every at, source in sources { @is_arranged_at(next, source, previous, latest, at) }
}

spec fn Stage.is_arranged_at(
  self,
  next: Stage<K, V>,
  source: Source,
  previous: [Previous],
  latest: Outline<K, V>,
  at: Int,
) -> Bool {
  0 <= at < next.entries.size
    and next.entries.key_at(at) == @key_of(source, latest)
    and next.entries.value_at(at).parent == @parent_key_of(source, previous, latest)
    and next.entries.value_at(at).depth == weave.depth_of(previous, latest.rows, source)
    and next.entries.value_at(at).depth <= at
    and next.entries.value_at(at).motion.is_exit == (source is :leaving(_))
}

spec fn Stage.parent_key_of(
  self,
  source: Source,
  previous: [Previous],
  latest: Outline<K, V>,
) -> K? {
  @key_of(try weave.parent_of(previous, latest.rows, source), latest)
}

// The next source isn't on the new stage yet, and its parent is.
proof fn can_come_next<K: Key + Copy + Owned, V: Copy + Owned>(
  stage: Stage<K, V>,
  latest: Outline<K, V>,
  previous: [Previous],
  sources: [Source],
  next: Stage<K, V>,
  at: Size,
) {
  require stage.is_woven_as(sources, previous, latest) and at < sources.size
  require stage.is_arranged_as(next, sources[..at], previous, latest)

  source = sources[at]
  parent = stage.parent_key_of(source, previous, latest)
  depth = weave.depth_of(previous, latest.rows, source)

  claim stage.key_of(source, latest) is some(key) and not next.entries.has(key)
  claim match parent {
    some(key) => next.entries.get(key) is some(entry) and depth == entry.depth + 1 and depth <= at
    none => depth == 0
  }

  claim match source {
    :row(row) => row < latest.rows.size and latest.rows[row].above() < row
    :leaving(position) => position < stage.entries.size
      and parent == stage.entries.value_at(position).parent
      and not latest.values.has(stage.entries.key_at(position))
  }
}

proof fn comes_out_nested<K: Key + Copy + Owned, V: Copy + Owned>(
  stage: Stage<K, V>,
  latest: Outline<K, V>,
  previous: [Previous],
  sources: [Source],
  next: Stage<K, V>,
) {
  require stage.is_woven_as(sources, previous, latest)
  require stage.is_arranged_as(next, sources, previous, latest)

  claim next.is_nested()
}

proof fn comes_out_whole<K: Key + Copy + Owned, V: Copy + Owned>(
  stage: Stage<K, V>,
  latest: Outline<K, V>,
  previous: [Previous],
  sources: [Source],
  next: Stage<K, V>,
) {
  require stage.is_woven_as(sources, previous, latest)
  require stage.is_arranged_as(next, sources, previous, latest)
  require next.has_values_of(latest)

  claim next.shows(latest)
  claim every key: K {
    next.entries.has(key) == (stage.entries.has(key) or latest.values.has(key))
  }

  unfold stage.is_woven_as(sources, previous, latest)
}

proof fn holding_moves_nothing<K: Key + Copy + Owned, V: Copy + Owned>(
  before: Stage<K, V>,
  after: Stage<K, V>,
  latest: Outline<K, V>,
) {
  require after.differs_only_in_later_exits(before) and before.shows(latest)

  claim every key: K { after.entries.position(key) == before.entries.position(key) }
  claim after.shows(latest)
}

// So `is_parent_at` says whether an item has children.
proof fn first_child_is_next<K: Key + Copy + Owned, V: Copy + Owned>(
  stage: Stage<K, V>,
  at: Size,
  now: Duration,
) {
  require stage.is_nested() and stage.is_current(now) and at < stage.entries.size

  has_children = stage.has_children(stage.entries.key_at(at), now)

  claim has_children == stage.is_parent_at(at)
  claim if stage.parents_wait() and stage.motion_at(at).is_exit and has_children {
    now < stage.motion_at(at).start
  }
}

// No parent is removed before its children, so what's left is still a tree.
proof fn stays_nested<K: Key + Copy + Owned, V: Copy + Owned>(
  before: Stage<K, V>,
  after: Stage<K, V>,
  now: Duration,
) {
  require before.is_nested() and before.parents_wait() and after.keeps(before, now)

  claim after.parents_wait()
  claim after.is_nested()
}

// The rules take no account of an item that has left, so removing it changes nothing for them.
proof fn removal_keeps_plans<K: Key + Copy + Owned, V: Copy + Owned>(
  before: Stage<K, V>,
  after: Stage<K, V>,
  now: Duration,
) {
  require after.keeps(before, now)

  claim every key: K { after.motion_of(key, now) == before.motion_of(key, now) }
  claim every key: K {
    after.has_children(key, now) == before.has_children(key, now)
  }
}

// An item that's there all through a change has the same value at its end, if the step between the
// two removals leaves that alone.
proof fn removals_keep_value<K: Key + Copy + Owned, V: Copy + Owned>(
  before: Stage<K, V>,
  current: Stage<K, V>,
  changed: Stage<K, V>,
  after: Stage<K, V>,
  key: K,
  now: Duration,
) {
  require current.keeps(before, now) and after.keeps(changed, now)
  require after.entries.has(key) and current.entries.has(key) and changed.entries.has(key)
  require identical(changed.entries[key].value, current.entries[key].value)

  claim before.entries.has(key) and identical(after.entries[key].value, before.entries[key].value)
}

// Only items that are leaving are removed. Without this, some users' types take a long search.
proof fn removal_keeps_rows<K: Key + Copy + Owned, V: Copy + Owned>(
  before: Stage<K, V>,
  after: Stage<K, V>,
  latest: Outline<K, V>,
  now: Duration,
) {
  require after.keeps(before, now) and before.shows(latest)

  claim after.shows(latest)
}

// A child that its parent is still waiting for isn't removed.
proof fn removal_keeps_waits<K: Key + Copy + Owned, V: Copy + Owned>(
  before: Stage<K, V>,
  after: Stage<K, V>,
  now: Duration,
) {
  require after.keeps(before, now)

  claim every key, entry in after.entries {
    if entry.motion.start > now and before.has_child_until(key, entry.motion.start) {
      after.has_child_until(key, entry.motion.start)
    }
  }
}

// A child has finished whenever its parent has, no later and at a greater depth.
proof fn children_sort_first<K: Key + Copy + Owned, V: Copy + Owned>(
  stage: Stage<K, V>,
  exits: [Exit<K, V>],
  key: K,
  parent: K,
  now: Duration,
) {
  require stage.entries.get(key) is some(child)
    and child.parent == parent
    and stage.is_awaited(child)
  require times_reported(exits, key) == if stage.has_left(key, now) { 1 } else { 0 }
  require times_reported(exits, parent) == if stage.has_left(parent, now) { 1 } else { 0 }
  require every exit in exits { stage.reports(exit) }
  require every at, later in exits {
    every earlier in exits[..at] {
      earlier.at < later.at or (earlier.at == later.at and earlier.depth >= later.depth)
    }
  }

  claim is_reported_first(exits, key, parent)
}

pub proof fn nothing_jumps<K: Key + Copy + Owned, V: Copy + Owned>(
  before: Stage<K, V>,
  after: Stage<K, V>,
  frame: Frame<K, V>,
  timing: Timing,
  now: Duration,
) {
  require before.animates_to(after, frame.exits, timing, now)
    or before.retimes_to(after, frame.exits, timing, now)
  require after.is_drawn_as(frame.items, now)

  claim before.is_continued_by(frame.items, timing, now)

  prove every key, entry in after.entries {
    if now + (if entry.motion.is_exit { timing.exit } else { timing.enter }) > now {
      entry.motion.level_at(now) == before.level_of(key, now)
    }
  }
}
