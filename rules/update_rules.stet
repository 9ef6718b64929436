// What an update may do to each item's motion. The claims on updates are written in these terms.

part of stage

// Whether an update at `now` may turn this stage into `after`, and report these exits.
pub spec fn Stage.animates_to(
  self,
  after: Stage<K, V>,
  exits: [Exit<K, V>],
  timing: Timing,
  now: Duration,
) -> Bool {
  @loses_nothing(after, exits, now)
    and @times(after, timing, now, @removals(key => after.is_present(key)))
    and @closes_up(after, key => after.is_present(key), now)
    and @lets_none_overtake(after, now)
    and @puts_off_no_start(after)
    and @puts_off_no_exit(after, now)
    and after.is_current(now)
    and every exit in exits { @is_due(exit, timing, now) }
}

// An item that isn't in the data is either still drawn, with its last value and size and under its
// last parent, or else reported once. One that's in the data is only reported if its exit was over
// before it came back.
spec fn Stage.loses_nothing(self, after: Stage<K, V>, exits: [Exit<K, V>], now: Duration) -> Bool {
  @leaves_as_it_was(after, now) and every key: K {
    times_reported(exits, key)
      == Int(@has_left(key, now) or (@entries.has(key) and not after.entries.has(key)))
  }
}

spec fn Stage.leaves_as_it_was(self, after: Stage<K, V>, now: Duration) -> Bool {
  every key, entry in after.entries {
    if entry.motion.is_exit {
      @entries.get(key) is some(last)
        and not @has_left(key, now)
        and identical(entry.value, last.value)
        and entry.size == last.size
        and entry.parent == last.parent
    }
  }
}

// Every item has a motion that's allowed, or else moves up in its line. No new item waits for
// longer than it may, and no parent for longer than its children take.
spec fn Stage.times(
  self,
  after: Stage<K, V>,
  timing: Timing,
  now: Duration,
  removals: Int,
) -> Bool {
  every key, entry in after.entries {
    (@allows(key, entry.motion, timing, now, removals) or @moves_up(key, entry.motion, now))
      and (@motion_of(key, now) is not none
        or after.is_first_turn(entry.motion.start, entry.parent, timing, now))
      and if entry.motion.is_exit and @has_children(key, now) {
        entry.motion.start == now or after.has_child_until(key, entry.motion.start)
      }
  }
}

spec fn Stage.allows(
  self,
  key: K,
  next: Motion,
  timing: Timing,
  now: Duration,
  removals: Int,
) -> Bool {
  if not next.is_exit {
    return allows_entrance(@motion_of(key, now), next, timing, now)
  }

  @motion_of(key, now) is some(current)
    and allows_exit(current, next, @has_children(key, now), timing, now, removals - 1)
}

// A new item starts from 0. One that comes back turns around at once, from where it is, and one
// that stays carries on.
spec fn allows_entrance(last: Motion?, next: Motion, timing: Timing, now: Duration) -> Bool {
  match last {
    none => next.from == 0 and next.span == timing.enter and next.start >= now
    some(current) if current.is_exit =>
      next.from == current.level_at(now) and next.span == timing.enter and next.start == now
    some(current) => next == current
  }
}

// A removed item leaves from where it is. Unless it has children, it waits for no more than one
// turn for each of the `others` that are removed with it, and then carries on.
spec fn allows_exit(
  current: Motion,
  next: Motion,
  has_children: Bool,
  timing: Timing,
  now: Duration,
  others: Int,
) -> Bool {
  if current.is_exit and not has_children { return next == current }
  if not (next.is_exit and next.from == current.level_at(now) and next.span == timing.exit) {
    return false
  }

  if has_children { return next.start >= now }
  if next.from == 0 { return next.start == now }
  is_in_time(next.start, timing, now)
    and next.start.micros() <= now.micros() + others * timing.exit_stagger.micros()
}

// A new item never starts before its parent, and only a wait for that outlasts the longest delay.
spec fn Stage.is_first_turn(
  self,
  start: Duration,
  parent: K?,
  timing: Timing,
  now: Duration,
) -> Bool {
  key = parent else return is_in_time(start, timing, now)
  @is_present(key)
    and (start == @turn_of(key) or (start > @turn_of(key) and is_in_time(start, timing, now)))
}

spec fn is_in_time(start: Duration, timing: Timing, now: Duration) -> Bool {
  start >= now and if timing.max_delay is some(delay) { start <= now + delay }
}

// An item that's in line may start sooner, though not yet.
spec fn Stage.moves_up(self, key: K, next: Motion, now: Duration) -> Bool {
  @is_in_line(key, now)
    and @entries.get(key) is some(entry)
    and next == Motion { ..entry.motion, start: next.start }
    and now < next.start <= entry.motion.start
}

// The items that stay in a line take its earliest turns, in order.
spec fn Stage.closes_up(self, after: Stage<K, V>, is_kept: fn(K) -> Bool, now: Duration) -> Bool {
  every key: K {
    if @stays_in_line(key, is_kept, now) { @is_new_turn(key, after.turn_of(key), is_kept, now) }
  }
}

// If n of the items ahead of this one stay, it takes the turn of whichever had n items ahead of it.
spec fn Stage.is_new_turn(
  self,
  key: K,
  turn: Duration,
  is_kept: fn(K) -> Bool,
  now: Duration,
) -> Bool {
  any giver: K {
    @share_line(giver, key, now)
      and turn == @turn_of(giver)
      and @count_ahead(giver, now) == @count_staying_ahead(key, is_kept, now)
  }
}

// An item never starts before one that was ahead of it, as a parent is of its new child.
spec fn Stage.lets_none_overtake(self, after: Stage<K, V>, now: Duration) -> Bool {
  every first: K {
    every second: K {
      if @is_ahead(first, second, now)
          and after.is_present(first) == @is_present(first)
          and after.is_present(second) == @is_present(second) {
        after.turn_of(first) <= after.turn_of(second)
      }
    }
  }
}

// An item that's kept in the data never starts later than it was going to.
spec fn Stage.puts_off_no_start(self, after: Stage<K, V>) -> Bool {
  every key: K {
    if @is_present(key) and after.is_present(key) { after.turn_of(key) <= @turn_of(key) }
  }
}

// No item is held forever, since an exit that isn't called off never ends later than it was going
// to.
spec fn Stage.puts_off_no_exit(self, after: Stage<K, V>, now: Duration) -> Bool {
  every key, entry in after.entries { not @is_put_off(key, entry.motion, now) }
}

spec fn Stage.is_put_off(self, key: K, next: Motion, now: Duration) -> Bool {
  @motion_of(key, now) is some(current)
    and current.is_exit
    and next.is_exit
    and next.end() > current.end()
}

// An exit is only reported before it has run if the item is invisible, or exits take no time.
spec fn Stage.is_due(self, exit: Exit<K, V>, timing: Timing, now: Duration) -> Bool {
  if @has_left(exit.key, now) { return @reports(exit) }
  @entries.get(exit.key) is some(last)
    and identical(exit.value, last.value)
    and exit.at == now
    and (last.motion.level_at(now) == 0 or now + timing.exit == now)
}

// Each item has the progress that it would have had with no update, or 0 if it's new. That leaves
// out a motion that takes no time, as each one does at the largest Duration.
pub spec fn Stage.is_continued_by(
  self,
  items: [Item<K, V>],
  timing: Timing,
  now: Duration,
) -> Bool {
  every item in items {
    if now + (if item.phase.is_present { timing.enter } else { timing.exit }) > now {
      identical(item.progress, F64(@level_of(item.key, now)) / 1e6)
    }
  }
}

spec fn Stage.level_of(self, key: K, now: Duration) -> motion.Level {
  if @entries.get(key) is some(entry) { entry.motion.level_at(now) } else { 0 }
}

// Every item enters or leaves at this timing's speed, whichever update brought or removed it.
pub spec fn Stage.moves_at(self, timing: Timing) -> Bool {
  every _, entry in @entries {
    entry.motion.span == if entry.motion.is_exit { timing.exit } else { timing.enter }
  }
}

// No item is still to enter, or to leave, if this timing makes that motion instant.
pub spec fn Stage.has_no_instant_wait(self, timing: Timing, now: Duration) -> Bool {
  (if has_instant_entrances(timing) { @has_no_waiting_arrival(now) })
    and if has_instant_exits(timing) {
      every _, entry in @entries { not entry.motion.is_exit }
    }
}

// A motion is instant if it has neither a time nor a stagger. These are kept apart from the code's
// `Timing.is_instant`, so that one slip can't change both.
spec fn has_instant_entrances(timing: Timing) -> Bool {
  timing.enter == 0s and timing.enter_stagger == 0s
}

spec fn has_instant_exits(timing: Timing) -> Bool {
  timing.exit == 0s and timing.exit_stagger == 0s
}

spec fn Stage.has_no_waiting_arrival(self, now: Duration) -> Bool {
  every _, entry in @entries { entry.motion.is_exit or entry.motion.start <= now }
}

// No item is still there after its exit has ended.
pub spec fn Stage.is_current(self, now: Duration) -> Bool {
  every key, _ in @entries { not @has_left(key, now) }
}

spec fn Stage.motion_of(self, key: K, now: Duration) -> Motion? {
  if @has_left(key, now) { none } else { @entries.get(key)?.motion }
}

pub spec fn Stage.is_present(self, key: K) -> Bool {
  @entries.get(key) is some(entry) and not entry.motion.is_exit
}

// The number of present items that aren't kept.
spec fn Stage.removals(self, is_kept: fn(K) -> Bool) -> Int {
  @entries.entry_list().count(item => not item.value.motion.is_exit and not is_kept(item.key))
}

spec fn Stage.has_children(self, key: K, now: Duration) -> Bool {
  any other, child in @entries { child.parent == key and not @has_left(other, now) }
}

spec fn Stage.has_child_until(self, key: K, time: Duration) -> Bool {
  any _, child in @entries { child.parent == key and child.motion.end() == time }
}

// The time at which an item is due to start.
spec fn Stage.turn_of(self, key: K) -> Duration { @entries.get(key)?.motion.start else 0s }

// Whether the item is waiting for its turn, and not for its children.
spec fn Stage.is_in_line(self, key: K, now: Duration) -> Bool {
  @entries.has(key) and now < @turn_of(key) and (@is_present(key) or not @has_children(key, now))
}

spec fn Stage.stays_in_line(self, key: K, is_kept: fn(K) -> Bool, now: Duration) -> Bool {
  @is_in_line(key, now) and is_kept(key) == @is_present(key)
}

// The arrivals have one line, and the departures another.
spec fn Stage.share_line(self, one: K, other: K, now: Duration) -> Bool {
  @is_in_line(one, now) and @is_in_line(other, now) and @is_present(one) == @is_present(other)
}

// A line is in order of turn, and then in drawing order.
spec fn Stage.is_ahead(self, first: K, second: K, now: Duration) -> Bool {
  @share_line(first, second, now)
    and (@turn_of(first) < @turn_of(second)
      or (@turn_of(first) == @turn_of(second) and @place_of(first) < @place_of(second)))
}

spec fn Stage.count_ahead(self, key: K, now: Duration) -> Int {
  @entries.entry_list().count(item => @is_ahead(item.key, key, now))
}

spec fn Stage.count_staying_ahead(self, key: K, is_kept: fn(K) -> Bool, now: Duration) -> Int {
  @entries.entry_list()
    .count(item => @is_ahead(item.key, key, now) and @stays_in_line(item.key, is_kept, now))
}
