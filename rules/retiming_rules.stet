// What a new enter or exit time, or an end to waiting, may do to each item. The claims on
// `set_timing` are written in these terms.

part of stage

// Whether a change to this timing at `now` may turn this stage into `after`, and report these
// exits.
pub spec fn Stage.retimes_to(
  self,
  after: Stage<K, V>,
  exits: [Exit<K, V>],
  timing: Timing,
  now: Duration,
) -> Bool {
  @loses_nothing(after, exits, now)
    and @keeps_data(after)
    and @retimes_each(after, timing, now)
    and after.is_current(now)
    and every exit in exits { @is_due(exit, timing, now) }
}

// The same items are present, and those that are still drawn differ only in their motions, and are
// in the same order.
spec fn Stage.keeps_data(self, after: Stage<K, V>) -> Bool {
  opaque

  (every key: K { after.is_present(key) == @is_present(key) })
    and (every key, entry in after.entries {
      @entries.get(key) is some(last) and identical(entry, Entry { ..last, motion: entry.motion })
    })
    and every at in 0..after.entries.size {
      every earlier in 0..at {
        @place_of(after.entries.key_at(earlier)) < @place_of(after.entries.key_at(at))
      }
    }
}

// Every item is retimed, and no parent waits for longer than its children now take.
spec fn Stage.retimes_each(self, after: Stage<K, V>, timing: Timing, now: Duration) -> Bool {
  every key, entry in after.entries {
    @motion_of(key, now) is some(current)
      and allows_retiming(current, entry.motion, @has_children(key, now), timing, now)
      and if entry.motion.is_exit and @has_children(key, now) {
        entry.motion.start == now or after.has_child_until(key, entry.motion.start)
      }
  }
}

// An item that's waiting for its turn keeps it, unless its motion is now instant. One
// that has started carries on from where it is, and if its own speed is the same, it's left alone.
spec fn allows_retiming(
  current: Motion,
  next: Motion,
  has_children: Bool,
  timing: Timing,
  now: Duration,
) -> Bool {
  span = if current.is_exit { timing.exit } else { timing.enter }
  if next.is_exit != current.is_exit or next.span != span { return false }
  if current.is_exit and has_children {
    return next.from == current.level_at(now) and next.start >= now
  }

  if now < current.start {
    is_instant = if current.is_exit {
      has_instant_exits(timing)
    } else {
      has_instant_entrances(timing)
    }

    return next.from == current.from and next.start == if is_instant { now } else { current.start }
  }

  if span == current.span { return next == current }
  next.from == current.level_at(now) and next.start == now
}
