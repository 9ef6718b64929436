// Keeps removed items in a drawable list until their exits finish.
//
// Hand a Presence each new list, and call `advance` for the frames in between. Both take the
// current time, as a Duration since any fixed moment, and return a Frame to draw.

pub module

import ./src/motion { Motion }
import ./src/outline { Outline }
import ./src/stagger { Stagger }
import ./src/weave

// A length of time that isn't negative.
pub type Span = motion.Span

// One of waiting_to_enter, entering, shown, waiting_to_leave and leaving. `phase.is_present` is
// true of the first three, whose items are in the caller's data.
pub type Phase = motion.Phase

pub data Timing {
  // How long an item takes to go from hidden to shown, and from shown to hidden.
  enter: Span = 200ms,
  exit: Span = 200ms,
  // The items that arrive in one update start this far apart, in drawing order.
  enter_stagger: Span = 0s,
  // The same, for the items that one update removes.
  exit_stagger: Span = 0s,
  // The longest that a stagger holds an item back. Without it, a long list takes long to appear.
  max_delay: Span? = none,
}

// One thing to draw. `progress` is 0 when it's hidden and 1 when it's fully shown, so it falls
// during an exit.
pub data Item<K, V> { key: K, value: V, phase: Phase, progress: F64 }

// An item whose exit finished at the time `at`.
pub data Exit<K, V> { key: K, value: V, at: Duration }

pub data Frame<K, V> {
  // Everything to draw, in order.
  items: List<Item<K, V>>,
  // The exits that have finished since the last frame, earliest first.
  exits: List<Exit<K, V>>,
  // If this is false, later frames have the same items until the data changes.
  is_animating: Bool,
}

// The failure for data that has a `key` twice.
pub type DuplicateKey<K> = outline.DuplicateKey<K>

type Entry<V: Owned> { value: V, motion: Motion }

pub type Presence<K: Key + Copy + Owned, V: Copy + Owned> {
  timing: Timing,
  // The latest time that any call has given.
  now: Duration,
  // In drawing order.
  entries: Map<K, Entry<V>>,
}

// No Duration is earlier, since the conversion stops at the end of the type's range.
const earliest_time = Duration.from_ms(Int.min_value())

pub fn Presence.new(timing: Timing = Timing {}) -> Presence<K, V> {
  Presence { timing, now: earliest_time, entries: Map() }
}

// Makes `values` the data from `now` on. If two of them have the same key, it fails and changes
// nothing.
pub fn Presence.update(edit self, values: [V], key_of: fn(V) -> K, now: Duration) -> Frame<K, V>
    fails DuplicateKey<K> {
  rows = Outline.of_list(values, key_of)
  @now = max(@now, now)
  var exits = remove_finished(edit @entries, @now)
  @entries = merge(@entries, rows, @timing, @now)

  // An exit that takes no time is already over.
  exits.append(remove_finished(edit @entries, @now))
  frame_of(@entries, exits, @now)
}

// Moves on to `now`, with the same data.
pub fn Presence.advance(edit self, now: Duration) -> Frame<K, V> {
  @now = max(@now, now)
  exits = remove_finished(edit @entries, @now)
  frame_of(@entries, exits, @now)
}

// Returns the entries for the new rows, with those that are leaving woven in.
fn merge<K: Key + Copy + Owned, V: Copy + Owned>(
  before: Map<K, Entry<V>>,
  outline: Outline<K, V>,
  timing: Timing,
  now: Duration,
) -> Map<K, Entry<V>> {
  rows = outline.values
  destinations: List<Size?> = before.map((key, _) => rows.position(key))
  var arrivals = Stagger(now, timing.enter_stagger, timing.max_delay)
  var departures = Stagger(now, timing.exit_stagger, timing.max_delay)
  var entries = Map<K, Entry<V>>()
  for source in weave.order(destinations, rows.size) {
    match source {
      :row(row) => {
        key = rows.key_at(row)
        entrance = match before.get(key) {
          some(entry) => entry.motion.toward_shown(now, timing.enter)
          none => motion.entrance(0, arrivals.next_start(), timing.enter)
        }

        entries.put(key, Entry { value: rows.value_at(row), motion: entrance })
      }
      :leaving(position) => {
        entry = before.value_at(position)
        var exit = entry.motion.toward_hidden(now, timing.exit)

        // An item that never became visible has nothing to show, so nobody waits for its turn.
        if not entry.motion.is_exit and exit.from > 0 { exit.start = departures.next_start() }
        entries.put(before.key_at(position), Entry { ..entry, motion: exit })
      }
    }
  }

  entries
}

fn remove_finished<K: Key + Copy + Owned, V: Copy + Owned>(
  edit entries: Map<K, Entry<V>>,
  now: Duration,
) -> List<Exit<K, V>> {
  var exits = List<Exit<K, V>>()
  for key, entry in entries {
    if entry.motion.has_left(now) {
      exits.push(Exit { key, value: entry.value, at: entry.motion.end() })
    }
  }

  if not exits.is_empty() { entries.retain((_, entry) => not entry.motion.has_left(now)) }
  exits.sort_by(exit => exit.at)
  exits
}

fn frame_of<K: Key + Copy + Owned, V: Copy + Owned>(
  entries: Map<K, Entry<V>>,
  take exits: List<Exit<K, V>>,
  now: Duration,
) -> Frame<K, V> {
  items = entries.map((key, entry) => Item {
    key,
    value: entry.value,
    phase: entry.motion.phase_at(now),
    progress: F64(entry.motion.level_at(now)) / F64(motion.full),
  })

  is_animating = items.any(item => item.phase != :shown)
  Frame { items, exits, is_animating }
}
