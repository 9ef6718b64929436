// Keeps removed items in a drawable list until their exits finish.
//
// Hand a Presence each new list or tree, and call `advance` for the frames in between. Both take
// the current time, as a Duration since any fixed moment, and return a Frame to draw.

pub module

import ./src/motion { Motion }
import ./src/outline { Outline }
import ./src/stagger { Stagger }
import ./src/weave { Previous }

// A length of time that isn't negative.
pub type Span = motion.Span

// One of waiting_to_enter, entering, shown, waiting_to_leave and leaving. `phase.is_present` is
// true of the first three, whose items are in the caller's data.
pub type Phase = motion.Phase

pub data Timing {
  // How long an item takes to go from hidden to shown, and from shown to hidden.
  enter: Span = 200ms,
  exit: Span = 200ms,
  // The items that arrive in one update start this far apart, in drawing order.
  enter_stagger: Span = 0s,
  // The same, for the items that one update removes.
  exit_stagger: Span = 0s,
  // The longest that a stagger holds an item back. Without it, a long list takes long to appear.
  max_delay: Span? = none,
}

// One item of a tree: `Node { key, value, children }`, where `children` may be left out.
pub type Node<K, V> = outline.Node<K, V>

// One thing to draw. `progress` is 0 when it's hidden and 1 when it's fully shown, so it falls
// during an exit. An item at the top has no parent, and a depth of 0.
pub data Item<K, V> { key: K, value: V, parent: K?, depth: Size, phase: Phase, progress: F64 }

// An item whose exit finished at the time `at`.
pub data Exit<K, V> { key: K, value: V, depth: Size, at: Duration }

pub data Frame<K, V> {
  // Everything to draw, in order, with each parent just before its descendants.
  items: List<Item<K, V>>,
  // The exits that have finished since the last frame, earliest first, and children before parents.
  exits: List<Exit<K, V>>,
  // If this is false, later frames have the same items until the data changes.
  is_animating: Bool,
}

// The failure for data that has a key twice. `first` and `second` are the two positions, counting
// from 0, and in a tree counting each parent just before its descendants.
pub type DuplicateKey = outline.DuplicateKey

type Entry<K: Owned, V: Owned> { value: V, parent: K?, depth: Size, motion: Motion }

pub type Presence<K: Key + Copy + Owned, V: Copy + Owned> {
  timing: Timing,
  // The latest time that any call has given.
  now: Duration,
  // In drawing order.
  entries: Map<K, Entry<K, V>>,
}

// No Duration is earlier, since the conversion stops at the end of the type's range.
const earliest_time = Duration.from_ms(Int.min_value())

pub fn Presence.new(timing: Timing = Timing {}) -> Presence<K, V> {
  Presence { timing, now: earliest_time, entries: Map() }
}

// Makes `values` the data from `now` on. If two of them have the same key, it fails and changes
// nothing.
pub fn Presence.update(edit self, values: [V], key_of: fn(V) -> K, now: Duration) -> Frame<K, V>
    fails DuplicateKey {
  @show(Outline.of_list(values, key_of), now)
}

// The same, for a tree. A key has to be unique in the whole tree, and may move to another parent.
pub fn Presence.update_tree(edit self, roots: [Node<K, V>], now: Duration) -> Frame<K, V>
    fails DuplicateKey {
  @show(Outline.of_tree(roots), now)
}

fn Presence.show(edit self, latest: Outline<K, V>, now: Duration) -> Frame<K, V> {
  @now = max(@now, now)
  var exits = remove_finished(edit @entries, @now)
  @entries = merge(@entries, latest, @timing, @now)

  // An exit that takes no time is already over.
  exits.append(remove_finished(edit @entries, @now))
  frame_of(@entries, exits, @now)
}

// Moves on to `now`, with the same data.
pub fn Presence.advance(edit self, now: Duration) -> Frame<K, V> {
  @now = max(@now, now)
  exits = remove_finished(edit @entries, @now)
  frame_of(@entries, exits, @now)
}

// Returns the entries for the new rows, with those that are leaving woven in.
fn merge<K: Key + Copy + Owned, V: Copy + Owned>(
  before: Map<K, Entry<K, V>>,
  latest: Outline<K, V>,
  timing: Timing,
  now: Duration,
) -> Map<K, Entry<K, V>> {
  previous = before.map((key, entry) => Previous {
    parent: entry.parent.map(parent => before.position(parent) else panic("a parent is drawn")),
    row: latest.values.position(key),
  })

  var arrivals = Stagger(now, timing.enter_stagger, timing.max_delay)
  var departures = Stagger(now, timing.exit_stagger, timing.max_delay)
  var entries = Map<K, Entry<K, V>>()
  for source in weave.order(previous, latest.rows) {
    match source {
      :row(row) => {
        key = latest.values.key_at(row)
        parent = latest.rows[row].parent.map(above => latest.values.key_at(above))
        entrance = match before.get(key) {
          some(entry) => entry.motion.toward_shown(now, timing.enter)
          none => {
            if parent is some(above) { arrivals.wait_until(entries[above].motion.start) }
            motion.entrance(0, arrivals.next_start(), timing.enter)
          }
        }

        append(edit entries, key, latest.values.value_at(row), parent, entrance)
      }
      :leaving(position) => {
        entry = before.value_at(position)
        var exit = entry.motion.toward_hidden(now, timing.exit)

        // A parent's wait is worked out afresh, since a child that it waited for may have moved
        // away. An item that never became visible has nothing to show, so it takes no turn.
        if previous.get(position + 1)?.parent == position {
          exit.start = now
        } else if not entry.motion.is_exit and exit.from > 0 {
          exit.start = departures.next_start()
        }

        append(edit entries, before.key_at(position), entry.value, entry.parent, exit)
      }
    }
  }

  hold_parents(edit entries)
  entries
}

fn append<K: Key + Copy + Owned, V: Copy + Owned>(
  edit entries: Map<K, Entry<K, V>>,
  take key: K,
  take value: V,
  take parent: K?,
  motion: Motion,
) {
  depth = if parent is some(above) { entries[above].depth + 1 } else { 0 }
  entries.put(key, Entry { value, parent, depth, motion })
}

// Delays each leaving parent until its children's exits have finished. Going backward settles a
// child's own delay before its parent's.
fn hold_parents<K: Key + Copy + Owned, V: Copy + Owned>(edit entries: Map<K, Entry<K, V>>) {
  for position in reverse 0..entries.size {
    child = entries.value_at(position)
    key = child.parent else continue
    end = child.motion.end()
    edit parent = entries[key].motion
    if parent.is_exit { parent.start = max(parent.start, end) }
  }
}

fn remove_finished<K: Key + Copy + Owned, V: Copy + Owned>(
  edit entries: Map<K, Entry<K, V>>,
  now: Duration,
) -> List<Exit<K, V>> {
  var exits = List<Exit<K, V>>()
  for key, entry in entries {
    if entry.motion.has_left(now) {
      exits.push(Exit { key, value: entry.value, depth: entry.depth, at: entry.motion.end() })
    }
  }

  if not exits.is_empty() { entries.retain((_, entry) => not entry.motion.has_left(now)) }

  // A parent whose own exit takes no time finishes together with its last child.
  exits.sort_by(exit => (exit.at, -exit.depth))
  exits
}

fn frame_of<K: Key + Copy + Owned, V: Copy + Owned>(
  entries: Map<K, Entry<K, V>>,
  take exits: List<Exit<K, V>>,
  now: Duration,
) -> Frame<K, V> {
  items = entries.map((key, entry) => Item {
    key,
    value: entry.value,
    parent: entry.parent,
    depth: entry.depth,
    phase: entry.motion.phase_at(now),
    progress: F64(entry.motion.level_at(now)) / F64(motion.full),
  })

  is_animating = items.any(item => item.phase != :shown)
  Frame { items, exits, is_animating }
}
