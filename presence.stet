// Keeps removed items in a drawable list until their exits finish.
//
// Hand a Presence each new list or tree, and call `advance` for the frames in between. Both take
// the current time, as a Duration since any fixed moment, and return a Frame to draw.

pub module

must only panic explicitly

part rules/presence_rules
part rules/frame_rate
part proofs/presence_proofs

import ./axis { default_size }
import ./layout { Slides, lies_end_to_end }
import ./motion
import ./outline { Outline, flattened, has_key_twice, is_forest }
import ./stage { Change, Stage, is_reported_first, times_reported }

// A length of time that isn't negative.
pub type Span = motion.Span

// An item's size, such as its height: a whole number from 0 to 1,000,000.
pub type Extent = axis.Extent

// One of waiting_to_enter, entering, shown, waiting_to_leave and leaving. `phase.is_present` is
// true of the first three, whose items are in the caller's data.
pub type Phase = motion.Phase

pub data Timing {
  // How long an item takes to go from hidden to shown, and from shown to hidden.
  enter: Span = 200ms,
  exit: Span = 200ms,
  // The items that arrive in one update start this far apart, in drawing order.
  enter_stagger: Span = 0s,
  // The same, for the items that one update removes.
  exit_stagger: Span = 0s,
  // The longest that a stagger holds an item back. Without it, a long list takes long to appear.
  max_delay: Span? = none,
  // How long an item takes to get to a new place that an update gives it. With 0s, nothing slides.
  slide: Span = 0s,
}

// One item of a tree: `Node { key, value, children, size }`, where the last two may be left out.
// Its size doesn't include its children's.
pub type Node<K, V> = outline.Node<K, V>

// One thing to draw. `progress` is 0 when it's hidden and 1 when it's fully shown, so it falls
// during an exit. An item at the top has no parent, and a depth of 0.
pub data Item<K, V> {
  key: K,
  value: V,
  parent: K?,
  depth: Size,
  phase: Phase,
  progress: F64,
  size: Extent = default_size,
  // Where to draw it. Unless it's sliding, that's the total of size times progress before it.
  position: F64 = 0.0,
}

// An item whose exit finished at the time `at`.
pub data Exit<K, V> { key: K, value: V, depth: Size, at: Duration }

pub data Frame<K, V> {
  // Everything to draw, in order, with each parent just before its descendants.
  items: List<Item<K, V>>,
  // The exits that have finished since the last frame, earliest first, and children before parents.
  exits: List<Exit<K, V>>,
  // If this is false, later frames have the same items until the data changes.
  is_animating: Bool,
  // The position of an imaginary item after the last, for a scroll bar or a footer.
  length: F64 = 0.0,
}

// The failure for data that has a key twice. `first` and `second` are the two positions, counting
// from 0, and in a tree counting each parent just before its descendants.
pub type DuplicateKey = outline.DuplicateKey

// Keeps track of one list or tree, whose keys are of type K and whose values are of type V.
pub type Presence<K: Key + Copy + Owned, V: Copy + Owned> {
  timing: Timing,
  // The latest time that any call has given.
  now: Duration,
  stage: Stage<K, V>,
  slides: Slides<K>,
}
  claim @stage.is_nested() and @stage.parents_wait() and @stage.moves_at(@timing)
  claim @stage.is_current(@now) and @stage.has_no_instant_wait(@timing, @now)

// No Duration is earlier, since the conversion stops at the end of the type's range.
const earliest_time = Duration.from_ms(Int.min_value())

pub fn Presence.new(timing: Timing = Timing {}) -> Presence<K, V> {
  claim result.timing == timing and result.stage.entries.is_empty() and result.slides.is_empty()
  claim every time: Duration { result.now <= time }

  Presence { timing, now: earliest_time, stage: Stage.new(), slides: Slides {} }
}

// Makes `values` the data from `now` on. If two of them have the same key, it fails and changes
// nothing.
pub fn Presence.update(
  edit self,
  values: [V],
  key_of: fn(V) -> K,
  now: Duration,
  size_of: fn(V) -> Extent = default_size_of,
) -> Frame<K, V> fails DuplicateKey {
  claim never panics
  claim terminates
  claim fails == any i in 0..values.size {
    any j in 0..i { key_of(values[i]) == key_of(values[j]) }
  }

  claim if fails { identical(self, old self) } else { is_drawable(result.items) }

  // The present items are just these values, in this order and all at the top.
  claim if succeeds {
    every value in values {
      any item in result.items {
        item.key == key_of(value)
          and identical(item.value, value)
          and item.parent is none
          and item.depth == 0
          and item.size == size_of(value)
      }
    }
  }

  claim if succeeds {
    every item in result.items {
      item.phase.is_present == values.any(value => key_of(value) == item.key)
    }
  }

  claim if succeeds {
    every i in 0..values.size {
      every j in 0..i {
        is_drawn_before(result.items, key_of(values[j]), key_of(values[i]))
      }
    }
  }

  claim if succeeds { @follows(old self, result, now) }

  @apply(:new_data(Outline.of_list(values, key_of, size_of)), @timing, now)
}

// The `size_of` of an update that gives none. It's public because Stet only lets a default be
// something that the caller could name.
pub fn default_size_of<V>(_value: V) -> Extent { default_size }

// The same, for a tree. A key has to be unique in the whole tree, and may move to another parent.
pub fn Presence.update_tree(edit self, roots: [Node<K, V>], now: Duration) -> Frame<K, V>
    fails DuplicateKey {
  spec places = flattened(roots, none, 0)

  claim never panics
  claim terminates
  claim fails == has_key_twice(places)
  claim if fails { identical(self, old self) } else { is_drawable(result.items) }

  // The present items are just the tree's nodes, in its order and under its parents.
  claim if succeeds {
    every place in places {
      any item in result.items {
        item.key == place.key
          and identical(item.value, place.value)
          and item.parent == place.parent
          and item.depth == place.depth
          and item.size == place.size
      }
    }
  }

  claim if succeeds {
    every item in result.items {
      item.phase.is_present == places.any(place => place.key == item.key)
    }
  }

  claim if succeeds {
    every i in 0..places.size {
      every j in 0..i { is_drawn_before(result.items, places[j].key, places[i].key) }
    }
  }

  claim if succeeds { @follows(old self, result, now) }

  @apply(:new_data(Outline.of_tree(roots)), @timing, now)
}

// Moves on to `now`, with the same data.
pub fn Presence.advance(edit self, now: Duration) -> Frame<K, V> {
  claim never panics
  claim terminates
  claim @now == max(old @now, now) and @timing == old @timing and identical(@slides, old @slides)
  claim is_drawable(result.items) and @is_drawn_as(result) and @stage.keeps(old @stage, @now)
  claim every key: K {
    times_reported(result.exits, key) == if (old @stage).has_left(key, @now) { 1 } else { 0 }
  }

  claim (old @stage).lists_exits(result.exits, @now)
  claim every key, child in (old @stage).entries {
    if child.parent is some(parent) { is_reported_first(result.exits, key, parent) }
  }

  @now = max(@now, now)
  exits = @stage.remove_finished(@now)
  @frame(exits)
}

// Makes `timing` the timing from `now` on, with the same data. Every item carries on from where it
// is, at the new speed. One that's waiting for its turn keeps that turn, unless its motion now has
// neither a time nor a stagger.
pub fn Presence.set_timing(edit self, timing: Timing, now: Duration) -> Frame<K, V> {
  claim never panics
  claim terminates
  claim @now == max(old @now, now) and @timing == timing
  claim is_drawable(result.items) and @is_drawn_as(result)
  claim if needs_retiming(old @timing, timing) {
    @follows_retimed(old self, result)
  } else {
    @stage.keeps(old @stage, @now)
      and (old @stage).lists_exits(result.exits, @now)
      and identical(@slides, old @slides)
  }

  claim @depends_on_caught_up(old self, result)

  if needs_retiming(@timing, timing) { return @apply(:new_timing, timing, now) }

  // The rest of a timing is only for later updates, so this costs no more than a draw.
  @timing = timing
  @advance(now)
}

// Whether this change of timing affects the items that are already drawn.
fn needs_retiming(before: Timing, after: Timing) -> Bool {
  changes_speed = after.enter != before.enter or after.exit != before.exit
  ends_waits_to_enter = after.is_instant(is_exit: false) and not before.is_instant(is_exit: false)
  ends_waits_to_leave = after.is_instant(is_exit: true) and not before.is_instant(is_exit: true)
  changes_speed or ends_waits_to_enter or ends_waits_to_leave
}

// Whether exits, or else entrances, are instant, which means that they have neither a time nor a
// stagger.
internal fn Timing.is_instant(self, is_exit: Bool) -> Bool {
  if is_exit { @exit == 0s and @exit_stagger == 0s } else { @enter == 0s and @enter_stagger == 0s }
}

// Makes the change at `now`, under `timing`, and slides the items whose places it moves.
fn Presence.apply(edit self, change: Change<K, V>, timing: Timing, now: Duration) -> Frame<K, V> {
  proved require if change is :new_data(latest) { is_forest(latest.rows) and timing == @timing }

  claim @now == max(old @now, now) and @timing == timing
  claim is_drawable(result.items) and @is_drawn_as(result)
  claim if change is :new_data(latest) {
    @stage.shows(latest) and draws_rows_in_order(result.items, latest)
  }

  claim if change is :new_data(_) { @follows(old self, result, now) }
  claim if change is :new_timing { @follows_retimed(old self, result) }
  claim (old @stage).changes_to(@stage, result.exits, change, timing, @now)
  claim @slides_from(old self)

  @now = max(@now, now)
  @timing = timing
  spots = layout.spots_to_slide(@stage, @slides, @now, timing.slide)
  exits = @stage.apply(change, timing, @now)
  if spots is some(before) { @slides = layout.slides(before, @stage, @now, timing.slide) }
  frame = @frame(exits)
  proof {
    stage.nothing_jumps(old @stage, @stage, frame, timing, @now)
    slides_keep_rules(old self, self, frame)
    if change is :new_data(latest) { rows_are_drawn_in_order(@stage, latest, frame.items, @now) }
  }

  frame
}

fn Presence.frame(self, take exits: List<Exit<K, V>>) -> Frame<K, V> {
  claim is_drawable(result.items) and @is_drawn_as(result)
  claim identical(result.exits, old exits)

  frame = layout.frame(@stage, @slides, exits, @now)
  proof nested_is_drawable(@stage, frame.items, @now)
  frame
}
