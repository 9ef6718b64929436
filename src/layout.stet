// Where each item on a stage is drawn, and which items an update sets sliding.

import ../presence { Exit, Frame, Item }
import ./axis { Point, in_units, max_room, room }
import ./motion { Span, full }
import ./slide { Slide, Spot }
import ./stage { Stage }

// The slides that were under way after the last update. They're kept apart from the stage, so an
// item that isn't sliding costs nothing, and no slide can change an order or a motion.
pub data Slides<K: Key + Copy + Owned> { items: Map<K, Slide> = Map(), length: Slide? = none }

// Where the visible items are just before an update, and the length too.
pub data Spots<K: Key + Copy + Owned> { items: Map<K, Spot>, length: Spot }

pub fn spots<K: Key + Copy + Owned, V: Copy + Owned>(
  stage: Stage<K, V>,
  slides: Slides<K>,
  now: Duration,
) -> Spots<K> {
  var items = Map<K, Spot>(), place: Point = 0
  items.reserve(stage.entries.size)
  for at in 0..stage.entries.size {
    invariant place <= at * max_room

    key = stage.entries.key_at(at)
    entry = stage.entries.value_at(at)
    level = entry.motion.level_at(now)
    if level > 0 { items.put(key, Spot { place, slide: slides.items.get(key) }) }
    place += room(entry.size, level)
  }

  Spots { items, length: Spot { place, slide: slides.length } }
}

// Returns the slides that take the items from where they were to their places on this stage. One
// that had no spot takes its place at once.
pub fn slides<K: Key + Copy + Owned, V: Copy + Owned>(
  before: Spots<K>,
  stage: Stage<K, V>,
  now: Duration,
  span: Span,
) -> Slides<K> {
  var items = Map<K, Slide>(), place: Point = 0
  for at in 0..stage.entries.size {
    invariant place <= at * max_room

    key = stage.entries.key_at(at)
    entry = stage.entries.value_at(at)
    if before.items.get(key) is some(spot) and spot.slide_to(place, now, span) is some(slide) {
      items.put(key, slide)
    }

    place += room(entry.size, entry.motion.level_at(now))
  }

  Slides { items, length: before.length.slide_to(place, now, span) }
}

pub fn frame<K: Key + Copy + Owned, V: Copy + Owned>(
  stage: Stage<K, V>,
  slides: Slides<K>,
  take exits: List<Exit<K, V>>,
  now: Duration,
) -> Frame<K, V> {
  claim stage.is_drawn_as(result.items, now)

  var items = List<Item<K, V>>(), place: Point = 0, is_animating = false
  items.reserve(stage.entries.size)
  for at in 0..stage.entries.size {
    invariant place <= at * max_room

    key = stage.entries.key_at(at)
    entry = stage.entries.value_at(at)
    phase = entry.motion.phase_at(now)
    level = entry.motion.level_at(now)
    spot = Spot { place, slide: slides.items.get(key) }
    items.push(Item {
      key,
      value: entry.value,
      parent: entry.parent,
      depth: entry.depth,
      phase,
      progress: F64(level) / F64(full),
      size: entry.size,
      position: in_units(spot.position(now)),
    })

    if phase != :shown or spot.is_sliding(now) { is_animating = true }
    place += room(entry.size, level)
  }

  end = Spot { place, slide: slides.length }
  if end.is_sliding(now) { is_animating = true }
  Frame { items, exits, is_animating, length: in_units(end.position(now)) }
}
