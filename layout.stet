// Where each item on a stage is drawn, and which items an update sets sliding.

part rules/layout_rules, proofs/layout_proofs

import ./presence { Exit, Frame, Item }
import ./axis { Point, in_units, max_room, room, stands_for }
import ./motion { Span, full }
import ./slide { Slide, Spot, is_next, is_under_way, position_on }
import ./stage { Entry, Stage }

// The slides that were under way after the last update. They're kept apart from the stage, so an
// item that isn't sliding costs nothing, and no slide can change an order or a motion.
pub data Slides<K: Key + Copy + Owned> { items: Map<K, Slide> = Map(), length: Slide? = none }

pub fn Slides.is_empty(self) -> Bool { @items.is_empty() and @length is none }

// Where the visible items are just before an update, and the length too.
pub data Spots<K: Key + Copy + Owned> { items: Map<K, Spot>, length: Spot }

// The spots before an update with this slide time, or none if it can neither start a slide nor end
// one.
pub fn spots_to_slide<K: Key + Copy + Owned, V: Copy + Owned>(
  stage: Stage<K, V>,
  slides: Slides<K>,
  now: Duration,
  span: Span,
) -> Spots<K>? {
  if span == 0s and slides.is_empty() { none } else { spots(stage, slides, now) }
}

pub fn spots<K: Key + Copy + Owned, V: Copy + Owned>(
  stage: Stage<K, V>,
  slides: Slides<K>,
  now: Duration,
) -> Spots<K> {
  claim never panics
  claim has_spots(result.items, stage, slides, stage.entries.size, now)
  claim identical(result.items.entry_list(), visible_spots(stage.entries.entry_list(), slides, now))
  claim result.length.place == end_of(stage, now) and result.length.slide == slides.length

  var items = Map<K, Spot>(), place: Point = 0
  items.reserve(stage.entries.size)
  for at in 0..stage.entries.size {
    invariant place <= at * max_room  // So the sum fits in a Point.
    invariant place == place_at(stage, at, now) and has_spots(items, stage, slides, at, now)
    invariant identical(
      items.entry_list(),
      visible_spots(stage.entries.entry_list()[..at], slides, now),
    )

    key = stage.entries.key_at(at)
    entry = stage.entries.value_at(at)
    level = entry.motion.level_at(now)
    if level > 0 { items.put(key, Spot { place, slide: slides.items.get(key) }) }
    place += room(entry.size, level)
  }

  Spots { items, length: Spot { place, slide: slides.length } }
}

// Returns the slides that take the items from where they were to their places on this stage. One
// that had no spot takes its place at once.
pub fn slides<K: Key + Copy + Owned, V: Copy + Owned>(
  before: Spots<K>,
  stage: Stage<K, V>,
  now: Duration,
  span: Span,
) -> Slides<K> {
  claim never panics
  claim has_slides(result.items, before.items, stage, stage.entries.size, now, span)
  claim is_next(
    result.length,
    end_of(stage, now),
    before.length.slide,
    before.length.place,
    now,
    span,
  )

  var items = Map<K, Slide>(), place: Point = 0
  for at in 0..stage.entries.size {
    invariant place <= at * max_room  // So the sum fits in a Point.
    invariant place == place_at(stage, at, now)
      and has_slides(items, before.items, stage, at, now, span)

    key = stage.entries.key_at(at)
    entry = stage.entries.value_at(at)
    if before.items.get(key) is some(spot) and spot.slide_to(place, now, span) is some(slide) {
      items.put(key, slide)
    }

    place += room(entry.size, entry.motion.level_at(now))
  }

  Slides { items, length: before.length.slide_to(place, now, span) }
}

pub fn frame<K: Key + Copy + Owned, V: Copy + Owned>(
  stage: Stage<K, V>,
  slides: Slides<K>,
  take exits: List<Exit<K, V>>,
  now: Duration,
) -> Frame<K, V> {
  claim never panics
  claim stage.is_drawn_as(result.items, now) and slides.are_drawn_as(stage, result, now)
  claim result.is_animating == (stage.is_moving(now) or slides.are_under_way(stage, now))
  claim if not result.is_animating { lies_end_to_end(result) }
  claim identical(result.exits, old exits)

  var items = List<Item<K, V>>(), place: Point = 0, is_animating = false
  items.reserve(stage.entries.size)
  for at in 0..stage.entries.size {
    invariant place <= at * max_room  // So the sum fits in a Point.
    invariant place == place_at(stage, at, now) and items.size == at
    invariant every done, item in items { stage.is_drawn_at(item, done, now) }
    invariant every done, item in items {
      stands_for(item.position, slides.position_at(stage, done, now))
    }

    invariant is_animating == any done in 0..at {
      stage.entries.value_at(done).motion.phase_at(now) != :shown
        or is_under_way(slides.items.get(stage.entries.key_at(done)), now)
    }

    invariant if not is_animating { place == items.sum(item => item.size) * full }
    invariant if not is_animating {
      every done, item in items {
        stands_for(item.position, items[..done].sum(earlier => earlier.size) * full)
      }
    }

    key = stage.entries.key_at(at)
    entry = stage.entries.value_at(at)
    phase = entry.motion.phase_at(now)
    level = entry.motion.level_at(now)
    spot = Spot { place, slide: slides.items.get(key) }
    items.push(Item {
      key,
      value: entry.value,
      parent: entry.parent,
      depth: entry.depth,
      phase,
      progress: F64(level) / F64(full),
      size: entry.size,
      position: in_units(spot.position(now)),
    })

    if phase != :shown or spot.is_sliding(now) { is_animating = true }
    place += room(entry.size, level)
  }

  end = Spot { place, slide: slides.length }
  if end.is_sliding(now) { is_animating = true }
  Frame { items, exits, is_animating, length: in_units(end.position(now)) }
}
