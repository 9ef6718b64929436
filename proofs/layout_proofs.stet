// Why the frames and the slides keep the rules in layout_rules.stet.

part of layout

// The spot of each of these items that's visible, in order.
spec fn visible_spots<K: Key + Copy + Owned, V: Copy + Owned>(
  items: [MapEntry<K, Entry<K, V>>],
  slides: Slides<K>,
  now: Duration,
) -> [MapEntry<K, Spot>] {
  last = items.last() else return []
  earlier = items[..items.size - 1]
  place = total_room(earlier, now)
  visible_spots(earlier, slides, now)
    + if last.value.motion.level_at(now) > 0 and 0 <= place <= axis.max_point {
      [MapEntry { key: last.key, value: Spot { place, slide: slides.items.get(last.key) } }]
    } else {
      []
    }
}

// Whether these are the spots of the visible items among the first `count`.
spec fn has_spots<K: Key + Copy + Owned, V: Copy + Owned>(
  spots: Map<K, Spot>,
  stage: Stage<K, V>,
  slides: Slides<K>,
  count: Int,
  now: Duration,
) -> Bool {
  every key: K {
    if visible_at(stage, key, now) is some(at) and at < count {
      spots.get(key) is some(spot)
        and spot.place == place_at(stage, at, now)
        and spot.slide == slides.items.get(key)
    } else {
      not spots.has(key)
    }
  }
}

// Whether these are the slides that the first `count` items get from their spots.
spec fn has_slides<K: Key + Copy + Owned, V: Copy + Owned>(
  slides: Map<K, Slide>,
  spots: Map<K, Spot>,
  stage: Stage<K, V>,
  count: Int,
  now: Duration,
  span: Span,
) -> Bool {
  every key: K {
    if stage.entries.position(key) is some(at) and at < count and spots.get(key) is some(spot) {
      is_next(slides.get(key), place_at(stage, at, now), spot.slide, spot.place, now, span)
    } else {
      not slides.has(key)
    }
  }
}

// An item that has left isn't visible and takes up no room, so it makes no difference whether a
// draw has removed it yet.
pub proof fn spots_are_kept<K: Key + Copy + Owned, V: Copy + Owned>(
  before: Stage<K, V>,
  current: Stage<K, V>,
  slides: Slides<K>,
  drawn_at: Duration,
  now: Duration,
) {
  require current.keeps(before, drawn_at) and drawn_at <= now

  claim identical(spots(current, slides, now), spots(before, slides, now))

  gone_items_take_no_spot(before.entries.entry_list(), slides, drawn_at, now)
  maps_go_by_entries()
}

proof fn gone_items_take_no_spot<K: Key + Copy + Owned, V: Copy + Owned>(
  items: [MapEntry<K, Entry<K, V>>],
  slides: Slides<K>,
  drawn_at: Duration,
  now: Duration,
) {
  require drawn_at <= now

  kept = items.filter(item => not item.value.motion.has_left(drawn_at))

  claim total_room(kept, now) == total_room(items, now)
  claim identical(visible_spots(kept, slides, now), visible_spots(items, slides, now))

  if items.size > 0 {
    gone_items_take_no_spot(items[..items.size - 1], slides, drawn_at, now)
  }
}
