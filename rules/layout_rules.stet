// Where a frame draws each item, and what an update may do to the slides. The claims in
// presence.stet are written in these terms.

part of layout

spec fn total_room<K: Key + Copy + Owned, V: Copy + Owned>(
  items: [MapEntry<K, Entry<K, V>>],
  now: Duration,
) -> Int {
  items.sum(item => item.value.size * item.value.motion.level_at(now))
}

// The place of the item at this index, or of the imaginary one after the last.
spec fn place_at<K: Key + Copy + Owned, V: Copy + Owned>(
  stage: Stage<K, V>,
  at: Int,
  now: Duration,
) -> Int {
  require 0 <= at <= stage.entries.size

  total_room(stage.entries.entry_list()[..at], now)
}

spec fn end_of<K: Key + Copy + Owned, V: Copy + Owned>(stage: Stage<K, V>, now: Duration) -> Int {
  total_room(stage.entries.entry_list(), now)
}

// Whether the length is sliding, or an item that's still drawn.
pub spec fn Slides.are_under_way<K: Key + Copy + Owned, V: Copy + Owned>(
  self,
  stage: Stage<K, V>,
  now: Duration,
) -> Bool {
  is_under_way(@length, now) or any key, _ in stage.entries { is_under_way(@items.get(key), now) }
}

// Whether the frame has each item, and the length, where its place and its slide put it.
pub spec fn Slides.are_drawn_as<K: Key + Copy + Owned, V: Copy + Owned>(
  self,
  stage: Stage<K, V>,
  frame: Frame<K, V>,
  now: Duration,
) -> Bool {
  opaque

  stands_for(frame.length, position_on(@length, end_of(stage, now), now))
    and frame.items.size == stage.entries.size
    and every at, item in frame.items { stands_for(item.position, @position_at(stage, at, now)) }
}

spec fn Slides.position_at<K: Key + Copy + Owned, V: Copy + Owned>(
  self,
  stage: Stage<K, V>,
  at: Int,
  now: Duration,
) -> Int {
  require 0 <= at < stage.entries.size

  position_on(@items.get(stage.entries.key_at(at)), place_at(stage, at, now), now)
}

// Whether an update at `now` that turns `before` into `after` may turn these slides into `next`.
pub spec fn Slides.lead_to<K: Key + Copy + Owned, V: Copy + Owned>(
  self,
  next: Slides<K>,
  before: Stage<K, V>,
  after: Stage<K, V>,
  now: Duration,
  span: Span,
) -> Bool {
  opaque

  is_next(next.length, end_of(after, now), @length, end_of(before, now), now, span)
    and every at in 0..after.entries.size {
      key = after.entries.key_at(at)
      if visible_at(before, key, now) is some(was) {
        is_next(
          next.items.get(key),
          place_at(after, at, now),
          @items.get(key),
          place_at(before, was, now),
          now,
          span,
        )
      } else {
        not next.items.has(key)
      }
    }
}

// Whether the length, and each visible item that's still drawn, is just where it was.
pub spec fn Slides.are_continued_by<K: Key + Copy + Owned, V: Copy + Owned>(
  self,
  frame: Frame<K, V>,
  before: Stage<K, V>,
  now: Duration,
) -> Bool {
  opaque

  stands_for(frame.length, position_on(@length, end_of(before, now), now))
    and every item in frame.items {
      if visible_at(before, item.key, now) is some(was) {
        stands_for(item.position, @position_at(before, was, now))
      }
    }
}

// The item's index, if its progress is above 0.
spec fn visible_at<K: Key + Copy + Owned, V: Copy + Owned>(
  stage: Stage<K, V>,
  key: K,
  now: Duration,
) -> Int? {
  at = try stage.entries.position(key)
  if stage.entries.value_at(at).motion.level_at(now) > 0 { at } else { none }
}

// Whether each item starts just where the one before it ends, going by the frame alone.
pub spec fn lies_end_to_end<K, V>(frame: Frame<K, V>) -> Bool {
  opaque

  stands_for(frame.length, frame.items.sum(item => item.size) * full)
    and every at, item in frame.items {
      stands_for(item.position, frame.items[..at].sum(earlier => earlier.size) * full)
    }
}
