// Why a frame can be drawn, and why equal Presences give equal frames.

part of presence

proof fn nested_is_drawable<K: Key + Copy + Owned, V: Copy + Owned>(
  stage: Stage<K, V>,
  items: [Item<K, V>],
  now: Duration,
) {
  require stage.is_nested() and stage.is_drawn_as(items, now)

  claim is_drawable(items)
}

// Without this, the proof of the drawing order takes a long search.
proof fn rows_are_drawn_in_order<K: Key + Copy + Owned, V: Copy + Owned>(
  stage: Stage<K, V>,
  latest: Outline<K, V>,
  items: [Item<K, V>],
  now: Duration,
) {
  require stage.shows(latest) and stage.is_drawn_as(items, now)

  claim draws_rows_in_order(items, latest)
}

// Without this, the proof that a change keeps the slides' rules takes a long search.
proof fn slides_keep_rules<K: Key + Copy + Owned, V: Copy + Owned>(
  before: Presence<K, V>,
  after: Presence<K, V>,
  frame: Frame<K, V>,
) {
  require after.slides_from(before) and after.slides.are_drawn_as(after.stage, frame, after.now)
  require after.stage.is_drawn_as(frame.items, after.now)

  claim after.slides_on_from(before, frame)
}

// `often` and `seldom` are what the same update made of `drawn` and `undrawn`.
proof fn slides_agree<K: Key + Copy + Owned, V: Copy + Owned>(
  drawn: Presence<K, V>,
  undrawn: Presence<K, V>,
  often: Presence<K, V>,
  seldom: Presence<K, V>,
) {
  require identical(often.stage, seldom.stage)
  require often.now == seldom.now and often.timing == seldom.timing
  require identical(drawn.slides, undrawn.slides)
  require identical(
    layout.spots(drawn.stage, drawn.slides, often.now),
    layout.spots(undrawn.stage, drawn.slides, often.now),
  )
  require often.slides_from(drawn)
  require seldom.slides_from(undrawn)

  claim identical(often.slides, seldom.slides)
}

// Apart from its exits, a frame depends only on the Presence that it leaves behind.
proof fn frame_is_unique<K: Key + Copy + Owned, V: Copy + Owned>(
  presence: Presence<K, V>,
  one: Frame<K, V>,
  other: Frame<K, V>,
) {
  require presence.is_drawn_as(one) and presence.is_drawn_as(other)

  claim identical(one.items, other.items) and identical(one.length, other.length)
  claim one.is_animating == other.is_animating
}
