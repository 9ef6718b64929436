// How one item gets to a new place.
//
// A slide is a plan, as a motion is, so drawing it changes nothing.

import ./axis { Point }
import ./motion { Span }

// At `start`, the item was drawn at `from` and its place had just become `to`. Its place may move
// on from there, as the items before it enter and leave.
pub data Slide { from: Point, to: Point, start: Duration, span: Span }

// An item's place at some moment, and its last slide, which may be over.
pub data Spot { place: Point, slide: Slide? }

// This counts microseconds, since `start + span` would stop at the largest Duration, and cut the
// slide short.
fn Slide.micros_left(self, now: Duration) -> Int {
  @span.micros() - (max(now, @start).micros() - @start.micros())
}

pub fn Spot.is_sliding(self, now: Duration) -> Bool {
  claim result == is_under_way(@slide, now)

  @slide is some(slide) and slide.micros_left(now) > 0
}

pub fn Spot.position(self, now: Duration) -> Point {
  claim never panics
  claim result == position_on(@slide, @place, now)

  slide = @slide else return @place
  left = slide.micros_left(now)
  if left <= 0 { return @place }

  distance = (slide.to - slide.from).abs().mul_div(left, slide.span.micros(), :floor) else never
  unheld = if slide.from < slide.to { @place - distance } else { @place + distance }
  unheld.clamp(min(slide.from, @place), max(slide.from, @place))
}

// The slide that the item has, if an update at `now` gives it this place.
pub fn Spot.slide_to(self, place: Point, now: Duration, span: Span) -> Slide? {
  claim never panics
  claim is_next(result, place, @slide, @place, now, span)

  if place == @place {
    return if @is_sliding(now) { @slide } else { none }
  }

  from = @position(now)
  if from == place or span == 0s { none } else { Slide { from, to: place, start: now, span } }
}

// The claims here and in layout.stet are written in these terms.

pub spec fn is_under_way(slide: Slide?, now: Duration) -> Bool {
  slide is some(plan) and plan.micros_passed(now) < plan.span.micros()
}

spec fn Slide.micros_passed(self, now: Duration) -> Int { max(0, now.micros() - @start.micros()) }

// Where an item with this slide and this place is drawn. Its distance from its place shrinks
// steadily, and it's held at the nearer end of its stretch.
pub spec fn position_on(slide: Slide?, place: Int, now: Duration) -> Int {
  claim stays_on_course(result, slide, place, now)

  plan = slide else return place
  if not is_under_way(slide, now) { return place }

  whole = plan.span.micros()
  left = whole - plan.micros_passed(now)
  if plan.from < plan.to {
    held(place - (plan.to - plan.from) * left / whole, plan.from, place)
  } else {
    held(place + (plan.from - plan.to) * left / whole, plan.from, place)
  }
}

spec fn held(position: Int, one_end: Int, other_end: Int) -> Int {
  max(min(one_end, other_end), min(position, max(one_end, other_end)))
}

// A sliding item is between where it set out from and its place, and any other is at its place.
pub spec fn stays_on_course(position: Int, slide: Slide?, place: Int, now: Duration) -> Bool {
  if slide is some(plan) and is_under_way(slide, now) {
    plan.from <= position <= place or place <= position <= plan.from
  } else {
    position == place
  }
}

// Whether an update at `now` that takes a visible item from `last_place` to `place` may leave it
// with the slide `next`.
pub spec fn is_next(
  next: Slide?,
  place: Int,
  last: Slide?,
  last_place: Int,
  now: Duration,
  span: Span,
) -> Bool {
  // Whatever the rule below says, the item doesn't jump.
  claim if result and span > 0s {
    position_on(next, place, now) == position_on(last, last_place, now)
  }

  if place == last_place {
    return next == if is_under_way(last, now) { last } else { none }
  }

  from = position_on(last, last_place, now)
  if from == place or span == 0s { return next is none }
  next is some(plan)
    and plan.from == from
    and plan.to == place
    and plan.start == now
    and plan.span == span
}
