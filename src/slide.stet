// How one item gets to a new place.
//
// A slide is a plan, as a motion is, so drawing it changes nothing.

import ./axis { Point }
import ./motion { Span }

// At `start`, the item was drawn at `from` and its place had just become `to`. Its place may move
// on from there, as the items before it enter and leave.
pub data Slide { from: Point, to: Point, start: Duration, span: Span }

// An item's place at some moment, and its last slide, which may be over.
pub data Spot { place: Point, slide: Slide? }

// This counts microseconds, since `start + span` would stop at the largest Duration, and cut the
// slide short.
fn Slide.micros_left(self, now: Duration) -> Int {
  @span.micros() - (max(now, @start).micros() - @start.micros())
}

pub fn Spot.is_sliding(self, now: Duration) -> Bool {
  @slide is some(slide) and slide.micros_left(now) > 0
}

pub fn Spot.position(self, now: Duration) -> Point {
  slide = @slide else return @place
  left = slide.micros_left(now)
  if left <= 0 { return @place }

  distance = (slide.to - slide.from).abs().mul_div(left, slide.span.micros(), :floor) else never
  unheld = if slide.from < slide.to { @place - distance } else { @place + distance }
  unheld.clamp(min(slide.from, @place), max(slide.from, @place))
}

// The slide that the item has, if an update at `now` gives it this place.
pub fn Spot.slide_to(self, place: Point, now: Duration, span: Span) -> Slide? {
  if place == @place {
    return if @is_sliding(now) { @slide } else { none }
  }

  from = @position(now)
  if from == place { none } else { Slide { from, to: place, start: now, span } }
}
