// How the items of a list enter, leave and turn around.

import presence { DuplicateKey, Timing }
import ./helpers { Letters, drawn, exited, settled, show }

test "new items enter, and then nothing is animating" {
  var letters = Letters.new()
  expect drawn(show(edit letters, "a b", 1s)) == "a+0 b+0"
  expect drawn(letters.advance(1050ms)) == "a+25 b+25"
  expect letters.advance(1199ms).is_animating

  frame = letters.advance(1200ms)
  expect drawn(frame) == "a b" and frame.items[0].progress == 1.0 and not frame.is_animating
}

test "an empty list has nothing to draw" {
  var letters = Letters.new()
  frame = show(edit letters, "", 0s)
  expect frame.items.is_empty() and frame.exits.is_empty() and not frame.is_animating
}

test "a removed item keeps its last value, and its exit is reported once" {
  var letters = settled("a1 b1")
  _ = show(edit letters, "a1 b2", 0s)
  expect drawn(show(edit letters, "a2", 0s)) == "a2 b2-100"
  expect drawn(letters.advance(75ms)) == "a2 b2-25"

  frame = letters.advance(130ms)
  expect drawn(frame) == "a2" and exited(frame) == "b2@100"
  expect exited(letters.advance(130ms)) == ""
}

test "handing over the same data again restarts nothing" {
  var letters = settled("b")
  _ = show(edit letters, "a", 0s)
  expect drawn(show(edit letters, "a", 25ms)) == "b-75 a+25"
  expect drawn(show(edit letters, "a", 50ms)) == "b-50 a+50"
}

test "an item that comes back reverses from where it is, and has no exit" {
  var letters = settled("a1", Timing { enter: 400ms, exit: 100ms })
  _ = show(edit letters, "", 0s)
  expect drawn(show(edit letters, "a2", 50ms)) == "a2+50"

  frame = letters.advance(150ms)
  expect drawn(frame) == "a2+75" and exited(frame) == ""
  expect drawn(letters.advance(250ms)) == "a2"
}

test "an item that's removed as it enters leaves from where it is" {
  var letters = settled("")
  _ = show(edit letters, "a", 0s)
  expect drawn(show(edit letters, "", 25ms)) == "a-25"
  expect exited(letters.advance(1s)) == "a@50"
}

test "an item turns around at a rounded progress, again and again" {
  var letters = settled("", Timing { enter: 300ms, exit: 700ms })
  _ = show(edit letters, "a", 0s)
  expect show(edit letters, "", 100ms).items[0].progress == 0.333333
  expect show(edit letters, "a", 200ms).items[0].progress == 0.190476
  expect show(edit letters, "", 250ms).items[0].progress == 0.357142
  expect letters.advance(499_999us).items[0].progress == 0.000001
  expect exited(letters.advance(500ms)) == "a@500"
}

test "an item that comes back too late has its exit reported, and enters afresh" {
  var letters = settled("a1")
  _ = show(edit letters, "", 0s)
  frame = show(edit letters, "a2", 100ms)
  expect drawn(frame) == "a2+0" and exited(frame) == "a1@100"
}

test "exits that finish between two frames are reported earliest first" {
  var letters = settled("a b c")
  _ = show(edit letters, "a b", 0s)
  _ = show(edit letters, "", 10ms)
  expect exited(letters.advance(1h)) == "c@100 a@110 b@110"
}

test "with no time for animations, a change takes effect in its own frame" {
  var letters = settled("a", Timing { enter: 0s, exit: 0s })
  frame = show(edit letters, "b", 5ms)
  expect drawn(frame) == "b" and exited(frame) == "a@5" and not frame.is_animating
}

test "an earlier time counts as no time passing" {
  var letters = settled("a")
  _ = show(edit letters, "", 0s)
  _ = letters.advance(50ms)
  expect drawn(letters.advance(20ms)) == "a-50"
  expect drawn(show(edit letters, "a", 20ms)) == "a+50"
  expect drawn(letters.advance(75ms)) == "a+75"
}

test "a list with a key twice is refused, and loses no exit" {
  var letters = settled("a")
  _ = show(edit letters, "", 0s)
  expect show(edit letters, "b1 c b2", 1s) fails DuplicateKey { first: 0, second: 2 }
  expect drawn(letters.advance(50ms)) == "a-50"
  expect exited(letters.advance(1s)) == "a@100"
}

test "an update in the past skips the animation, but only before the first draw" {
  var fresh = Letters.new()
  _ = show(edit fresh, "a", -1h)
  expect drawn(fresh.advance(0s)) == "a"

  var already_drawn = Letters.new()
  _ = already_drawn.advance(0s)
  _ = show(edit already_drawn, "a", -1h)
  expect drawn(already_drawn.advance(0s)) == "a+0"
}
