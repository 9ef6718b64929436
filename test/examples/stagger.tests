// Which turn an item is given when it arrives or is removed.

import presence { Timing }
import ./helpers { drawn, exited, plain, settled, show, show_tree }

const staggered = Timing { ..plain, enter_stagger: 50ms, exit_stagger: 25ms }

test "arrivals start one after another, and survivors take no turn" {
  var letters = settled("s", staggered)
  expect drawn(show(edit letters, "a s b c", 0s)) == "a+0 s b++0 c++0"
  expect drawn(letters.advance(75ms)) == "a+75 s b+25 c++0"
  expect drawn(letters.advance(150ms)) == "a s b c+50"
}

test "each update starts a stagger of its own" {
  var letters = settled("", staggered)
  _ = show(edit letters, "a b c", 0s)
  expect drawn(show(edit letters, "a b c d e", 25ms)) == "a+25 b++0 c++0 d+0 e++0"
}

test "departures start one after another" {
  var letters = settled("a b c", staggered)
  expect drawn(show(edit letters, "", 0s)) == "a-100 b--100 c--100"
  expect drawn(show(edit letters, "", 25ms)) == "a-75 b-100 c--100"
  expect exited(letters.advance(1s)) == "a@100 b@125 c@150"
}

test "items that come back turn around at once" {
  var letters = settled("a b c d", staggered)
  _ = show(edit letters, "", 0s)
  expect drawn(show(edit letters, "n a b c d", 50ms)) == "n+0 a+50 b+75 c d"
}

test "an item that's removed before it appears exits at once, and takes no turn" {
  var letters = settled("s", staggered)
  _ = show(edit letters, "a b s", 0s)
  frame = show(edit letters, "", 25ms)
  expect drawn(frame) == "a-25 s--100" and exited(frame) == "b@25"
  expect drawn(letters.advance(50ms)) == "s-100"
}

test "no item is held back longer than max_delay" {
  var letters = settled("", Timing { ..staggered, max_delay: 75ms })
  _ = show(edit letters, "a b c d", 0s)
  expect drawn(letters.advance(100ms)) == "a b+50 c+25 d+25"
}

test "a tree's arrivals start in drawing order" {
  var letters = settled("", staggered)
  _ = show_tree(edit letters, "a .b c", 0s)
  expect drawn(letters.advance(75ms)) == "a+75 .b+25 c++0"
}

test "a new child doesn't start before a parent that's still waiting" {
  var letters = settled("", staggered)
  _ = show_tree(edit letters, "a b c", 0s)
  _ = show_tree(edit letters, "a b c .x .y", 0s)
  expect drawn(letters.advance(75ms)) == "a+75 b+25 c++0 .x++0 .y++0"
  expect drawn(letters.advance(175ms)) == "a b c+75 .x+75 .y+25"
}

test "a waiting item that's moved keeps its turn, even if that's before its new parent's" {
  var letters = settled("", Timing { ..plain, enter_stagger: 200ms })
  _ = show_tree(edit letters, "a b c", 0s)
  _ = show_tree(edit letters, "a c .b", 50ms)
  expect drawn(letters.advance(250ms)) == "a c++0 .b+50"
  expect drawn(letters.advance(450ms)) == "a c+50 .b"
}

test "an arrival waits behind a new child that has to wait" {
  var letters = settled("", Timing { ..plain, enter_stagger: 100ms })
  _ = show_tree(edit letters, "a b c", 0s)
  _ = show_tree(edit letters, "a b c .x d", 50ms)
  expect drawn(letters.advance(250ms)) == "a b c+50 .x+50 d++0"
  expect drawn(letters.advance(350ms)) == "a b c .x d+50"
}
