// When an item drops out of a stagger before its turn, the items behind it move up.

import presence { Presence, Timing }
import ./helpers { drawn, exited, plain, settled, show, show_tree }

const staggered = Timing { ..plain, enter_stagger: 50ms, exit_stagger: 50ms }

fn numbers_to(last: Size) -> List<Int> { List.filled_by(last, at => at + 1) }

test "the one match of a search takes the next turn" {
  var list = Presence<Int, Int>.new(Timing { enter_stagger: 40ms })
  _ = list.update(numbers_to(1000), n => n, 0s)
  _ = list.update([1000], n => n, 100ms)
  expect list.advance(119_999us).items.last()?.phase == :waiting_to_enter
  expect list.advance(120ms).items.last()?.phase == :entering
  expect list.advance(220ms).items.map(item => (item.key, item.progress)) == [(1000, 0.5)]
  expect list.advance(320ms).items.map(item => item.phase) == [:shown]
}

test "the one item that isn't brought back takes the next turn to leave" {
  var list = Presence<Int, Int>.new(Timing { exit_stagger: 40ms })
  _ = list.update(numbers_to(1000), n => n, 0s)
  _ = list.update([], n => n, 1000ms)
  _ = list.update(numbers_to(999), n => n, 1100ms)
  expect list.advance(1_119_999us).items.last()?.phase == :waiting_to_leave
  expect list.advance(1120ms).items.last()?.phase == :leaving
  expect list.advance(1h).exits.map(exit => (exit.key, exit.at)) == [(1000, 1320ms)]
}

test "a line keeps its order when the data is reordered, or handed over again" {
  var letters = settled("", staggered)
  _ = show(edit letters, "a b c d e", 0s)
  frame = show(edit letters, "e d a b n", 60ms)
  expect drawn(frame) == "e++0 d++0 a+60 b+10 n+0" and exited(frame) == "c@60"

  if each(false, true) { _ = show(edit letters, "e d a b n", 70ms) }
  expect drawn(letters.advance(75ms)) == "e++0 d++0 a+75 b+25 n+15"
  expect drawn(letters.advance(175ms)) == "e+25 d+75 a b n"
}

test "the arrivals of several updates are in one line" {
  var letters = settled("", staggered)
  _ = show(edit letters, "a b c d", 0s)
  _ = show(edit letters, "a b c d x y z", 20ms)
  _ = show(edit letters, "a c d x z", 30ms)
  expect drawn(letters.advance(110ms)) == "a c+60 d+10 x+90 z+40"
}

test "a new child waits for its parent's new turn" {
  var letters = settled("", staggered)
  _ = show_tree(edit letters, "a b c p .x", 0s)
  _ = show_tree(edit letters, "a p .x .y", 10ms)
  expect drawn(letters.advance(125ms)) == "a p+75 .x+25 .y+75"
}

test "a parent leaves sooner when its last child moves up" {
  var letters = settled("p .x .y .z", staggered)
  _ = show_tree(edit letters, "", 1000ms)
  expect drawn(show_tree(edit letters, "y", 1020ms)) == "p--100 .x-80 .z--100 y"
  expect drawn(letters.advance(1050ms)) == "p--100 .x-50 .z-100 y"
  expect exited(letters.advance(1h)) == "x@1100 z@1150 p@1250"
}

test "equal turns go in the drawing order from before the update" {
  var letters = settled("", Timing { ..staggered, max_delay: 100ms })
  _ = show(edit letters, "a b c d e", 0s)
  _ = show(edit letters, "a e d", 10ms)
  expect drawn(letters.advance(125ms)) == "a e+25 d+75"
}

test "an item whose turn is now has started, and hands nothing on" {
  var letters = settled("", staggered)
  _ = show(edit letters, "a b c d", 0s)
  _ = show(edit letters, "a c d", 50ms)
  expect drawn(letters.advance(175ms)) == "a c+75 d+25"
}
