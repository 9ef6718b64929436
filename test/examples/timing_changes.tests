// The timing can be changed while items are on the screen.

import presence { Timing }
import ./helpers { Letters, drawn, exited, plain, settled, show, show_tree }

test "a change while nothing moves is for the next exit" {
  var letters = settled("a b")
  frame = letters.set_timing(Timing { ..plain, exit: 400ms }, 1000ms)
  expect drawn(frame) == "a b" and exited(frame) == "" and not frame.is_animating

  _ = show(edit letters, "a", 2000ms)
  expect drawn(letters.advance(2100ms)) == "a b-75"
  expect exited(letters.advance(1h)) == "b@2400"
}

test "a change before the first list can show it with no animation" {
  var letters = Letters.new(plain)
  frame = letters.set_timing(Timing { ..plain, enter: 0s }, 0s)
  expect frame.items.is_empty() and frame.exits.is_empty() and not frame.is_animating
  expect drawn(show(edit letters, "a b c", 0s)) == "a b c"

  // What's shown stays so, even if the enter time is put back at the very moment that it arrived.
  expect drawn(letters.set_timing(plain, each(0s, 1000ms))) == "a b c"
  _ = show(edit letters, "a b c d", 1000ms)
  expect drawn(letters.advance(1050ms)) == "a b c d+50"
}

test "waiting arrivals keep their turns, and the new stagger is for later ones" {
  var letters = Letters.new(Timing { ..plain, enter_stagger: 200ms })
  _ = show(edit letters, "a b c", 0s)
  _ = letters.set_timing(Timing { ..plain, enter: 50ms, enter_stagger: 10ms }, 150ms)
  expect [199ms, 200ms, 225ms, 399ms, 400ms, 450ms].map(now => drawn(letters.advance(now)))
    == ["a b++0 c++0", "a b+0 c++0", "a b+50 c++0", "a b c++0", "a b c+0", "a b c"]

  expect drawn(show(edit letters, "a b c d e", 1000ms)) == "a b c d+0 e++0"
  expect drawn(letters.advance(1010ms)) == "a b c d+20 e+0"
}

test "a waiting departure keeps its turn, and then leaves at the new speed" {
  timing = Timing { ..plain, exit_stagger: 200ms }
  var letters = settled("a b", timing)
  _ = show(edit letters, "", 1000ms)
  expect exited(letters.advance(1100ms)) == "a@1100"
  expect drawn(letters.set_timing(Timing { ..timing, exit: 20ms }, 1150ms)) == "b--100"
  expect [1199ms, 1200ms, 1210ms].map(now => drawn(letters.advance(now)))
    == ["b--100", "b-100", "b-50"]
  expect exited(letters.advance(1220ms)) == "b@1220"
}

test "a change with an earlier time takes effect at the latest time" {
  var letters = settled("a")
  _ = letters.advance(1000ms)
  _ = letters.set_timing(Timing { ..plain, exit: 300ms }, 500ms)
  _ = show(edit letters, "", 600ms)
  expect exited(letters.advance(1h)) == "a@1300"
}

test "items that are on their way carry on from where they are, at the new speed" {
  var letters = settled("a")
  _ = show(edit letters, "b", 0s)
  expect drawn(letters.set_timing(Timing { enter: 400ms, exit: 40ms }, 50ms)) == "a-50 b+50"
  expect drawn(letters.advance(60ms)) == "a-25 b+52.5"

  frame = letters.advance(250ms)
  expect drawn(frame) == "b" and exited(frame) == "a@70"
}

test "a longer time doesn't reopen what had finished before the change" {
  var letters = settled("a")
  _ = show(edit letters, "b", 0s)
  frame = letters.set_timing(Timing { enter: 1s, exit: 1s }, each(100ms, 150ms))
  expect drawn(frame) == "b" and exited(frame) == "a@100" and not frame.is_animating
}

test "with no time for motions, those under way end in the change's own frame" {
  var letters = settled("a p .x")
  _ = show_tree(edit letters, "p .x", 0s)
  _ = show_tree(edit letters, "n", 75ms)
  frame = letters.set_timing(Timing { enter: 0s, exit: 0s }, 125ms)
  expect drawn(frame) == "n" and exited(frame) == "a@100 x@125 p@125" and not frame.is_animating
}

test "a parent starts to leave when its children have gone, be that sooner or later" {
  (exit, exits) = each((20ms, "c@60 b@80 a@100"), (400ms, "c@250 b@650 a@1050"))
  var letters = settled("a .b ..c")
  _ = show_tree(edit letters, "", 0s)
  expect drawn(letters.set_timing(Timing { ..plain, exit }, 50ms)) == "a--100 .b--100 ..c-50"
  expect exited(letters.advance(1h)) == exits
}

test "a parent waits for a child that keeps its turn, even if exits take no time" {
  var letters = settled("p .x .y", Timing { ..plain, exit_stagger: 200ms })
  _ = show_tree(edit letters, "", 0s)
  frame = letters.set_timing(Timing { exit: 0s, exit_stagger: 1ms }, 50ms)
  expect drawn(frame) == "p--100 .y--100" and exited(frame) == "x@50"
  expect exited(letters.advance(1h)) == "y@200 p@200"
}

test "a motion whose own time stays the same loses nothing to rounding" {
  timing = Timing { enter: 3s, exit: 7s }
  changes_exit = each(false, true)
  var letters = settled("", timing)
  _ = show(edit letters, "a", 0s)
  for micros in 1..=300 {
    exit = timing.exit + if changes_exit { micros * 1us } else { 0s }
    _ = letters.set_timing(Timing { ..timing, exit }, micros * 1us)
  }

  expect letters.advance(300us).items[0].progress == 0.0001
}

test "a new longest delay is for later updates" {
  timing = Timing { ..plain, enter_stagger: 200ms, exit_stagger: 200ms }
  var letters = settled("w x y z", timing)
  _ = show(edit letters, "y z a b", 0s)
  _ = letters.set_timing(Timing { ..timing, max_delay: 50ms }, 0s)
  _ = show(edit letters, "a b c d", 0s)
  expect drawn(letters.advance(75ms)) == "w-25 x--100 y-25 z-75 a+75 b++0 c+75 d+25"
  expect drawn(letters.advance(225ms)) == "x-75 a b+25 c d"
}

test "a new child waits for a parent whose turn is beyond the new longest delay" {
  timing = Timing { ..plain, enter_stagger: 200ms }
  var letters = settled("", timing)
  _ = show_tree(edit letters, "a b", 0s)
  _ = letters.set_timing(Timing { ..timing, max_delay: 50ms }, 0s)
  _ = show_tree(edit letters, "a b .x ..y .z n", 0s)
  expect drawn(letters.advance(75ms)) == "a+75 b++0 .x++0 ..y++0 .z++0 n+25"
  expect drawn(letters.advance(225ms)) == "a b+25 .x+25 ..y+25 .z+25 n"
}

test "an exit that was due comes before one that the change causes, even a deeper one" {
  var letters = settled("a p .x")
  _ = show_tree(edit letters, "p .x", 1000ms)
  _ = show_tree(edit letters, "p", 1050ms)
  expect exited(letters.set_timing(Timing { ..plain, exit: 0s }, 1100ms)) == "a@1100 x@1100"
}
