// How parents and children wait for each other, and how their exits are reported.

import presence { Exit, Timing }
import ./helpers { drawn, exited, plain, settled, show_tree }

test "each item names its parent" {
  var letters = settled("a .b ..c .d e")
  expect show_tree(edit letters, "a .d", 0s).items.map(item => item.parent else "-")
    == ["-", "a", "b", "a", "-"]
}

test "a parent waits for its children, at every level" {
  var letters = settled("a .b ..c .d")
  expect drawn(show_tree(edit letters, "", 0s)) == "a--100 .b--100 ..c-100 .d-100"

  frame = letters.advance(150ms)
  expect drawn(frame) == "a--100 .b-50" and exited(frame) == "c@100 d@100"
  expect drawn(letters.advance(225ms)) == "a-75"
}

test "one late frame reports a whole tree, with the times that it would have had" {
  var letters = settled("a .b ..c .d")
  _ = show_tree(edit letters, "", 0s)
  expect exited(letters.advance(1h)) == "c@100 d@100 b@200 a@300"
}

test "exits that take no time are still reported children first" {
  var letters = settled("a .b ..c .d", Timing { exit: 0s })
  expect exited(show_tree(edit letters, "", 0s)) == "c@0 b@0 d@0 a@0"
}

test "a parent waits for a child that was already leaving" {
  var letters = settled("a .b")
  _ = show_tree(edit letters, "a", 0s)
  expect drawn(show_tree(edit letters, "", 75ms)) == "a--100 .b-25"
  expect exited(letters.advance(1s)) == "b@100 a@200"
}

test "a parent that's removed as it enters holds its progress while it waits" {
  var letters = settled("")
  _ = show_tree(edit letters, "a .b", 0s)
  _ = show_tree(edit letters, "", 50ms)
  expect drawn(letters.advance(75ms)) == "a--50 .b-25"
}

test "a parent can come back without its children" {
  var letters = settled("a .b .c")
  _ = show_tree(edit letters, "", 0s)
  expect drawn(show_tree(edit letters, "a .c", 50ms)) == "a .b-50 .c+50"
  expect exited(letters.advance(1s)) == "b@100"
}

test "a parent stops waiting for a child that comes back elsewhere" {
  var letters = settled("a .b")
  _ = show_tree(edit letters, "", 0s)
  expect drawn(show_tree(edit letters, "b", 25ms)) == "a-100 b+75"
  expect exited(letters.advance(1s)) == "a@125"
}

test "a parent takes no turn in a stagger, and waits for its last child" {
  var letters = settled("a .b .c d", Timing { exit: 100ms, exit_stagger: 10ms })
  _ = show_tree(edit letters, "", 0s)
  expect exited(letters.advance(1s)) == "b@100 c@110 d@120 a@210"
}

test "an exit has the depth at which it was last drawn" {
  var letters = settled("p .x q")
  expect drawn(show_tree(edit letters, "q .p", 1000ms)) == "q .p ..x-100"
  expect letters.advance(1100ms).exits == [Exit { key: "x", value: "x", depth: 2, at: 1100ms }]
}

test "a parent that never appeared still waits for its child" {
  var letters = settled("", Timing { ..plain, enter_stagger: 500ms })
  _ = show_tree(edit letters, "a p", 0s)
  _ = show_tree(edit letters, "p .a", 200ms)
  _ = show_tree(edit letters, "", 300ms)
  expect drawn(letters.advance(350ms)) == "p--0 .a-50"

  frame = letters.advance(400ms)
  expect frame.items.is_empty() and exited(frame) == "a@400 p@400"
}

test "an undo can be in time for a parent, and too late for its child" {
  var letters = settled("p .x")
  _ = show_tree(edit letters, "", 1000ms)
  frame = show_tree(edit letters, "p .x", 1150ms)
  expect exited(frame) == "x@1100" and drawn(frame) == "p+50 .x+0"
  expect drawn(letters.advance(1200ms)) == "p .x+50"
}
