// With no slide time, each item is drawn just after the room of those before it.

import presence { Presence }
import ./helpers { Letters, placed, settled, show, show_tree }

test "an empty list has no length" { expect Letters.new().advance(0s).length == 0.0 }

test "with no sizes, positions count rows" {
  var list = Presence<Int, Int>.new()
  _ = list.update([7, 8, 9], n => n, 0s)
  frame = list.advance(1s)
  expect frame.items.map(item => item.position) == [0.0, 1.0, 2.0] and frame.length == 3.0
}

test "a gap opens as an item enters, and closes as it leaves" {
  var letters = settled("a c")
  expect placed(show(edit letters, "a b:30 c", 0s)) == "a@0 b@10 c@10 / 20"
  expect placed(letters.advance(25ms)) == "a@0 b@10 c@17.5 / 27.5"
  expect placed(show(edit letters, "a c", 1s)) == "a@0 b@10 c@40 / 50"
  expect placed(letters.advance(1050ms)) == "a@0 b@10 c@25 / 35"
  expect placed(letters.advance(1100ms)) == "a@0 c@10 / 20"
}

test "a child's room goes by its own progress, and comes after its parent's" {
  var letters = settled("p:4 .x:20 q:0 r")
  expect placed(show_tree(edit letters, "q:0 r", 0s)) == "p@0 x@4 q@24 r@24 / 34"
  expect placed(letters.advance(50ms)) == "p@0 x@4 q@14 r@14 / 24"
  expect placed(letters.advance(150ms)) == "p@0 q@2 r@2 / 12"
}

test "a new order or size applies at once" {
  var letters = settled("a b c")
  frame = show(edit letters, "c a b", 1000ms)
  expect placed(frame) == "c@0 a@10 b@20 / 30" and not frame.is_animating
  expect placed(show(edit letters, "c:5 a b", 1000ms)) == "c@0 a@5 b@15 / 25"
}
