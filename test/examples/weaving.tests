// Where a leaving item is drawn among the others.

import ./helpers { drawn, settled, show, show_tree }

fn woven(before: Str, after: Str) -> Text {
  var letters = settled(before)
  drawn(show_tree(edit letters, after, 0s))
}

test woven {
  "x a b", "a b"       => "x-100 a b"
  "a x b", "a b"       => "a x-100 b"
  "a b x", "a b"       => "a b x-100"
  "x y a z", "a"       => "x-100 y-100 a z-100"
  "x y", "n m"         => "x-100 y-100 n+0 m+0"
  "a x b", "a n b"     => "a x-100 n+0 b"
  "a x b", "n a b m"   => "n+0 a x-100 b m+0"
  "a x b c", "b c a"   => "b x-100 c a"
  "a x b y c", "c b a" => "c x-100 b y-100 a"
}

test "a leaving item stays under its parent" {
  expect woven("a .x b", "b a") == "b a .x-100"
  expect woven("a .b ..x .y z c", "a .b c") == "a .b ..x-100 .y-100 z-100 c"
  expect woven("y a .x", "a .n") == "y-100 a .x-100 .n+0"
  expect woven("a .b .x c", "c .a ..b ...n") == "c .a ..b ...n+0 ..x-100"
}

test "a deeper item comes first, where two end up at the same place" {
  expect woven("a y b .x", "b a") == "b .x-100 y-100 a"
}

test "an item that moves to another parent isn't left behind, and holds no slot" {
  expect woven("a .m .x .s b", "a .s b .m") == "a .x-100 .s b .m"
  expect woven("a .b ..x", "b .a") == "b .x-100 .a"
  expect woven("p .m ..x .y", "m") == "p--100 .y-100 m .x-100"
}

test "items that left at different times stay in order" {
  var letters = settled("a b c d")
  _ = show(edit letters, "a c d", 0s)
  _ = show(edit letters, "c d", 25ms)
  expect drawn(show(edit letters, "d", 50ms)) == "a-75 b-50 c-100 d"
}

test "an item that comes back goes where the caller puts it" {
  var letters = settled("a b c")
  _ = show(edit letters, "b c", 0s)
  expect drawn(show(edit letters, "b c a", 50ms)) == "b c a+50"
}
