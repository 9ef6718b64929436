import ./helpers { drawn, settled, show }

fn woven(before: Str, after: Str) -> Text {
  var letters = settled(before)
  drawn(show(edit letters, after, 0s))
}

test woven {
  "x a b", "a b"       => "x-100 a b"
  "a x b", "a b"       => "a x-100 b"
  "a b x", "a b"       => "a b x-100"
  "x y a z", "a"       => "x-100 y-100 a z-100"
  "x y", "n m"         => "x-100 y-100 n+0 m+0"
  "a x b", "a n b"     => "a x-100 n+0 b"
  "a x b", "n a b m"   => "n+0 a x-100 b m+0"
  "a x b c", "b c a"   => "b x-100 c a"
  "a x b y c", "c b a" => "c x-100 b y-100 a"
}

test "items that left at different times stay in order" {
  var letters = settled("a b c d")
  _ = show(edit letters, "a c d", 0s)
  _ = show(edit letters, "c d", 25ms)
  expect drawn(show(edit letters, "d", 50ms)) == "a-75 b-50 c-100 d"
}

test "an item that comes back goes where the caller puts it" {
  var letters = settled("a b c")
  _ = show(edit letters, "b c", 0s)
  expect drawn(show(edit letters, "b c a", 50ms)) == "b c a+50"
}
