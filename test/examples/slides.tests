// An item whose place an update changes slides there.

import presence { DuplicateKey, Presence, Timing }
import ./helpers { Letters, drawn, exited, placed, plain, settled, show, show_tree }

const sliding = Timing { ..plain, slide: 200ms }

fn stops_at(take letters: Letters, now: Duration) -> Bool {
  letters.advance(now - 1us).is_animating and not letters.advance(now).is_animating
}

test "a gap closes with no slide" {
  var letters = settled("a b:30 c", sliding)
  expect placed(show(edit letters, "a c", 1000ms)) == "a@0 b@10 c@40 / 50"

  frame = letters.advance(1050ms)
  expect placed(frame) == "a@0 b@10 c@25 / 35" and frame.items[1].size == 30
  expect stops_at(letters, 1100ms)
  expect placed(letters.advance(1100ms)) == "a@0 c@10 / 20"
}

test "the last item slides to the top, whether or not the list is handed over again" {
  var letters = settled("a b c", sliding)
  frame = show(edit letters, "c a b", 1000ms)
  expect drawn(frame) == "c a b" and placed(frame) == "c@20 a@0 b@10 / 30" and frame.is_animating
  if each(false, true) {
    expect placed(show(edit letters, "c a b", 1050ms)) == "c@15 a@2.5 b@12.5 / 30"
  }

  expect placed(letters.advance(1100ms)) == "c@10 a@5 b@15 / 30"
  expect stops_at(letters, 1200ms)
  expect placed(letters.advance(1200ms)) == "c@0 a@10 b@20 / 30"
}

test "a second update redirects one slide, ends another and leaves a third alone" {
  var letters = settled("a b c", sliding)
  _ = show(edit letters, "c a b", 1000ms)
  expect placed(show(edit letters, "a c b", 1100ms)) == "a@5 c@10 b@15 / 30"
  expect placed(letters.advance(1150ms)) == "a@3.75 c@10 b@17.5 / 30"
  expect stops_at(letters, 1300ms)
}

test "an item is held where it set out from while its place comes toward it" {
  var letters = settled("a x:100 b", sliding)
  expect placed(show(edit letters, "b a", 1000ms)) == "b@110 x@10 a@0 / 120"
  expect placed(letters.advance(1100ms)) == "b@55 a@0 / 20"
  expect placed(letters.advance(1190ms)) == "b@5.5 a@4.5 / 20"
  expect placed(letters.advance(1200ms)) == "b@0 a@10 / 20"
}

test "an item is held at its place once that has passed where it set out from" {
  var letters = settled("p:20 a x:100 b", sliding)
  expect placed(show(edit letters, "b a", 1000ms)) == "p@0 b@130 x@30 a@20 / 140"
  expect placed(letters.advance(1100ms)) == "b@55 a@10 / 20"
  expect stops_at(letters, 1200ms)
}

test "a new size applies at once, and what's after it slides" {
  var letters = settled("a b", sliding)
  frame = show(edit letters, "a:30 b", 1000ms)
  expect frame.items[0].size == 30 and placed(frame) == "a@0 b@10 / 20"
  expect placed(letters.advance(1100ms)) == "a@0 b@20 / 30"
  expect placed(letters.advance(1200ms)) == "a@0 b@30 / 40"
}

test "the frame is animating while only the length slides" {
  var letters = settled("a", sliding)
  expect placed(show(edit letters, "a:30", 1000ms)) == "a@0 / 10"
  expect stops_at(letters, 1200ms)
}

test "a leaving child slides with its parent, and exits on time" {
  var letters = settled("p .x q", sliding)
  _ = show_tree(edit letters, "q p", 1000ms)
  expect placed(letters.advance(1050ms)) == "q@15 p@2.5 x@12.5 / 25"
  expect exited(letters.advance(1100ms)) == "x@1100"
}

test "a slide ends when its item has gone" {
  var letters = settled("a:0 b", sliding)
  _ = show(edit letters, "b a:0", 1000ms)
  _ = show(edit letters, "b", 1000ms)
  expect placed(letters.advance(1050ms)) == "b@0 a@2.5 / 10"
  expect stops_at(letters, 1100ms)
}

test "an item that comes back slides, unless its exit was over" {
  var letters = settled("a b", sliding)
  _ = show(edit letters, "b", 1000ms)
  var late = copy letters
  expect placed(show(edit letters, "b a", 1050ms)) == "b@5 a@0 / 15"
  expect placed(letters.advance(1150ms)) == "b@2.5 a@5 / 20"
  expect placed(show(edit late, "b a", 1100ms)) == "b@0 a@10 / 10"
}

test "an item slides to a new parent" {
  var letters = settled("p .x q", sliding)
  expect placed(show_tree(edit letters, "p q .x", 1000ms)) == "p@0 q@20 x@10 / 30"
  expect placed(letters.advance(1050ms)) == "p@0 q@17.5 x@12.5 / 30"
}

test "an item that's waiting to enter takes its place at once" {
  var letters = Letters.new(Timing { ..sliding, enter_stagger: 50ms })
  _ = show(edit letters, "a b c", 0s)
  expect placed(letters.advance(25ms)) == "a@0 b@2.5 c@2.5 / 2.5"
  expect placed(show(edit letters, "c a b", 25ms)) == "c@0 a@0 b@2.5 / 2.5"
  expect placed(letters.advance(150ms)) == "c@0 a@5 b@15 / 25"
  expect stops_at(letters, 200ms)
}

test "items slide when others come and go in no time" {
  var letters = settled("a b", Timing { enter: 0s, exit: 0s, slide: 200ms })
  frame = show(edit letters, "n a", 1000ms)
  expect drawn(frame) == "n a" and exited(frame) == "b@1000" and placed(frame) == "n@0 a@0 / 20"
  expect placed(letters.advance(1100ms)) == "n@0 a@5 / 20"
  expect placed(letters.advance(1200ms)) == "n@0 a@10 / 20"
}

test "room that appears in no time, at a turn in a stagger, makes what's after it jump" {
  var letters = settled("z", Timing { enter: 0s, enter_stagger: 1s, slide: 200ms })
  _ = show(edit letters, "a b z", 0s)
  expect placed(letters.advance(999_999us)) == "a@0 b@10 z@10 / 20"
  expect placed(letters.advance(1s)) == "a@0 b@10 z@20 / 30"
}

test "a slide is rounded toward its place" {
  var letters = settled("a b", Timing { slide: 300ms })
  _ = show(edit letters, "b a", 0s)
  expect placed(letters.advance(100ms)) == "b@6.666666 a@3.333334 / 20"
}

test "the largest sizes can slide for the longest time" {
  longest = Duration.from_ms(Int.max_value())
  var list = Presence<Int, Int>.new(Timing { enter: 0s, slide: longest })
  all = List.filled_by(1001, n => n)
  _ = list.update(all, n => n, -longest, _ => 1_000_000)
  _ = list.update(all.reversed(), n => n, 0s, _ => 1_000_000)
  expect list.advance(longest / 4).items[0].position == 750_000_000.0

  // No time is left for this slide, and still nothing jumps.
  frame = list.update(all, n => n, longest, _ => 1_000_000)
  expect frame.items[0].position == 1_000_000_000.0 and frame.is_animating
}

test "a slide keeps its own time when the slide time becomes 0, and no more start" {
  var letters = settled("a b", sliding)
  _ = show(edit letters, "b a", 1000ms)
  expect placed(letters.set_timing(Timing { ..sliding, slide: 0s }, 1100ms)) == "b@5 a@5 / 20"
  if each(false, true) { _ = show(edit letters, "b a", 1125ms) }
  expect placed(letters.advance(1150ms)) == "b@2.5 a@7.5 / 20"
  expect stops_at(letters, 1200ms)

  frame = show(edit letters, "a b", 2000ms)
  expect placed(frame) == "a@0 b@10 / 20" and not frame.is_animating
}

test "once the slide time is 0, a new place ends a slide and the same place leaves it alone" {
  var letters = settled("a b c", sliding)
  _ = show(edit letters, "c a b", 1000ms)
  _ = letters.set_timing(Timing { ..sliding, slide: 0s }, 1050ms)
  expect placed(show(edit letters, "a c b", 1100ms)) == "a@0 c@10 b@15 / 30"
  expect stops_at(letters, 1200ms)
}

test "a longer slide time is for the slides that start later" {
  var letters = settled("a b c", sliding)
  _ = show(edit letters, "c a b", 1000ms)
  _ = letters.set_timing(Timing { ..sliding, slide: 1s }, 1050ms)
  _ = show(edit letters, "a c b", 1100ms)
  expect placed(letters.advance(1200ms)) == "a@4.5 c@10 b@20 / 30"
  expect stops_at(letters, 2100ms)
}

test "when a change ends a motion at once, what's after it slides in the new slide time" {
  var letters = settled("a:40 b", Timing { ..sliding, slide: each(0s, 1s) })
  _ = show(edit letters, "b", 1000ms)
  var still = copy letters
  expect placed(letters.set_timing(Timing { ..sliding, exit: 0s }, 1050ms)) == "b@20 / 30"
  expect placed(letters.advance(1150ms)) == "b@10 / 20"
  expect stops_at(letters, 1250ms)

  frame = still.set_timing(Timing { exit: 0s }, 1050ms)
  expect placed(frame) == "b@0 / 10" and not frame.is_animating
}

test "a change of speed that moves no place starts no slide" {
  var letters = settled("a:40 b", sliding)
  _ = show(edit letters, "b", 1000ms)
  expect placed(letters.set_timing(Timing { ..sliding, exit: 20ms }, 1050ms)) == "a@0 b@20 / 30"
  expect placed(letters.advance(1055ms)) == "a@0 b@10 / 20"
  expect stops_at(letters, 1060ms)
}

test "a refused tree leaves a slide alone, and its time doesn't count" {
  var letters = settled("a b", sliding)
  _ = show_tree(edit letters, "b a", 1000ms)
  expect show_tree(edit letters, "b .x a .x", 1150ms) fails DuplicateKey { first: 1, second: 3 }
  expect placed(letters.advance(1100ms)) == "b@5 a@5 / 20"
}
