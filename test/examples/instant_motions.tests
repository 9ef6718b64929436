// A motion is instant if it has neither a time nor a stagger, as under "reduce motion". A timing
// that makes it so ends every wait for that motion.

import presence { Presence, Timing }
import ./helpers { Letters, drawn, exited, placed, plain, settled, show, show_tree }

const instant = Timing { enter: 0s, exit: 0s }

test "every row that's waiting to enter is shown at once" {
  var rows = Presence<Int, Int>.new(Timing { ..plain, enter_stagger: 100ms })
  _ = rows.update(List.filled_by(100, n => n), n => n, 0s, _ => 10)
  frame = rows.set_timing(instant, 50ms)
  expect frame.items.count(item => item.phase == :shown) == 100
  expect frame.length == 1000.0 and not frame.is_animating
}

test "a row that's added afterwards has nothing to wait for" {
  var letters = Letters.new(Timing { ..plain, enter_stagger: 1000ms })
  _ = show_tree(edit letters, "a b", 0s)
  expect drawn(letters.set_timing(instant, 100ms)) == "a b"

  frame = show_tree(edit letters, "a b .c d", 200ms)
  expect drawn(frame) == "a b .c d" and placed(frame) == "a@0 b@10 c@20 d@30 / 40"
  expect not frame.is_animating
}

test "a row that's waiting to leave exits at once, and what's after it slides" {
  var letters = settled("a b c", Timing { ..plain, exit_stagger: 500ms })
  _ = show(edit letters, "c", 1000ms)
  frame = letters.set_timing(Timing { ..plain, exit: 0s, slide: 200ms }, 1200ms)
  expect exited(frame) == "a@1100 b@1200" and placed(frame) == "c@10 / 20"
  expect placed(letters.advance(1300ms)) == "c@5 / 15"

  last = letters.advance(1400ms)
  expect placed(last) == "c@0 / 10" and not last.is_animating
}

test "a whole tree exits at once, in the usual order" {
  var letters = settled("p .x .y q", Timing { ..plain, exit_stagger: 500ms })
  _ = show_tree(edit letters, "", 1000ms)
  frame = letters.set_timing(instant, 1200ms)
  expect frame.items.is_empty() and not frame.is_animating
  expect exited(frame) == "x@1100 y@1200 p@1200 q@1200"
}

test "ending the waits to enter leaves the waits to leave alone" {
  var letters = settled("a b", Timing { ..plain, enter_stagger: 500ms, exit_stagger: 500ms })
  _ = show(edit letters, "c d", 1000ms)
  expect drawn(letters.set_timing(Timing { ..plain, enter: 0s }, 1200ms)) == "b--100 c d"
  expect drawn(letters.advance(1550ms)) == "b-50 c d"
  expect exited(letters.advance(1600ms)) == "b@1600"
}

test "ending the waits to leave leaves the waits to enter alone" {
  var letters = settled("a b", Timing { ..plain, enter_stagger: 500ms, exit_stagger: 500ms })
  _ = show(edit letters, "c d", 1000ms)
  frame = letters.set_timing(Timing { ..plain, exit: 0s }, 1200ms)
  expect drawn(frame) == "c d++0" and exited(frame) == "a@1100 b@1200"
  expect drawn(letters.advance(1550ms)) == "c d+50"
}

test "it's enough to take away the staggers, if motions already take no time" {
  var letters = settled("a b", Timing { ..instant, enter_stagger: 500ms, exit_stagger: 500ms })
  expect drawn(show(edit letters, "c d", 1000ms)) == "b--100 c d++0"

  frame = letters.set_timing(instant, 1200ms)
  expect drawn(frame) == "c d" and exited(frame) == "b@1200" and not frame.is_animating
}

test "with any stagger left, a waiting row keeps its turn, whatever the longest delay is" {
  max_delay: Duration? = each(none, 0s)
  var letters = Letters.new(Timing { ..plain, enter_stagger: 500ms })
  _ = show(edit letters, "a b", 0s)
  timing = Timing { ..plain, enter: 0s, enter_stagger: 10ms }
  _ = letters.set_timing(Timing { ..timing, max_delay }, 200ms)
  expect [499ms, 500ms].map(now => drawn(letters.advance(now))) == ["a b++0", "a b"]
}

test "waits that were ended don't come back with the timing that made them" {
  timing = Timing { ..plain, enter_stagger: 100ms }
  var letters = Letters.new(timing)
  _ = show(edit letters, "a b c", 0s)
  _ = letters.set_timing(instant, 50ms)
  frame = letters.set_timing(timing, 50ms)
  expect drawn(frame) == "a b c" and not frame.is_animating

  _ = show(edit letters, "a b c d e", 60ms)
  expect drawn(letters.advance(110ms)) == "a b c d+50 e++0"
}
