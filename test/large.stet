// Runs large lists and trees through the package. Work that grew with the square of their size
// would take hours here.

import presence { Frame, Node, Presence, Timing }

const size = 200_000
const largest = 1_000_000
const timing = Timing { enter: 1s, exit: 1s }

data Unexpected { what: Text }

fn timed<K, V, E>(what: Str, items: Int, exits: Int, run: fn() -> Frame<K, V> fails E) {
  start = Clock.monotonic()
  frame = run()
  Console.print("{what}: {(Clock.monotonic() - start).ms()} ms")
  if frame.items.size != items or frame.exits.size != exits { fail Unexpected { what } }
}

fn long_list() {
  var list = Presence<Int, Int>.new(timing)
  all = List.filled_by(size, n => n)
  evens = all.filter(n => n % 2 == 0).reversed()
  timed("list arrives", size, 0, () => list.update(all, n => n, 0s))
  timed("list is drawn", size, 0, () => list.advance(500ms))
  timed("half leaves, and half is reversed", size, 0, () => list.update(evens, n => n, 1s))
  timed("half exits", size / 2, size / 2, () => list.advance(2s))
}

fn long_lines() {
  var list = Presence<Int, Int>.new(Timing { ..timing, enter_stagger: 1ms, exit_stagger: 1ms })
  all = List.filled_by(size, n => n)
  mixed = all.map(n => n * 7919 % size)
  evens = all.filter(n => n % 2 == 0)
  half = size / 2
  timed("line arrives", size, 0, () => list.update(all, n => n, 0s))
  timed("line is handed over again", size, 0, () => list.update(all, n => n, 0s))
  timed("line is mixed up", size, 0, () => list.update(mixed, n => n, 0s))
  timed("half drops out", half, half, () => list.update(evens, n => n, 0s))
  timed("line leaves", half, 0, () => list.update([], n => n, 1h))
  timed("its first half comes back", half, 0, () => list.update(evens[..half / 2], n => n, 1h))
  timed("the rest exits", half / 2, half / 2, () => list.advance(1h + half / 2 * 1ms + 1s))
}

fn sliding_list() {
  var list = Presence<Int, Int>.new(Timing { ..timing, slide: 1s })
  all = List.filled_by(size, n => n)
  reversed = all.reversed()
  timed("tall list arrives", size, 0, () => list.update(all, n => n, 0s, _ => largest))
  timed("it all slides", size, 0, () => list.update(reversed, n => n, 1s, _ => largest))
  timed("slides are drawn", size, 0, () => list.advance(1500ms))

  // Halfway through a reversal, everything meets in the middle.
  middle = F64((size - 1) * largest / 2)
  if list.advance(1500ms).items.any(item => item.position != middle) {
    fail Unexpected { what: "positions halfway" }
  }

  timed("it all slides back", size, 0, () => list.update(all, n => n, 1500ms, _ => largest))
  timed("slides are over", size, 0, () => list.advance(2500ms))
  if list.advance(2500ms).items.any(item => item.position != F64(item.key * largest)) {
    fail Unexpected { what: "positions at rest" }
  }
}

fn changing_timing() {
  var list = Presence<Int, Int>.new(timing)
  all = List.filled_by(size, n => n)
  evens = all.filter(n => n % 2 == 0)
  slow = Timing { enter: 2s, exit: 2s, slide: 1s }
  instant = Timing { enter: 0s, exit: 0s, slide: 1s }
  half = size / 2
  _ = list.update(all, n => n, 0s)
  _ = list.update(evens, n => n, 500ms)
  timed("timing is given again", size, 0, () => list.set_timing(timing, 600ms))
  timed("everything slows down", size, 0, () => list.set_timing(slow, 700ms))
  timed("every motion ends, and the rest slides", half, half, () => list.set_timing(instant, 800ms))
  timed("the slides carry on", half, 0, () => list.set_timing(timing, 900ms))
}

fn ending_waits() {
  instant = Timing { enter: 0s, exit: 0s }
  var list = Presence<Int, Int>.new(instant)
  half = size / 2
  _ = list.update(List.filled_by(half, n => n), n => n, 0s)
  _ = list.set_timing(Timing { ..timing, enter_stagger: 1s, exit_stagger: 1s }, 0s)
  _ = list.update(List.filled_by(half, n => half + n), n => n, 0s)
  timed("both lines end at once", half, half, () => list.set_timing(instant, 1ms))
  if list.advance(1ms).is_animating { fail Unexpected { what: "a wait after they ended" } }
}

fn wide_tree() {
  var tree = Presence<Text, Int>.new(timing)
  groups = List.filled_by(size / 100, group => Node<Text, Int> {
    key: "group {group}",
    value: group,
    children: List.filled_by(99, n => Node<Text, Int> { key: "item {group}.{n}", value: n }),
  })

  timed("wide tree arrives", size, 0, () => tree.update_tree(groups, 0s))
  timed("wide tree is drawn", size, 0, () => tree.advance(500ms))
  timed("wide tree leaves", size, 0, () => tree.update_tree([], 1s))
  timed("wide tree exits", 0, size, () => tree.advance(3s))
}

fn deep_tree() {
  var tree = Presence<Int, Int>.new(timing)
  var chain = List<Node<Int, Int>>()
  for n in 0..size { chain = [Node { key: n, value: n, children: take chain }] }

  timed("deep tree arrives", size, 0, () => tree.update_tree(chain, 0s))
  timed("deep tree leaves", size, 0, () => tree.update_tree([], 1s))
  var hurried = copy tree
  timed("deep tree speeds up", size, 0, () => hurried.set_timing(Timing { exit: 1ms }, 1s))
  timed("deep tree exits at once", 0, size, () => hurried.set_timing(Timing { exit: 0s }, 1s))
  timed("all but its root exits", 1, size - 1, () => tree.advance(size * 1s))
}

fn main() {
  long_list()
  long_lines()
  sliding_list()
  changing_timing()
  ending_waits()
  wide_tree()
  deep_tree()
}
