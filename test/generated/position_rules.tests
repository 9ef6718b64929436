// Checks what must hold of every position, through generated updates and without the model.

import presence { Extent, Frame, Item, Node, Timing }
import random
import ./generators { Times, Tree, any_pace, future }

const key_count = 8

// The key that stands for the length.
const footer = -1

// Some of the keys, in any order, under any parents, and mostly with the sizes that they last had.
fn any_tree(edit rng: random.Rng) -> List<Node<Int, Int>> {
  var keys = List.filled_by(key_count, key => key).filter(_ => rng.below(4) > 0)
  if rng.below(2) == 0 { rng.shuffle(edit keys) }

  var roots = List<Node<Int, Int>>()
  for key in keys {
    size: Extent = if rng.below(8) == 0 { rng.below(1_000_001) } else { key }
    children = if rng.below(4) == 0 { roots.split_off(roots.size / 2) } else { [] }
    roots.push(Node { key, value: key, children, size })
  }

  roots
}

fn positions(frame: Frame<Int, Int>) -> Map<Int, F64> {
  var found = Map.of(frame.items, item => (item.key, item.position))
  found[footer] = frame.length
  found
}

fn unplaced(frame: Frame<Int, Int>) -> List<Item<Int, Int>> {
  frame.items.map(item => Item { ..item, position: 0.0 })
}

fn expect_end_to_end(frame: Frame<Int, Int>) {
  var end = 0
  for item in frame.items {
    expect item.position == F64(end)
    end += item.size
  }

  expect frame.length == F64(end)
}

// `still` has no slide time, so it draws each item at its place.
test "no item jumps at an update, strays as it slides or is moved by a repeat" (seed: u64) {
  var rng = random.new(seed)
  timing = any_pace(edit rng, motions: :below(8), staggers: :below(3)).timing()
  var still = Tree.new(timing)
  var tree = Tree.new(Timing { ..timing, slide: (1 + rng.below(12)) * 1us })
  var set_out = Map<Int, F64>(), now = 0
  for _ in 0..12 {
    now += rng.below(6)
    roots = any_tree(edit rng)

    var often = copy tree
    before = often.advance(now * 1us)
    old_places = positions(still.advance(now * 1us))
    places = positions(still.update_tree(roots, now * 1us))
    after = positions(tree.update_tree(roots, now * 1us))
    for key, position in positions(before) {
      if after.has(key) and before.items.all(item => item.key != key or item.progress > 0.0) {
        expect after[key] == position
        if places[key] != old_places[key] { set_out[key] = position }
      } else {
        set_out.swap_remove(key)
      }
    }

    set_out.retain((key, _) => old_places.has(key))
    frames = future(tree, now)
    var ahead = copy still
    for passed, frame in frames {
      at_places = ahead.advance((now + passed) * 1us)
      expect unplaced(frame) == unplaced(at_places) and frame.exits == at_places.exits

      drawn = positions(frame)
      for key, place in positions(at_places) {
        from = set_out.get(key) else place
        expect min(from, place) <= drawn[key] <= max(from, place)
      }

      if not frame.is_animating { expect_end_to_end(frame) }
    }

    _ = often.update_tree(roots, now * 1us)
    expect future(often, now) == frames

    later = rng.below(frames.size)
    _ = often.update_tree(roots, (now + later) * 1us)
    expect future(often, now + later).map(positions) == frames[later..].map(positions)
  }
}

test "nothing jumps at a change of timing, and giving it at every frame changes nothing" (
  seed: u64,
) {
  // Some motions take seconds, so that nearly every progress is rounded.
  motions = Times.one_of([0, 3, 7, 3_000_000, 7_000_000])
  var rng = random.new(seed)
  var tree = Tree.new(), told = Tree.new(), now = 0s
  for _ in 0..12 {
    timing = any_pace(edit rng, motions, staggers: :below(3), slides: :one_of([0, 5, 10])).timing()
    var unchanged = copy tree
    before = unchanged.advance(now)
    after = tree.set_timing(timing, now)
    expect told.set_timing(timing, now) == after
    for last in before.items {
      takes_time = (if last.phase.is_present { timing.enter } else { timing.exit }) > 0s
      if after.items.first_where(item => item.key == last.key) is some(item) {
        if takes_time {
          expect item.progress == last.progress and item.phase == last.phase
        }

        if timing.slide > 0s and last.progress > 0.0 { expect item.position == last.position }
      } else {
        expect not takes_time and after.exits.any(exit => exit.key == last.key)
      }
    }

    if timing.slide > 0s { expect after.length == before.length }
    roots = any_tree(edit rng)
    expect told.update_tree(roots, now) == tree.update_tree(roots, now)
    for _ in 0..rng.below(6) {
      now += [1us, 1us, 2us, 1s][rng.below(4)]
      expect told.set_timing(timing, now) == tree.advance(now)
    }
  }
}
