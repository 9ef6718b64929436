// Checks what must hold of every item's turn, through generated updates and without the model.

import presence { Frame, Node, Timing }
import random
import ./generators { Tree, any_pace, future }

// Keys below 4 are at the top, and each of the others always has the same parent.
const key_count = 16

fn parent_of(key: Int) -> Int? {
  if key < 4 { none } else { key / 2 - 2 }
}

fn nodes(keys: [Int], parent: Int? = none) -> List<Node<Int, Int>> {
  keys
    .filter(key => parent_of(key) == parent)
    .map(key => Node<Int, Int> { key, value: key, children: nodes(keys, key) })
}

// How long each present item has to wait before it starts to enter, in drawing order.
fn waits(frames: [Frame<Int, Int>]) -> Map<Int, Int> {
  var found = Map<Int, Int>()
  for frame in frames {
    for item in frame.items {
      if item.phase.is_present {
        found.get_or_insert(item.key, 0) += Int(item.phase == :waiting_to_enter)
      }
    }
  }

  found
}

// These times are so short that things often happen at the same moment.
fn brief_timing(edit rng: random.Rng) -> Timing {
  any_pace(edit rng, motions: :below(4), staggers: :below(4), max_delays: :below(12)).timing()
}

test "no start is put off, overtaken or ahead of its parent's, or changed by a repeat" (seed: u64) {
  changes_timing = each(false, true)
  var rng = random.new(seed)
  var tree = Tree.new(brief_timing(edit rng)), now = 0
  for _ in 0..12 {
    now += rng.below(5)
    var keys = List.filled_by(key_count, key => key).filter(_ => rng.below(4) > 0)
    rng.shuffle(edit keys)

    var before = waits(future(tree, now))
    if changes_timing {
      timing = brief_timing(edit rng)
      _ = tree.set_timing(timing, now * 1us)
      if timing.enter == 0s and timing.enter_stagger == 0s {
        for _, edit wait in before { wait = 0 }
      }

      expect waits(future(tree, now)) == before
    }

    _ = tree.update_tree(nodes(keys), now * 1us)
    frames = future(tree, now)
    after = waits(frames)
    for key, wait in after {
      if parent_of(key) is some(parent) { expect after[parent] <= wait }
      if before.get(key) is some(earlier) { expect wait <= earlier }
    }

    line = before.keys().filter(key => after.has(key)).sorted_by(key => before[key])
    expect line.map(key => after[key]).is_sorted()

    later = rng.below(frames.size)
    var again = copy tree
    _ = again.update_tree(nodes(keys), (now + later) * 1us)
    expect future(again, now + later).map(frame => frame.items)
      == frames[later..].map(frame => frame.items)
  }
}
