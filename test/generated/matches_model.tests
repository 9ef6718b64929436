// Runs generated histories of a changing tree through both the package and the model.

import presence { DuplicateKey, Extent, Frame, Node, Timing }
import random
import ./generators { Micros, Pace, Times, Tree, any_pace }
import ./model { Model, first_duplicate }

// There are few keys, so that steps often meet.
type Key = Int where 0 <= it < 8

// Which parts of a timing a change takes from its new pace. It keeps the others.
data Parts { enter: Bool, exit: Bool, staggers: Bool, slide: Bool }

fn changed(timing: Timing, to: Timing, parts: Parts) -> Timing {
  Timing {
    ..if parts.staggers { to } else { timing },
    enter: if parts.enter { to.enter } else { timing.enter },
    exit: if parts.exit { to.exit } else { timing.exit },
    slide: if parts.slide { to.slide } else { timing.slide },
  }
}

// `toggle` hides or restores a subtree. `move` makes a key the last child of another, or a root.
// `update_with` hands over the tree with one more leaf, whose key it may well have already.
type Step =
  | toggle(Key)
  | move(Key, Key?)
  | resize(Key, Extent)
  | update
  | update_with(Key, Key?)
  | update_list(List<Key>)
  | set_timing(Pace, Parts)
  | wait(Micros)
  | rewind(Micros)
  | draw

data Member { key: Key, parent: Key?, is_hidden: Bool = false, size: Extent = 1 }

fn is_within(members: [Member], key: Key?, ancestor: Key) -> Bool {
  member = members.first_where(each => each.key == key) else return false
  member.key == ancestor or is_within(members, member.parent, ancestor)
}

fn size_of(members: [Member], key: Int) -> Extent {
  members.first_where(member => member.key == key)?.size else panic("every key is a member")
}

fn nodes(members: [Member], parent: Key?, value: Int) -> List<Node<Int, Int>> {
  members
    .filter(member => member.parent == parent and not member.is_hidden)
    .map(member => Node<Int, Int> {
      key: member.key,
      value,
      children: nodes(members, member.key, value),
      size: member.size,
    })
}

fn add_leaf(edit siblings: List<Node<Int, Int>>, key: Key, parent: Key?) {
  if parent is none { return siblings.push(Node { key, value: -1 }) }
  for edit node in siblings {
    add_leaf(edit node.children, key, if parent == node.key { none } else { parent })
  }
}

// The model never hears of data that has a key twice, or of its time, so later frames show whether
// the refusal changed anything.
fn expect_update(
  edit model: Model,
  roots: [Node<Int, Int>],
  now: Int,
  update: fn() -> Frame<Int, Int> fails DuplicateKey,
) {
  if first_duplicate(roots) is some(duplicate) {
    expect update() fails duplicate
  } else {
    model.advance(now)
    model.update(roots)
    expect update() == model.frame()
  }
}

fn compare(pace: Pace, steps: [Step]) {
  var timing = pace.timing()
  var tree = Tree.new(timing), model = Model(timing), now = 0
  var members =
    List.filled_by(8, key => Member { key, parent: if key < 2 { none } else { key / 2 - 1 } })
  for serial, step in [Step.update] + steps + [Step.update, :wait(pace.exit), :draw] {
    match step {
      :toggle(key) => for edit member in members {
        if member.key == key { member.is_hidden = not member.is_hidden }
      }
      :move(key, parent) => if not is_within(members, parent, key) {
        size = size_of(members, key)
        members.retain(member => member.key != key)
        members.push(Member { key, parent, size })
      }
      :resize(key, size) => for edit member in members {
        if member.key == key { member.size = size }
      }
      :update => {
        roots = nodes(members, none, serial)
        expect_update(edit model, roots, now, () => tree.update_tree(roots, now * 1us))
      }
      :update_with(key, parent) => {
        var roots = nodes(members, none, serial)
        add_leaf(edit roots, key, parent)
        expect_update(edit model, roots, now, () => tree.update_tree(roots, now * 1us))
      }
      :update_list(keys) => {
        roots = keys.map(key => Node<Int, Int> {
          key,
          value: serial * 8 + key,
          size: size_of(members, key),
        })

        values = roots.map(root => root.value)
        expect_update(
          edit model,
          roots,
          now,
          () => tree.update(
            values,
            value => value % 8,
            now * 1us,
            value => size_of(members, value % 8),
          ),
        )
      }
      :set_timing(next, parts) => {
        timing = changed(timing, next.timing(), parts)
        model.advance(now)
        model.set_timing(timing)
        expect tree.set_timing(timing, now * 1us) == model.frame()
      }
      :wait(micros) => now += micros
      :rewind(micros) => now -= micros
      :draw => {
        model.advance(now)
        expect tree.advance(now * 1us) == model.frame()
      }
    }
  }
}

test "every frame is the model's" (pace: Pace, steps: List<Step>) { compare(pace, steps) }

// A quarter of these have no slide time.
fn pace_below(edit rng: random.Rng, longest: Micros) -> Pace {
  times = Times.below(longest)
  any_pace(edit rng, times, times, times, if rng.below(4) == 0 { none } else { times })
}

// A change often takes away the time for motions, or their staggers, as "reduce motion" does.
fn any_change(edit rng: random.Rng, longest: Micros) -> Step {
  var pace = pace_below(edit rng, longest)
  if rng.below(5) == 0 { pace.enter = 0 }
  if rng.below(5) == 0 { pace.exit = 0 }
  if rng.below(3) == 0 { pace.enter_stagger = 0 }
  if rng.below(3) == 0 { pace.exit_stagger = 0 }
  :set_timing(pace, Parts {
    enter: rng.below(2) == 0,
    exit: rng.below(2) == 0,
    staggers: rng.below(2) == 0,
    slide: rng.below(2) == 0,
  })
}

// Generated lists are short, and seldom interrupt one animation several times. With the shortest
// times, things often happen at the same moment, and with the others, most progress is rounded.
test "every frame of a long, busy history is the model's" (seed: u64) {
  longest = each(4, 13, 300_000, 5_000_000)
  changes_timing = each(false, true)
  var rng = random.new(seed)
  pace = pace_below(edit rng, longest)
  steps = List.filled_by(400, _ => match rng.below(if changes_timing { 32 } else { 28 }) {
    0..=3 => Step.toggle(rng.below(8))
    4..=5 => Step.move(rng.below(8), rng.below(8))
    6..=7 => Step.move(rng.below(8), none)
    8..=13 => Step.update
    14..=15 => Step.update_with(rng.below(8), rng.below(8))
    16 => Step.update_list(List.filled_by(rng.below(5), _ => Key(rng.below(8))))
    17..=18 => Step.rewind([1, rng.below(longest / 2)][rng.below(2)])
    19..=23 => Step.wait([1, 2, rng.below(longest / 2), rng.below(longest)][rng.below(4)])
    24..=25 => Step.resize(rng.below(8), [0, 1, 7, 1_000_000][rng.below(4)])
    26..=27 => Step.draw
    else => any_change(edit rng, longest)
  })

  compare(pace, steps)
}
