// A slow, plain version of the package. It keeps a list of children for each parent, has no
// schedule, and moves everything on in steps, down to a microsecond wherever a phase changes.

import presence { DuplicateKey, Exit, Extent, Frame, Item, Node, Phase, Timing }

const top = -1

// The key of the imaginary item after the last.
const footer = -2
const full = 1_000_000

// `delay` is the microseconds left until the item's turn. `carry` is the movement that hasn't yet
// added up to a whole millionth, which is dropped when the item turns around or changes speed.
data State { value: Int, size: Extent, is_present: Bool, level: Int, delay: Int, carry: Int = 0 }

// Returns how many millionths the item moves in this time, if the whole way takes `span`.
fn State.travel(edit self, micros: Int, span: Duration) -> Int {
  due = @carry + micros * full
  @carry = due % span.micros()
  due / span.micros()
}

// `distance` is how far the item was from its place when it set out, and the times are in
// microseconds.
data Slide { from: Int, distance: Int, whole: Int, left: Int }

pub type Model {
  timing: Timing,
  now: Int = 0,
  roots: List<Node<Int, Int>> = [],
  states: Map<Int, State> = Map(),
  children: Map<Int, List<Int>> = Map.of_pairs([(top, [])]),
  exits: List<Exit<Int, Int>> = [],
  slides: Map<Int, Slide> = Map(),
}

pub fn Model.new(timing: Timing) -> Model { Model { timing } }

data Place { key: Int, parent: Int, depth: Size }

fn Model.places(self, parent: Int = top, depth: Size = 0) -> List<Place> {
  @children[parent].flat_map(key => [Place { key, parent, depth }] + @places(key, depth + 1))
}

data Given { value: Int, size: Extent }

fn gather(
  nodes: [Node<Int, Int>],
  parent: Int,
  edit children: Map<Int, List<Int>>,
  edit values: Map<Int, Given>,
) {
  children[parent] = nodes.map(node => node.key)
  for node in nodes {
    values[node.key] = Given { value: node.value, size: node.size }
    gather(node.children, node.key, edit children, edit values)
  }
}

// Puts each leaving sibling just after as many survivors as it had before it.
fn woven(before: [Int], after: [Int], values: Map<Int, Given>) -> List<Int> {
  leaving = before.filter(key => not values.has(key))
  slots =
    leaving.map(key => before[..before.find(key) else panic("it's there")].count(k => after.has(k)))
  var keys = List<Int>(), passed = 0
  for at, key in leaving {
    if slots[at] == 0 { keys.push(key) }
  }

  for survivor in after {
    keys.push(survivor)
    if not before.has(survivor) { continue }
    passed += 1
    for at, key in leaving {
      if slots[at] == passed { keys.push(key) }
    }
  }

  keys
}

fn keys_of(nodes: [Node<Int, Int>]) -> List<Int> {
  nodes.flat_map(node => [node.key] + keys_of(node.children))
}

// Returns the failure that this data should get, if any.
pub fn first_duplicate(roots: [Node<Int, Int>]) -> DuplicateKey? {
  keys = keys_of(roots)
  for second, key in keys {
    if keys[..second].find(key) is some(first) { return DuplicateKey { first, second } }
  }

  none
}

// Hands the turns in the arrivals' line, or the departures', to the items that stay in it. A parent
// that waits for its children has no delay, so it's in neither.
fn Model.close_up(edit self, is_present: Bool, stays: fn(Int) -> Bool) {
  var line = List<(Int, Int)>()
  for place in @places() {
    state = @states[place.key]
    if state.is_present == is_present and state.delay > 0 {
      line.insert(line.count(((_, delay)) => delay <= state.delay), (place.key, state.delay))
    }
  }

  var turns = line.map(((_, delay)) => delay)
  for (key, _) in line {
    if stays(key) { @states[key].delay = turns.remove(0) }
  }
}

// A change of timing counts as an update that brings the same data.
pub fn Model.set_timing(edit self, timing: Timing) {
  for _, edit state in @states {
    is_new_speed = if state.is_present {
      timing.enter != @timing.enter
    } else {
      timing.exit != @timing.exit
    }

    if is_new_speed { state.carry = 0 }

    times = if state.is_present {
      [timing.enter, timing.enter_stagger]
    } else {
      [timing.exit, timing.exit_stagger]
    }

    if times == [0s, 0s] { state.delay = 0 }
  }

  @timing = timing
  @update(@roots)
}

pub fn Model.update(edit self, roots: [Node<Int, Int>]) {
  before = copy self
  @roots = copy roots
  @rearrange(roots)

  old_totals = before.totals()
  for key, total in @totals() {
    if key != footer and (before.states.get(key)?.level else 0) == 0 {
      @slides.swap_remove(key)
    } else if total != old_totals[key] {
      from = before.position(key, old_totals[key])
      whole = @timing.slide.micros()
      @slides[key] = Slide { from, distance: from - total, whole, left: whole }
    }
  }

  @slides.retain((_, slide) => slide.distance != 0 and slide.left > 0)
}

fn Model.rearrange(edit self, roots: [Node<Int, Int>]) {
  var children = Map<Int, List<Int>>(), values = Map<Int, Given>()
  gather(roots, top, edit children, edit values)
  @close_up(true, key => values.has(key))
  @close_up(false, key => not values.has(key))
  parents = @children.keys().filter(key => not @children[key].is_empty())
  for parent, before in @children {
    edit after = children.get_or_insert(parent, [])
    after = woven(before, after, values)
  }

  @children = children
  limit = @timing.max_delay?.micros() else Int.max_value()
  var arrival_delay = 0, departure_delay = 0
  for place in @places() {
    if values.get(place.key) is some(Given { value, size }) {
      if not @states.has(place.key) {
        parent_delay = if place.parent == top { 0 } else { @states[place.parent].delay }
        arrival_delay = max(arrival_delay, parent_delay)
        @states[place.key] = State {
          value,
          size,
          is_present: true,
          level: 0,
          delay: max(parent_delay, min(arrival_delay, limit)),
        }

        arrival_delay += @timing.enter_stagger.micros()
      }

      edit state = @states[place.key]
      state = State {
        ..state,
        value,
        size,
        is_present: true,
        delay: if state.is_present { state.delay } else { 0 },
        carry: if state.is_present { state.carry } else { 0 },
      }
    } else if @states[place.key].is_present {
      edit state = @states[place.key]
      state.is_present = false
      state.delay = 0
      state.carry = 0
      if state.level > 0 and not parents.has(place.key) {
        state.delay = min(departure_delay, limit)
        departure_delay += @timing.exit_stagger.micros()
      }
    }
  }

  @settle()
}

pub fn Model.advance(edit self, now: Int) {
  if now > @now { @wait(now - @now) }
}

// A step is halved until it changes no item's phase, or is a single microsecond.
fn Model.wait(edit self, micros: Int) {
  var ahead = copy self
  ahead.step(micros)
  if micros <= 1 or ahead.phases() == @phases() {
    self = ahead
  } else {
    @wait(micros / 2)
    @wait(micros - micros / 2)
  }
}

fn Model.step(edit self, micros: Int) {
  @now += micros
  for _, edit slide in @slides { slide.left -= micros }
  @slides.retain((_, slide) => slide.left > 0)
  for place in @places() {
    edit state = @states[place.key]
    if state.delay > 0 {
      state.delay = max(0, state.delay - micros)
    } else if state.is_present {
      if state.level < full {
        rise = state.travel(micros, @timing.enter)
        state.level = min(full, state.level + rise)
      }
    } else if @children[place.key].is_empty() {
      fall = state.travel(micros, @timing.exit)
      state.level = max(0, state.level - fall)
    }
  }

  @settle()
}

// Does whatever takes no time.
fn Model.settle(edit self) {
  for place in @places().sorted_by(place => -place.depth) {
    state = @states[place.key]
    if state.delay > 0 { continue }
    if state.is_present {
      if @timing.enter == 0s { @states[place.key].level = full }
    } else if @children[place.key].is_empty() and (state.level == 0 or @timing.exit == 0s) {
      @exits.push(Exit { key: place.key, value: state.value, depth: place.depth, at: @now * 1us })
      @states.swap_remove(place.key)
      @slides.swap_remove(place.key)
      @children.swap_remove(place.key)
      @children[place.parent].retain(key => key != place.key)
    }
  }
}

fn Model.phase(self, key: Int) -> Phase {
  state = @states[key]
  if not state.is_present {
    return if state.delay > 0 or not @children[key].is_empty() {
      :waiting_to_leave
    } else {
      :leaving
    }
  }

  if state.delay > 0 { :waiting_to_enter } else if state.level < full { :entering } else { :shown }
}

fn Model.phases(self) -> List<Phase> { @states.map((key, _) => @phase(key)) }

// The total room of the items before each one, in millionths.
fn Model.totals(self) -> Map<Int, Int> {
  keys = @places().map(place => place.key) + [footer]
  Map.of(keys, key => {
    earlier = keys[..keys.find(key) else panic("it's there")]
    (key, earlier.sum(other => @states[other].size * @states[other].level))
  })
}

fn Model.position(self, key: Int, total: Int) -> Int {
  slide = @slides.get(key) else return total
  free = total + Int(i128(slide.distance) * slide.left / slide.whole)
  [slide.from, free, total].sorted()[1]
}

pub fn Model.frame(edit self) -> Frame<Int, Int> {
  totals = @totals()
  items = @places().map(place => Item<Int, Int> {
    key: place.key,
    value: @states[place.key].value,
    parent: if place.parent == top { none } else { place.parent },
    depth: place.depth,
    phase: @phase(place.key),
    progress: F64(@states[place.key].level) / 1e6,
    size: @states[place.key].size,
    position: F64(@position(place.key, totals[place.key])) / 1e6,
  })

  is_fading = @states.any((_, state) => not state.is_present or state.level < full)
  Frame {
    items,
    exits: replace(edit @exits, []),
    is_animating: is_fading or not @slides.is_empty(),
    length: F64(@position(footer, totals[footer])) / 1e6,
  }
}
