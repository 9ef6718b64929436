// Decides where the items that are leaving are drawn, among the rows of the new data.
//
// A leaving item stays under its parent, and keeps its slot there: as many surviving siblings come
// before it as did before, and an arrival goes after it. It doesn't follow a neighbor, since a
// neighbor that moved would drag it across the list.

part proofs/weave_proofs

import ./outline { Row, depth_under, is_forest, is_under_parent }

// An item that was drawn before. `parent` is an earlier position in that same order, and `row` is
// the item's position in the new rows, or none if it's leaving.
pub data Previous { parent: Size?, row: Size? }

// A position in the new rows, or for an item that's leaving, in the previous drawing order.
pub type Source = row(Size) | leaving(Size)

// Where a leaving subtree goes: just before the row at `gap`, which may be one past the last row,
// with its top at `depth`.
data Slot { gap: Size, depth: Size }

data Departure { position: Size, slot: Slot }

// Returns the new drawing order.
internal fn order(previous: [Previous], rows: [Row]) -> List<Source> {
  proved require is_forest(rows) and is_matched(previous, rows)

  claim never panics
  claim terminates
  claim is_drawing_order(previous, rows, result)

  planned = slots(previous, rows)
  var departures = List<Departure>()
  for position, slot in planned {
    invariant every at, departure in departures {
      departure.position < position
        and planned[departure.position] == departure.slot
        and every before in 0..at { departures[before].position < departure.position }
    }

    invariant every at in 0..position {
      previous[at].row is not none or any departure in departures { departure.position == at }
    }

    if slot is some(found) { departures.push(Departure { position, slot: found }) }
  }

  // Several subtrees may end at one gap, and the deepest has to be finished first. The sort is
  // stable, so each leaving subtree stays in one piece.
  departures.sort_by(departure => (departure.slot.gap, -departure.slot.depth))
  sources = interleave(departures, rows.size, proof_only(planned))
  prove every at in 0..sources.size { follows_parent(previous, rows, sources, at) } by {
    parent_is_first(previous, rows, planned, sources, at)
  }

  sources
}

// Returns the slot of each previous item, or none if it isn't leaving.
fn slots(previous: [Previous], rows: [Row]) -> List<Slot?> {
  proved require is_forest(rows) and is_matched(previous, rows)

  claim never panics
  claim terminates
  claim result.size == previous.size
  claim every at in 0..result.size { has_slot(previous, rows, result, at) }

  is_survivor = survivors(previous, rows)

  // For each set of siblings, the gap after the survivors that have been passed so far.
  var gaps = List.filled_by(rows.size + 1, first => first)
  var found = List<Slot?>()
  proof none_is_missed(previous, rows, is_survivor)
  for item in previous {
    invariant gaps.size == rows.size + 1
    invariant every first, gap in gaps { is_gap_under(rows, first - 1, gap) }
    invariant every first, gap in gaps {
      previous_survivors(previous[found.size..], rows, is_survivor, first - 1)
        <= survivors_from(gap, rows, is_survivor, first - 1)
    }

    invariant every at in 0..found.size { has_slot(previous, rows, found, at) }

    proof passes_item(previous, found.size, rows, is_survivor)
    if item.parent is some(parent) and previous[parent].row is none {
      found.push(if item.row is none { found[parent] } else { none })
      continue
    }

    parent_row = if item.parent is some(parent) { previous[parent].row } else { none }
    (first_child, depth) = if parent_row is some(row) {
      (row + 1, rows[row].depth + 1)
    } else {
      (0, 0)
    }

    edit gap = gaps[first_child]
    prove is_gap_under(rows, first_child - 1, gap)
    prove if parent_row is some(row) { is_under_parent(rows, row) }
    prove 0 <= gap <= rows.size and depth <= rows.size
    if item.row is some(row) and is_survivor[row] {
      prove survives_under(row, rows, is_survivor, first_child - 1)
      gap = past_next_survivor(gap, rows, is_survivor, proof_only(first_child - 1))
    }

    found.push(if item.row is none { Slot { gap, depth } } else { none })
  }

  found
}

// Returns the gap after the next child of the row `above` that's a survivor.
fn past_next_survivor(from: Int, rows: [Row], is_survivor: [Bool], above: ProofOnly<Int>) -> Size {
  spec ahead = survivors_from(from, rows, is_survivor, above)

  proved require is_forest(rows) and is_survivor.size == rows.size
  proved require is_gap_under(rows, above, from) and ahead > 0

  claim never panics
  claim terminates
  claim is_gap_under(rows, above, result)
  claim survivors_from(result, rows, is_survivor, above) == ahead - 1

  var gap = from
  while not is_survivor[gap] {
    invariant survivors_from(gap, rows, is_survivor, above) == ahead
    decreases rows.size - gap

    proof steps_over_child(gap, rows, is_survivor, above)
    gap = past_subtree(rows, gap)
  }

  proof steps_over_child(gap, rows, is_survivor, above)
  past_subtree(rows, gap)
}

fn past_subtree(rows: [Row], at: Int) -> Size {
  require 0 <= at < rows.size and at < rows[at].end

  claim result > at

  rows[at].end
}

// Says which rows were drawn before, under the parent that they have now.
fn survivors(previous: [Previous], rows: [Row]) -> List<Bool> {
  proved require is_matched(previous, rows)

  claim never panics
  claim result.size == rows.size
  claim every item in previous {
    if item.row is some(row) { result[row] == was_under(previous, item, rows[row].parent) }
  }

  var is_survivor = List.filled(rows.size, false)
  for item in previous {
    row = item.row else continue
    is_survivor[row] = match rows[row].parent {
      some(parent_row) => item.parent is some(parent) and previous[parent].row == parent_row
      none => item.parent is none
    }
  }

  is_survivor
}

fn interleave(
  departures: [Departure],
  row_count: Size,
  planned: ProofOnly<List<Slot?>>,
) -> List<Source> {
  proved require every departure in departures {
    departure.slot.gap <= row_count
      and departure.position < planned.size
      and planned[departure.position] == departure.slot
  }

  proved require every at in 0..departures.size {
    every before in 0..at {
      precedes(planned, :leaving(departures[before].position), :leaving(departures[at].position))
    }
  }

  claim is_in_order(planned, result)
  claim every source in result {
    if source is :leaving(position) {
      any departure in departures { departure.position == position }
    }
  }

  claim every departure in departures { result.has(:leaving(departure.position)) }
  claim has_rows_in_order(result, row_count)

  var sources = List<Source>(), row = 0
  for at, departure in departures {
    // Everything that has been placed belongs before everything that hasn't.
    invariant can_go_on(planned, sources, row, departures[at..])

    while row < departure.slot.gap {
      sources.push(:row(row))
      row += 1
    }

    sources.push(:leaving(departure.position))
  }

  for rest in row..row_count { sources.push(:row(rest)) }

  sources
}

// The sources are just the rows and the leaving items, each once, with the rows in order and each
// subtree in one piece.
pub spec fn is_drawing_order(previous: [Previous], rows: [Row], sources: [Source]) -> Bool {
  has_every_item(previous, rows, sources)
    and (every at in 0..sources.size {
      every before in 0..at { sources[before] != sources[at] }
    })
    and every at in 0..sources.size { follows_parent(previous, rows, sources, at) }
}

spec fn has_every_item(previous: [Previous], rows: [Row], sources: [Source]) -> Bool {
  has_rows_in_order(sources, rows.size)
    and (every at, item in previous { item.row is not none or sources.has(:leaving(at)) })
    and every source in sources { is_drawn(previous, rows, source) }
}

spec fn is_drawn(previous: [Previous], rows: [Row], source: Source) -> Bool {
  match source {
    :row(row) => row < rows.size
    :leaving(position) => position < previous.size and previous[position].row is none
  }
}

// The sources have each of the first `count` rows, in order, and no others.
pub spec fn has_rows_in_order(sources: [Source], count: Int) -> Bool {
  (every row in 0..count {
    any source in sources { source is :row(found) and found == row }
  })
    and every at, source in sources {
      if source is :row(row) {
        row < count and every before in 0..at {
          if sources[before] is :row(earlier) { earlier < row }
        }
      }
    }
}

// Each item comes after its parent, with only that parent's descendants between them, and no two
// have the same row.
pub spec fn is_matched(previous: [Previous], rows: [Row]) -> Bool {
  every at, item in previous {
    item.above() < at
      and (every between in item.above() + 1..at { previous[between].above() >= item.above() })
      and if item.row is some(row) {
        row < rows.size and every before in 0..at { previous[before].row != row }
      }
  }
}

// If the source at `at` has a parent, then that's drawn before it, with nothing shallower between.
pub spec fn follows_parent(previous: [Previous], rows: [Row], sources: [Source], at: Int) -> Bool {
  source = sources.get(at) else return false
  parent = parent_of(previous, rows, source) else return true
  any above in 0..at {
    sources[above] == parent and every between in above + 1..at {
      depth_of(previous, rows, sources[between]) >= depth_of(previous, rows, source)
    }
  }
}

pub spec fn parent_of(previous: [Previous], rows: [Row], source: Source) -> Source? {
  match source {
    :row(row) => Source.row(try rows.get(row)?.parent)
    :leaving(position) => {
      parent = try previous.get(position)?.parent
      if previous.get(parent)?.row is some(row) { Source.row(row) } else { Source.leaving(parent) }
    }
  }
}

pub spec fn depth_of(previous: [Previous], rows: [Row], source: Source) -> Int {
  match source {
    :row(row) => rows.get(row)?.depth else 0
    :leaving(position) => leaving_depth(previous, rows, position)
  }
}

spec fn leaving_depth(previous: [Previous], rows: [Row], position: Size) -> Int {
  decreases position

  parent = previous.get(position)?.parent else return 0
  if parent >= position { return 0 }
  if previous[parent].row is some(row) {
    depth_under(rows, row)
  } else {
    leaving_depth(previous, rows, parent) + 1
  }
}

spec fn Previous.above(self) -> Int { @parent else -1 }
