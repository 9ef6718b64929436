// Decides where the items that are leaving are drawn, among the rows of the new data.
//
// A leaving item stays under its parent, and keeps its slot there: as many surviving siblings come
// before it as did before, and an arrival goes after it. It doesn't follow a neighbor, since a
// neighbor that moved would drag it across the list.

import ./outline { Row }

// An item that was drawn before. `parent` is an earlier position in that same order, and `row` is
// the item's position in the new rows, or none if it's leaving.
pub data Previous { parent: Size?, row: Size? }

// A position in the new rows, or for an item that's leaving, in the previous drawing order.
pub type Source = row(Size) | leaving(Size)

// Where a leaving subtree goes: just before the row at `gap`, which may be one past the last row,
// with its top at `depth`.
data Slot { gap: Size, depth: Size }

data Departure { position: Size, slot: Slot }

// Returns the new drawing order.
pub fn order(previous: [Previous], rows: [Row]) -> List<Source> {
  claim every source in result {
    if source is :leaving(position) { position < previous.size and previous[position].row is none }
  }

  claim every at, item in previous { item.row is not none or result.has(:leaving(at)) }
  claim has_rows_in_order(result, rows.size)

  var departures = List<Departure>()
  for position, slot in slots(previous, rows) {
    invariant every at in 0..position {
      previous[at].row is not none or any departure in departures { departure.position == at }
    }

    if slot is some(found) { departures.push(Departure { position, slot: found }) }
  }

  // Several subtrees may end at one gap, and the deepest has to be finished first. The sort is
  // stable, so each leaving subtree stays in one piece.
  departures.sort_by(departure => (departure.slot.gap, -departure.slot.depth))
  interleave(departures, rows.size)
}

// Returns the slot of each previous item, or none if it isn't leaving.
fn slots(previous: [Previous], rows: [Row]) -> List<Slot?> {
  claim result.size == previous.size
  claim every at, slot in result { (slot is none) == (previous[at].row is not none) }

  is_survivor = survivors(previous, rows)

  // For each set of siblings, the gap after the survivors that have been passed so far.
  var gaps = List.filled_by(rows.size + 1, first => first)
  var found = List<Slot?>()
  for item in previous {
    if item.parent is some(parent) and previous[parent].row is none {
      found.push(if item.row is none { found[parent] } else { none })
      continue
    }

    parent_row = if item.parent is some(parent) { previous[parent].row } else { none }
    (first_child, depth) = if parent_row is some(row) {
      (row + 1, rows[row].depth + 1)
    } else {
      (0, 0)
    }

    edit gap = gaps[first_child]
    if item.row is some(row) and is_survivor[row] {
      while not is_survivor[gap] { gap = rows[gap].end }
      gap = rows[gap].end
    }

    found.push(if item.row is none { Slot { gap, depth } } else { none })
  }

  found
}

// Says which rows were drawn before, under the parent that they have now.
fn survivors(previous: [Previous], rows: [Row]) -> List<Bool> {
  var is_survivor = List.filled(rows.size, false)
  for item in previous {
    row = item.row else continue
    is_survivor[row] = match rows[row].parent {
      some(parent_row) => item.parent is some(parent) and previous[parent].row == parent_row
      none => item.parent is none
    }
  }

  is_survivor
}

// The departures are in order of their gaps.
fn interleave(departures: [Departure], row_count: Size) -> List<Source> {
  require every departure in departures { departure.slot.gap <= row_count }

  claim every source in result {
    if source is :leaving(position) {
      any departure in departures { departure.position == position }
    }
  }

  claim every departure in departures { result.has(:leaving(departure.position)) }
  claim has_rows_in_order(result, row_count)

  var sources = List<Source>(), row = 0
  for departure in departures {
    invariant 0 <= row <= row_count and has_rows_in_order(sources, row)

    while row < departure.slot.gap {
      sources.push(:row(row))
      row += 1
    }

    sources.push(:leaving(departure.position))
  }

  for rest in row..row_count { sources.push(:row(rest)) }

  sources
}

// The sources have each of the first `count` rows, in order, and no others.
pub spec fn has_rows_in_order(sources: [Source], count: Int) -> Bool {
  (every row in 0..count {
    any source in sources { source is :row(found) and found == row }
  })
    and every at, source in sources {
      if source is :row(row) {
        row < count and every before in 0..at {
          if sources[before] is :row(earlier) { earlier < row }
        }
      }
    }
}
