// Why weaving finds a place for every leaving item. Here `above` is a parent's row, or -1 for the
// top.

part of weave

spec fn parent_row_of(previous: [Previous], item: Previous) -> Size? {
  if item.parent is some(parent) and parent < previous.size { previous[parent].row } else { none }
}

spec fn was_under(previous: [Previous], item: Previous, parent_row: Size?) -> Bool {
  if parent_row is none { item.parent is none } else { parent_row_of(previous, item) == parent_row }
}

// Just the leaving items have slots. Each shares its parent's if that's leaving too, and otherwise
// has one among its parent's children.
spec fn has_slot(previous: [Previous], rows: [Row], planned: [Slot?], at: Int) -> Bool {
  if not (0 <= at < planned.size <= previous.size) { return false }
  item = previous[at]
  slot = planned[at] else return item.row is not none
  item.row is none
    and slot.gap <= rows.size
    and if item.parent is some(parent) and parent < at and previous[parent].row is none {
      planned[parent] == slot
    } else {
      is_gap_under(rows, parent_row_of(previous, item) else -1, slot.gap)
        and slot.depth == depth_under(rows, parent_row_of(previous, item))
    }
}

// Whether a child of `above` can go just before the row at `gap`, without splitting a subtree.
spec fn is_gap_under(rows: [Row], above: Int, gap: Int) -> Bool {
  -1 <= above < gap <= rows.size
    and (gap == rows.size or rows[gap].above() <= above)
    and every between in above + 1..gap { rows[between].above() >= above }
}

// The search for the next survivor can't run off the end, since there are never fewer of a parent's
// survivors left in the rows than among the previous items. These two count them.

spec fn previous_survivors(
  previous: [Previous],
  rows: [Row],
  is_survivor: [Bool],
  above: Int,
) -> Int {
  opaque

  claim result >= 0

  previous.count(item => survives_under(item.row else -1, rows, is_survivor, above))
}

spec fn survivors_from(gap: Int, rows: [Row], is_survivor: [Bool], above: Int) -> Int {
  opaque

  range_list(gap, rows.size).count(row => survives_under(row, rows, is_survivor, above))
}

spec fn survives_under(row: Int, rows: [Row], is_survivor: [Bool], above: Int) -> Bool {
  0 <= row < min(rows.size, is_survivor.size) and is_survivor[row] and rows[row].above() == above
}

proof fn none_is_missed(previous: [Previous], rows: [Row], is_survivor: [Bool]) {
  require is_forest(rows) and is_matched(previous, rows) and is_survivor.size == rows.size

  claim every above in -1..rows.size {
    previous_survivors(previous, rows, is_survivor, above)
      <= survivors_from(above + 1, rows, is_survivor, above)
  } by {
    has_row_for_each(previous, rows, is_survivor, above)
  }
}

// Each item crosses off a row of its own.
proof fn has_row_for_each(previous: [Previous], rows: [Row], is_survivor: [Bool], above: Int) {
  require is_matched(previous, rows) and is_survivor.size == rows.size
  decreases previous.size

  claim previous_survivors(previous, rows, is_survivor, above)
    <= survivors_from(0, rows, is_survivor, above)

  if previous.is_empty() { return }
  others = previous[..previous.size - 1]
  if previous[previous.size - 1].row is some(last) {
    crossed_off = is_survivor.with_item_at(last, false)
    has_row_for_each(others, rows, crossed_off, above)
    count_differs_at(
      range_list(0, rows.size),
      last,
      row => survives_under(row, rows, is_survivor, above),
      row => survives_under(row, rows, crossed_off, above),
    )
  } else {
    has_row_for_each(others, rows, is_survivor, above)
  }
}

proof fn passes_item(previous: [Previous], at: Int, rows: [Row], is_survivor: [Bool]) {
  require 0 <= at < previous.size

  claim every above in -1..rows.size {
    previous_survivors(previous[at + 1..], rows, is_survivor, above)
      == previous_survivors(previous[at..], rows, is_survivor, above)
        - Int(survives_under(previous[at].row else -1, rows, is_survivor, above))
  }
}

// While a survivor is ahead, the row at a gap is one of the parent's children, and the next gap is
// at its end.
proof fn steps_over_child(gap: Int, rows: [Row], is_survivor: [Bool], above: Int) {
  require is_forest(rows) and is_survivor.size == rows.size
  require is_gap_under(rows, above, gap) and survivors_from(gap, rows, is_survivor, above) > 0

  claim gap < rows.size and gap < rows[gap].end and is_gap_under(rows, above, rows[gap].end)
  claim survivors_from(rows[gap].end, rows, is_survivor, above)
    == survivors_from(gap, rows, is_survivor, above) - Int(is_survivor[gap])
  claim is_survivor[gap] or rows[gap].end < rows.size

  prove any row in gap..rows.size { survives_under(row, rows, is_survivor, above) }
  prove rows[gap].above() == above
  prove every row in gap + 1..rows[gap].end { not survives_under(row, rows, is_survivor, above) }
}

// The drawing order that the slots call for.
spec fn precedes(planned: [Slot?], first: Source, second: Source) -> Bool {
  match (first, second) {
    (:row(a), :row(b)) => a < b
    (:row(a), :leaving(b)) => a < slot_at(planned, b).gap
    (:leaving(a), :row(b)) => slot_at(planned, a).gap <= b
    (:leaving(a), :leaving(b)) => {
      (one, other) = (slot_at(planned, a), slot_at(planned, b))
      if one.gap != other.gap { return one.gap < other.gap }
      if one.depth != other.depth { one.depth > other.depth } else { a < b }
    }
  }
}

spec fn slot_at(planned: [Slot?], position: Size) -> Slot {
  if position < planned.size and planned[position] is some(slot) {
    slot
  } else {
    Slot { gap: 0, depth: 0 }
  }
}

spec fn is_in_order(planned: [Slot?], sources: [Source]) -> Bool {
  every at in 0..sources.size {
    every before in 0..at { precedes(planned, sources[before], sources[at]) }
  }
}

// The sources so far are in order, and belong before the row at `next_row` and the other
// departures.
spec fn can_go_on(planned: [Slot?], sources: [Source], next_row: Int, rest: [Departure]) -> Bool {
  is_in_order(planned, sources)
    and (every departure in rest { next_row <= departure.slot.gap })
    and every source in sources {
      match source {
        :row(row) => row < next_row
        :leaving(position) => slot_at(planned, position).gap <= next_row
          and every departure in rest { precedes(planned, source, :leaving(departure.position)) }
      }
    }
}

spec fn is_planned(previous: [Previous], rows: [Row], planned: [Slot?]) -> Bool {
  is_forest(rows)
    and is_matched(previous, rows)
    and planned.size == previous.size
    and every at in 0..planned.size { has_slot(previous, rows, planned, at) }
}

// Whether the sources are just the rows and the leaving items, in the order of their slots.
spec fn is_woven(previous: [Previous], rows: [Row], planned: [Slot?], sources: [Source]) -> Bool {
  is_planned(previous, rows, planned)
    and is_in_order(planned, sources)
    and has_every_item(previous, rows, sources)
}

proof fn parent_is_first(
  previous: [Previous],
  rows: [Row],
  planned: [Slot?],
  sources: [Source],
  at: Int,
) {
  require is_woven(previous, rows, planned, sources) and 0 <= at < sources.size

  claim follows_parent(previous, rows, sources, at)

  if parent_of(previous, rows, sources[at]) is some(parent) {
    prove every between in sources {
      if precedes(planned, parent, between) and precedes(planned, between, sources[at]) {
        depth_of(previous, rows, between) >= depth_of(previous, rows, sources[at])
      }
    } by {
      splits_no_family(previous, rows, planned, parent, between, sources[at])
    }
  }
}

// Whatever comes between a parent and its child is at least as deep as that child.
proof fn splits_no_family(
  previous: [Previous],
  rows: [Row],
  planned: [Slot?],
  parent: Source,
  between: Source,
  child: Source,
) {
  require is_planned(previous, rows, planned)
  require is_drawn(previous, rows, between) and is_drawn(previous, rows, child)
  require parent_of(previous, rows, child) == parent
  require precedes(planned, parent, between) and precedes(planned, between, child)

  claim depth_of(previous, rows, between) >= depth_of(previous, rows, child)

  if between is :leaving(position) { fits_its_gap(previous, rows, planned, position) }
  if child is :row(row) { descendants_are_deeper(rows, rows[row].parent, row) }

  if child is :leaving(position) {
    if parent is :row(row) {
      descendants_are_deeper(rows, row, slot_at(planned, position).gap)
    }

    if parent is :leaving(top) and between is :leaving(inner) {
      stays_inside(previous, rows, planned, top, inner)
    }
  }
}

proof fn descendants_are_deeper(rows: [Row], parent: Size?, end: Int) {
  above = parent else -1

  require is_forest(rows) and above < end <= rows.size
  require every inside in above + 1..end { rows[inside].above() >= above }
  decreases end

  claim every inside in above + 1..end { rows[inside].depth >= depth_under(rows, parent) }

  if end > above + 1 { descendants_are_deeper(rows, parent, end - 1) }
}

// A leaving item is at least as deep as its slot, which is at least as deep as the row after it.
proof fn fits_its_gap(previous: [Previous], rows: [Row], planned: [Slot?], position: Size) {
  slot = slot_at(planned, position)

  require is_planned(previous, rows, planned) and is_drawn(previous, rows, :leaving(position))
  decreases position

  claim leaving_depth(previous, rows, position) >= slot.depth
  claim if slot.gap < rows.size { slot.depth >= rows[slot.gap].depth }

  if previous[position].parent is some(parent) and previous[parent].row is none {
    fits_its_gap(previous, rows, planned, parent)
  } else if slot.gap < rows.size {
    descendants_are_deeper(rows, rows[slot.gap].parent, slot.gap)
  }
}

// An item that was inside a leaving subtree, and shares its slot, is still inside it.
proof fn stays_inside(previous: [Previous], rows: [Row], planned: [Slot?], top: Size, inner: Size) {
  require is_planned(previous, rows, planned)
  require is_drawn(previous, rows, :leaving(top)) and is_drawn(previous, rows, :leaving(inner))
  require top < inner and slot_at(planned, top) == slot_at(planned, inner)
  require every inside in top + 1..=inner { previous[inside].above() >= top }
  decreases inner

  claim leaving_depth(previous, rows, inner) > leaving_depth(previous, rows, top)

  if previous[inner].parent is some(parent) and parent > top {
    if previous[parent].row is some(row) {
      is_not_under_later(previous, rows, planned, top, parent, row)
    } else {
      stays_inside(previous, rows, planned, top, parent)
    }
  }
}

// A leaving item's slot isn't among the children of an item that was drawn after it.
proof fn is_not_under_later(
  previous: [Previous],
  rows: [Row],
  planned: [Slot?],
  position: Size,
  later: Size,
  row: Size,
) {
  slot = slot_at(planned, position)

  require is_planned(previous, rows, planned) and is_drawn(previous, rows, :leaving(position))
  require position < later < previous.size and previous[later].row == row
  require is_gap_under(rows, row, slot.gap)
  decreases position

  claim slot.depth != depth_under(rows, row)

  if previous[position].parent is some(parent) and previous[parent].row is none {
    is_not_under_later(previous, rows, planned, parent, later, row)
  } else {
    descendants_are_deeper(rows, row, slot.gap)
    descendants_are_deeper(rows, parent_row_of(previous, previous[position]), slot.gap)
  }
}
