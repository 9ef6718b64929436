// Decides where the items that are leaving are drawn, among the rows of the new data.
//
// A leaving item keeps its slot: as many survivors come before it as did before, and an arrival
// goes after it. It doesn't follow a neighbor, since a neighbor that moved would drag it across the
// list.

// A position in the new rows, or for an item that's leaving, in the previous drawing order.
pub type Source = row(Size) | leaving(Size)

// A leaving item goes just before the row at `gap`, which may be one past the last row.
data Departure { position: Size, gap: Size }

// Returns the new drawing order. `destinations` has the row of each item that was drawn before, or
// none if it's leaving.
pub fn order(destinations: [Size?], row_count: Size) -> List<Source> {
  interleave(departures(destinations, row_count), row_count)
}

fn departures(destinations: [Size?], row_count: Size) -> List<Departure> {
  var is_survivor = List.filled(row_count, false)
  for destination in destinations {
    if destination is some(row) { is_survivor[row] = true }
  }

  var found = List<Departure>(), gap = 0
  for position, destination in destinations {
    if destination is none {
      found.push(Departure { position, gap })
    } else {
      while not is_survivor[gap] { gap += 1 }
      gap += 1
    }
  }

  found
}

// The departures are in order of their gaps.
fn interleave(departures: [Departure], row_count: Size) -> List<Source> {
  var sources = List<Source>(), row = 0
  for departure in departures {
    while row < departure.gap {
      sources.push(:row(row))
      row += 1
    }

    sources.push(:leaving(departure.position))
  }

  for rest in row..row_count { sources.push(:row(rest)) }
  sources
}
