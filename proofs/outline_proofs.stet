// Why the stack in `Outline.of_tree` lays out the whole tree.

part of outline

// The nodes on the stack, in the order that they'll be laid out. `places` is the whole tree.
spec fn still_to_come<K, V>(stack: [Siblings<K, V>], places: [Place<K, V>]) -> [Place<K, V>] {
  top = stack.last() else return []
  flattened(top.nodes, key_of_row(places, top.parent), stack.size - 1)
    + still_to_come(stack[..stack.size - 1], places)
}

spec fn key_of_row<K, V>(places: [Place<K, V>], row: Size?) -> K? {
  if row is some(at) and at < places.size { places[at].key } else { none }
}

// The first node on top of the stack is the next one, and its children come before its siblings.
proof fn takes_next<K, V>(
  below: [Siblings<K, V>],
  top: Siblings<K, V>,
  places: [Place<K, V>],
  row: Size,
) {
  require top.nodes.size > 0 and row <= places.size
  require identical(places[row..], still_to_come(below + [top], places))

  node = top.nodes[0]
  rest = Siblings { parent: top.parent, nodes: top.nodes[1..] }
  children = Siblings { parent: row, nodes: node.children }

  claim row < places.size and identical(places[row], Place {
    key: node.key,
    value: node.value,
    size: node.size,
    parent: key_of_row(places, top.parent),
    depth: below.size,
  })

  claim identical(places[row + 1..], still_to_come(below + [rest] + [children], places))
}

// The stack's parents are a line of descent, and every row since each of them is its descendant.
spec fn is_path<K, V>(stack: [Siblings<K, V>], rows: [Row]) -> Bool {
  every depth, level in stack {
    level.above() < rows.size
      and depth == depth_under(rows, level.parent)
      and (every outer in 0..depth { stack[outer].above() < level.above() })
      and every inside in level.above() + 1..rows.size { rows[inside].above() >= level.above() }
  }
}

// A row is on the stack until its end is set, and after that it gets no more descendants.
spec fn is_open_or_ended<K, V>(stack: [Siblings<K, V>], rows: [Row], at: Int) -> Bool {
  row = rows.get(at) else return false
  if row.depth + 1 < stack.size and stack[row.depth + 1].above() == at { return true }
  has_right_end(rows, at)
    and every level in stack { level.above() < at or level.above() >= row.end }
}

spec fn Siblings.above(self) -> Int { @parent else -1 }
