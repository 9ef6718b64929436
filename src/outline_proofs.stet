// Why the stack in `Outline.of_tree` lays out the whole tree.

part of outline

// The nodes on the stack, in the order that they'll be laid out. `places` is the whole tree.
spec fn still_to_come<K, V>(stack: [Siblings<K, V>], places: [Place<K, V>]) -> [Place<K, V>] {
  top = stack.last() else return []
  flattened(top.nodes, key_of_row(places, top.parent), stack.size - 1)
    + still_to_come(stack[..stack.size - 1], places)
}

spec fn key_of_row<K, V>(places: [Place<K, V>], row: Size?) -> K? {
  if row is some(at) and at < places.size { places[at].key } else { none }
}

// The first node on top of the stack is the next one, and its children come before its siblings.
proof fn takes_next<K, V>(
  below: [Siblings<K, V>],
  top: Siblings<K, V>,
  places: [Place<K, V>],
  row: Size,
) {
  require top.nodes.size > 0 and row <= places.size
  require identical(places[row..], still_to_come(below + [top], places))

  node = top.nodes[0]
  rest = Siblings { parent: top.parent, nodes: top.nodes[1..] }
  children = Siblings { parent: row, nodes: node.children }

  claim row < places.size and identical(places[row], Place {
    key: node.key,
    value: node.value,
    parent: key_of_row(places, top.parent),
    depth: below.size,
  })

  claim identical(places[row + 1..], still_to_come(below + [rest] + [children], places))
}
