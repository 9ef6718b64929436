// Lays the caller's list or tree out as rows, with each parent just before its descendants.

part proofs/outline_proofs

import ./axis { Extent, default_size }
import ./bounds { in_range }

pub data Node<K, V> {
  key: K,
  value: V,
  children: List<Node<K, V>> = [],
  size: Extent = default_size,
}

// It holds positions and not the key, since a function can only fail with one instance of a generic
// type, and a program may well have keys of two types.
pub data DuplicateKey { first: Size, second: Size }

DuplicateKey is Shown {
  fn text(self) -> Text { "items {@first} and {@second} have the same key" }
}

// `end` is the position just past the row's last descendant.
pub data Row { parent: Size?, depth: Size, end: Size }

// One of the caller's values, and the size that they gave it.
pub data Given<V> { value: read V, size: Extent }

// `values` and `rows` are in the same order.
pub type Outline<K: Key + Copy + Owned, V> {
  pub readonly values: Map<K, Given<V>>,
  pub readonly rows: List<Row>,
}
  claim @values.size == @rows.size

// The nodes that are still to be laid out under one parent.
data Siblings<K, V> { parent: Size?, nodes: [Node<K, V>] }

pub fn Outline.of_list(values: [V], key_of: fn(V) -> K, size_of: fn(V) -> Extent) -> Outline<K, V>
    fails DuplicateKey {
  claim fails == any i in 0..values.size {
    any j in 0..i { key_of(values[i]) == key_of(values[j]) }
  }

  claim if succeeds {
    result.lists(values, key_of, size_of) and is_forest(result.rows)
  }

  var outline = Outline<K, V> { values: Map(), rows: [] }
  for at, value in values {
    invariant outline.lists(values[..at], key_of, size_of)

    outline.add(key_of(value), value, size_of(value), none, 0)
  }

  outline
}

// It keeps a stack of its own, so that a tree may be of any depth.
pub fn Outline.of_tree(roots: [Node<K, V>]) -> Outline<K, V> fails DuplicateKey {
  spec places = flattened(roots, none, 0)

  claim fails == has_key_twice(places)
  claim if succeeds { result.lays_out(places) and is_forest(result.rows) }
  claim terminates

  var outline = Outline<K, V> { values: Map(), rows: [] }
  var stack: List<Siblings<K, V>> = [Siblings { parent: none, nodes: roots }]
  while stack.pop() is some(siblings) {
    invariant outline.rows.size <= places.size and outline.lays_out(places[..outline.rows.size])
    invariant is_path(stack, outline.rows)
    invariant every at in 0..outline.rows.size { is_under_parent(outline.rows, at) }
    invariant every at in 0..outline.rows.size { is_open_or_ended(stack, outline.rows, at) }
    invariant identical(places[outline.rows.size..], still_to_come(stack, places))
    decreases (Int.max_value() - outline.rows.size, stack.size)

    if siblings.nodes.first() is some(node) {
      row = outline.rows.size
      proof takes_next(stack, siblings, places, row)
      outline.add(node.key, node.value, node.size, siblings.parent, stack.size)
      stack.push(Siblings { parent: siblings.parent, nodes: siblings.nodes[1..] })
      stack.push(Siblings { parent: row, nodes: node.children })
    } else if siblings.parent is some(parent) {
      outline.rows[in_range(parent, outline.rows.size)].end = outline.rows.size
    }
  }

  outline
}

fn Outline.add(edit self, take key: K, take value: read V, size: Extent, parent: Size?, depth: Size)
    fails DuplicateKey {
  claim if succeeds { @rows.size == old @rows.size + 1 }

  if @values.position(key) is some(first) { fail DuplicateKey { first, second: @rows.size } }
  @values.put(key, Given { value, size })
  @rows.push(Row { parent, depth, end: @rows.size + 1 })
}

internal fn Outline.key_at(self, row: Size) -> read K {
  proved require row < @rows.size

  @values.key_at(in_range(row, @values.size))
}

internal fn Outline.value_at(self, row: Size) -> read V {
  proved require row < @rows.size

  @values.value_at(in_range(row, @values.size)).value
}

internal fn Outline.size_at(self, row: Size) -> Extent {
  proved require row < @rows.size

  @values.value_at(in_range(row, @values.size)).size
}

internal fn Outline.parent_at(self, row: Size) -> K? {
  proved require row < @rows.size and @rows[row].above() < row

  @key_at(try @rows[in_range(row, @rows.size)].parent)
}

// Where the caller put a node: under the node whose key is `parent`, or at the top.
pub spec data Place<K, V> { key: K, value: V, size: Extent, parent: K?, depth: Int }

// All of a tree's nodes, with each one just before its descendants.
pub spec fn flattened<K, V>(nodes: [Node<K, V>], parent: K?, depth: Int) -> [Place<K, V>] {
  if nodes.is_empty() { return [] }
  [Place { key: nodes[0].key, value: nodes[0].value, size: nodes[0].size, parent, depth }]
    + flattened(nodes[0].children, nodes[0].key, depth + 1)
    + flattened(nodes[1..], parent, depth)
}

pub spec fn has_key_twice<K: Key, V>(places: [Place<K, V>]) -> Bool {
  any i in 0..places.size {
    any j in 0..i { places[i].key == places[j].key }
  }
}

// Whether the outline has just these nodes, in this order and under these parents.
pub spec fn Outline.lays_out(self, places: [Place<K, V>]) -> Bool {
  @rows.size == places.size and @values.size == places.size and every at, place in places {
    @values.key_at(at) == place.key
      and identical(@values.value_at(at).value, place.value)
      and @values.value_at(at).size == place.size
      and @rows[at].depth == place.depth
      and match @rows[at].parent {
        some(above) => above < at and place.parent == places[above].key
        none => place.parent is none
      }
  }
}

// Whether the outline has just these values, in this order and all at the top.
pub spec fn Outline.lists(self, values: [V], key_of: fn(V) -> K, size_of: fn(V) -> Extent) -> Bool {
  @values.size == values.size and every at, value in values {
    @values.key_at(at) == key_of(value)
      and identical(@values.value_at(at).value, value)
      and @values.value_at(at).size == size_of(value)
      and @rows[at] == Row { parent: none, depth: 0, end: at + 1 }
  }
}

// Whether the rows' parents, depths and ends describe a tree.
pub spec fn is_forest(rows: [Row]) -> Bool {
  every at in 0..rows.size { is_under_parent(rows, at) and has_right_end(rows, at) }
}

// The row is one level deeper than its parent, and only that parent's descendants are between them.
pub spec fn is_under_parent(rows: [Row], at: Int) -> Bool {
  rows.get(at) is some(row)
    and row.above() < at
    and row.depth == depth_under(rows, row.parent)
    and row.depth <= at
    and every between in row.above() + 1..at { rows[between].above() >= row.above() }
}

spec fn has_right_end(rows: [Row], at: Int) -> Bool {
  rows.get(at) is some(row)
    and at < row.end <= rows.size
    and (row.end == rows.size or rows[row.end].above() < at)
    and every inside in at + 1..row.end { rows[inside].above() >= at }
}

// The parent's position, or -1 for a row at the top.
pub spec fn Row.above(self) -> Int { @parent else -1 }

pub spec fn depth_under(rows: [Row], parent: Size?) -> Int {
  if parent is some(above) and above < rows.size { rows[above].depth + 1 } else { 0 }
}
