// Lays the caller's list or tree out as rows, with each parent just before its descendants.

pub data Node<K, V> { key: K, value: V, children: List<Node<K, V>> = [] }

// It holds positions and not the key, since a function can only fail with one instance of a generic
// type, and a program may well have keys of two types.
pub data DuplicateKey { first: Size, second: Size }

DuplicateKey is Shown {
  fn text(self) -> Text { "items {@first} and {@second} have the same key" }
}

// `end` is the position just past the row's last descendant.
pub data Row { parent: Size?, depth: Size, end: Size }

// `values` and `rows` are in the same order.
pub type Outline<K: Key + Copy + Owned, V> {
  pub readonly values: Map<K, read V>,
  pub readonly rows: List<Row>,
}
  claim @values.size == @rows.size

// The nodes that are still to be laid out under one parent.
data Siblings<K, V> { parent: Size?, nodes: [Node<K, V>] }

pub fn Outline.of_list(values: [V], key_of: fn(V) -> K) -> Outline<K, V> fails DuplicateKey {
  claim fails == any i in 0..values.size {
    any j in 0..i { key_of(values[i]) == key_of(values[j]) }
  }

  claim if succeeds { result.lists(values, key_of) }

  var outline = Outline<K, V> { values: Map(), rows: [] }
  for at, value in values {
    invariant outline.lists(values[..at], key_of)

    outline.add(key_of(value), value, none, 0)
  }

  outline
}

// It keeps a stack of its own, so that a tree may be of any depth.
pub fn Outline.of_tree(roots: [Node<K, V>]) -> Outline<K, V> fails DuplicateKey {
  var outline = Outline<K, V> { values: Map(), rows: [] }
  var stack: List<Siblings<K, V>> = [Siblings { parent: none, nodes: roots }]
  while stack.pop() is some(siblings) {
    if siblings.nodes.first() is some(node) {
      row = outline.rows.size
      outline.add(node.key, node.value, siblings.parent, stack.size)
      stack.push(Siblings { parent: siblings.parent, nodes: siblings.nodes[1..] })
      stack.push(Siblings { parent: row, nodes: node.children })
    } else if siblings.parent is some(parent) {
      outline.rows[parent].end = outline.rows.size
    }
  }

  outline
}

fn Outline.add(edit self, take key: K, take value: read V, parent: Size?, depth: Size)
    fails DuplicateKey {
  if @values.position(key) is some(first) { fail DuplicateKey { first, second: @rows.size } }
  @values.put(key, value)
  @rows.push(Row { parent, depth, end: @rows.size + 1 })
}

// Whether the outline has just these values, in this order.
pub spec fn Outline.lists(self, values: [V], key_of: fn(V) -> K) -> Bool {
  @values.size == values.size and every at, value in values {
    @values.key_at(at) == key_of(value) and identical(@values.value_at(at), value)
  }
}
