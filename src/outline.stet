// Lays the caller's list or tree out as rows, with each parent just before its descendants.

pub data Node<K, V> { key: K, value: V, children: List<Node<K, V>> = [] }

pub data DuplicateKey<K> { key: K }

// `end` is the position just past the row's last descendant.
pub data Row { parent: Size?, depth: Size, end: Size }

// `values` and `rows` are in the same order.
pub type Outline<K: Key + Copy + Owned, V> {
  pub readonly values: Map<K, read V>,
  pub readonly rows: List<Row>,
}

// The nodes that are still to be laid out under one parent.
data Siblings<K, V> { parent: Size?, nodes: [Node<K, V>] }

pub fn Outline.of_list(values: [V], key_of: fn(V) -> K) -> Outline<K, V> fails DuplicateKey<K> {
  var outline = Outline<K, V> { values: Map(), rows: [] }
  for value in values { outline.add(key_of(value), value, none, 0) }
  outline
}

// It keeps a stack of its own, so that a tree may be of any depth.
pub fn Outline.of_tree(roots: [Node<K, V>]) -> Outline<K, V> fails DuplicateKey<K> {
  var outline = Outline<K, V> { values: Map(), rows: [] }
  var stack: List<Siblings<K, V>> = [Siblings { parent: none, nodes: roots }]
  while stack.pop() is some(siblings) {
    if siblings.nodes.first() is some(node) {
      row = outline.rows.size
      outline.add(node.key, node.value, siblings.parent, stack.size)
      stack.push(Siblings { parent: siblings.parent, nodes: siblings.nodes[1..] })
      stack.push(Siblings { parent: row, nodes: node.children })
    } else if siblings.parent is some(parent) {
      outline.rows[parent].end = outline.rows.size
    }
  }

  outline
}

fn Outline.add(edit self, take key: K, take value: read V, parent: Size?, depth: Size)
    fails DuplicateKey<K> {
  if @values.has(key) { fail DuplicateKey { key } }
  @values.put(key, value)
  @rows.push(Row { parent, depth, end: @rows.size + 1 })
}
