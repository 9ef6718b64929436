fn node(key: Text, take children: List<Node<Text, Int>> = []) -> Node<Text, Int> {
  Node { key, value: 0, children }
}

test "a tree's rows say where each parent is, and where its descendants end" {
  roots = [node("a", [node("b", [node("c")]), node("d")]), node("e")]
  outline = Outline.of_tree(roots)
  expect outline.values.keys() == ["a", "b", "c", "d", "e"]
  expect outline.rows == [
    Row { parent: none, depth: 0, end: 4 },
    Row { parent: 0, depth: 1, end: 3 },
    Row { parent: 1, depth: 2, end: 3 },
    Row { parent: 0, depth: 1, end: 4 },
    Row { parent: none, depth: 0, end: 5 },
  ]
}

test "a key can't be used twice, even under different parents" {
  roots = [node("a", [node("x")]), node("b", [node("x")])]
  expect Outline.of_tree(roots) fails DuplicateKey { first: 1, second: 3 }
  expect "{DuplicateKey { first: 1, second: 3 }}" == "items 1 and 3 have the same key"
}
