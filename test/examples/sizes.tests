// Which size each item has.

import presence { Extent, Frame, Node, Presence }
import ./helpers { settled, show, show_tree }

fn sizes<K, V>(frame: Frame<K, V>) -> List<Int> { frame.items.map(item => Int(item.size)) }

test "a size is 1 unless the latest data gives one" {
  var list = Presence<Int, Int>.new()
  expect sizes(list.update([5, 6], n => n, 0s)) == [1, 1]
  expect sizes(list.update([5, 6], n => n, 0s, n => n * 2)) == [10, 12]
  expect sizes(list.update_tree([Node { key: 5, value: 5 }], 1s)) == [1, 12]
}

test "a size is from 0 to 1,000,000" {
  var list = Presence<Int, Int>.new()
  expect sizes(list.update([0, 1_000_000], n => n, 0s, n => n)) == [0, 1_000_000]
  expect Extent.of(each(-1, 1_000_001)) is none
}

test "a parent's size doesn't include its children's" {
  var letters = settled("")
  expect sizes(show_tree(edit letters, "p:5 .x:30 .y", 0s)) == [5, 30, 10]
}

test "a leaving item keeps its last size, until it comes back with another" {
  var letters = settled("a b:30")
  expect sizes(show(edit letters, "a:20", 0s)) == [20, 30]
  expect sizes(show(edit letters, "a", 25ms)) == [10, 30]
  expect sizes(show(edit letters, "a b:7", 50ms)) == [10, 7]
}
