// The examples hand over lists and trees of letters, and compare frames that are written as text.

import presence { Extent, Frame, Node, Presence, Timing }

pub type Letters = Presence<Text, Text>

// The timing that most examples start from.
pub const plain = Timing { enter: 100ms, exit: 100ms }

// A value's key is its first letter, so "a2" is a new value for "a1".
pub fn key_of(value: Text) -> Text { value.first_bytes(1) }

// A value's size is 10, unless it has one after a colon, as "b:30" does.
fn size_of(value: Text) -> Extent { value.cut(':').1?.to_int() else 10 }

pub fn show(edit letters: Letters, values: Str, now: Duration) -> Frame<Text, Text> {
  letters.update(values.words().map(value => "{value}"), key_of, now, size_of)
}

// Takes an outline such as "a .b ..c d", in which each dot is one level of depth.
pub fn show_tree(edit letters: Letters, outline: Str, now: Duration) -> Frame<Text, Text> {
  letters.update_tree(parse_nodes(outline.words().list(), 0), now)
}

fn parse_nodes(words: [Str], depth: Int) -> List<Node<Text, Text>> {
  var nodes = List<Node<Text, Text>>()
  for at, word in words {
    if word.count(".") < depth { break }
    if word.count(".") > depth { continue }
    value = "{word.trim_chars(".")}"
    nodes.push(Node {
      key: key_of(value),
      value,
      children: parse_nodes(words[at + 1..], depth + 1),
      size: size_of(value),
    })
  }

  nodes
}

// Returns a Presence whose values have all finished entering before the time 0.
pub fn settled(outline: Str, timing: Timing = plain) -> Letters {
  var letters = Letters.new(timing)
  _ = show_tree(edit letters, outline, -24h)
  letters
}

// Writes a frame as "a .b+25 c-50". A sign means entering or leaving, it's doubled while the item
// waits to do so, and the number is its progress as a percentage.
pub fn drawn(frame: Frame<Text, Text>) -> Text {
  words = frame.items.map(item => {
    name = ".".repeat(item.depth) + item.value
    percent = item.progress * 100.0
    match item.phase {
      :waiting_to_enter => "{name}++{percent}"
      :entering => "{name}+{percent}"
      :shown => name
      :waiting_to_leave => "{name}--{percent}"
      :leaving => "{name}-{percent}"
    }
  })

  words.join(" ")
}

// Writes a frame's positions and length as "a@0 b@2.5 / 12.5".
pub fn placed(frame: Frame<Text, Text>) -> Text {
  words = frame.items.map(item => "{item.key}@{item.position}")
  "{words.join(" ")} / {frame.length}"
}

pub fn exited(frame: Frame<Text, Text>) -> Text {
  frame.exits.map(exit => "{exit.value}@{exit.at.ms()}").join(" ")
}
