// Prints a packing list as a flip book. Its groups arrive, one is deleted, and an undo brings part
// of it back before it has gone. Then a map is added, and slides to the top. A real program would
// read its clock, and draw at each refresh.

import presence { Frame, Node, Presence, Timing }

type Line = Node<Int, Text>

const frame_time = 100ms
const bar_width = 10
const timing = Timing { enter: 200ms, exit: 200ms, enter_stagger: 50ms, slide: 400ms }

// A heading is twice as tall as the other lines.
const heading_size = 2

const tools = Line {
  key: 4,
  value: "Tools",
  children: [Line { key: 5, value: "knife" }],
  size: heading_size,
}

const bread = Line { key: 2, value: "bread" }
const cheese = Line { key: 3, value: "cheese" }
const map = Line { key: 6, value: "map" }

fn food(take children: List<Line>) -> Line {
  Line { key: 1, value: "Food", children, size: heading_size }
}

// Returns the list, if the user changes it at this time.
fn change_at(now: Duration) -> (Str, List<Line>)? {
  match now.ms() {
    0 => ("open the list", [food([bread, cheese]), tools])
    500 => ("delete Food", [tools])
    600 => ("undo, but keep only the bread", [food([bread]), tools])
    800 => ("delete Tools", [food([bread])])
    1300 => ("add a map", [food([bread]), map])
    1500 => ("move the map to the top", [map, food([bread])])
    else => none
  }
}

// Marks a position on a line that stands for the page, from top to bottom.
fn track(position: F64) -> Text {
  "|{" ".repeat((position * 4.0).round().to_int_clamped(0, 40))}o {position}"
}

fn draw(frame: Frame<Int, Text>) {
  // This is the place to free whatever an item held, such as a texture.
  for exit in frame.exits { Console.print("  ({exit.value} has gone)") }

  for item in frame.items {
    label = "  ".repeat(item.depth) + item.value
    bar = "#".repeat((item.progress * F64(bar_width)).round().to_int_clamped(0, bar_width))
    fade = "{bar.pad_end(bar_width, '.')}  {item.phase.name.pad_end(16)}"
    Console.print("  {label.pad_end(10)}{fade}  {track(item.position)}")
  }

  Console.print("  {"(the end)".pad_end(40)}{track(frame.length)}")
}

fn main() {
  var lines = Presence<Int, Text>.new(timing)
  for number in 0..=19 {
    now = frame_time * number
    if change_at(now) is some((action, roots)) {
      Console.print("{now.ms()} ms: {action}")
      draw(lines.update_tree(roots, now))
    } else {
      Console.print("{now.ms()} ms")
      draw(lines.advance(now))
    }
  }
}
