// Prints a packing list as a flip book. Its groups arrive, one is deleted, and an undo brings part
// of it back before it has gone. A real program would read its clock, and draw at each refresh.

import presence { Frame, Node, Presence, Timing }

type Line = Node<Int, Text>

const frame_time = 100ms
const bar_width = 10

const tools = Line { key: 4, value: "Tools", children: [Line { key: 5, value: "knife" }] }
const bread = Line { key: 2, value: "bread" }
const cheese = Line { key: 3, value: "cheese" }

fn food(take children: List<Line>) -> Line { Line { key: 1, value: "Food", children } }

// Returns the list, if the user changes it at this time.
fn change_at(now: Duration) -> (Str, List<Line>)? {
  match now.ms() {
    0 => ("open the list", [food([bread, cheese]), tools])
    500 => ("delete Food", [tools])
    600 => ("undo, but keep only the bread", [food([bread]), tools])
    800 => ("delete Tools", [food([bread])])
    else => none
  }
}

fn draw(frame: Frame<Int, Text>) {
  // This is the place to free whatever an item held, such as a texture.
  for exit in frame.exits { Console.print("  ({exit.value} has gone)") }

  for item in frame.items {
    label = "  ".repeat(item.depth) + item.value
    bar = "#".repeat((item.progress * F64(bar_width)).round().to_int_clamped(0, bar_width))
    Console.print("  {label.pad_end(10)}{bar.pad_end(bar_width, '.')}  {item.phase.name}")
  }
}

fn main() {
  var lines = Presence<Int, Text>.new(Timing { enter: 200ms, exit: 200ms, enter_stagger: 50ms })
  for number in 0..=12 {
    now = frame_time * number
    if change_at(now) is some((action, roots)) {
      Console.print("{now.ms()} ms: {action}")
      draw(lines.update_tree(roots, now))
    } else {
      Console.print("{now.ms()} ms")
      draw(lines.advance(now))
    }
  }
}
