# presence
Entering and leaving animations for a keyed list or tree. Once an item is deleted from your data,
you still have to draw it fading away. Hand this package each new list with the current time, and it
returns everything to draw, including the items that are on their way out.

```stet
import ui/presence { Frame, Presence, Timing }

data Task { id: Int, title: Text }

fn draw(frame: Frame<Int, Task>) {
  gone = frame.exits.map(exit => "({exit.value.title} has gone)")
  drawn = frame.items.map(item => "{item.value.title} {item.phase.name} {item.progress}")
  Console.print((gone + drawn).join(", "))
}

fn main() {
  wash = Task { id: 1, title: "wash" }
  dry = Task { id: 2, title: "dry" }
  var tasks = Presence<Int, Task>.new(Timing { enter: 200ms, exit: 200ms, enter_stagger: 40ms })

  draw(tasks.update([wash, dry], task => task.id, 0s))  // wash entering 0, dry waiting_to_enter 0
  draw(tasks.update([dry], task => task.id, 1s))        // wash leaving 1, dry shown 1
  draw(tasks.advance(1050ms))                           // wash leaving 0.75, dry shown 1
  draw(tasks.advance(1200ms))                           // (wash has gone), dry shown 1
}
```

Add it to your project with `stet add PATH/TO/THIS/FOLDER ui/presence`. demo/main.stet animates a
tree, with an undo halfway through an exit: `stet run demo/main.stet`.

## Calls
| Call | What it does |
|-|-|
| `Presence<K, V>.new(timing)` | Starts with nothing drawn. |
| `update(values, key_of, now)` | Makes a list the data. |
| `update_tree(roots, now)` | Makes a tree of `Node { key, value, children }` the data. |
| `advance(now)` | Moves on in time, with the same data. |

`now` is a Duration since any fixed moment, such as `Clock.monotonic() - start`. An update fails with
`DuplicateKey`, and changes nothing, if the data has a key twice. The last three calls return a Frame:

- **`items`** is everything to draw, in order, with each parent just before its descendants. An item
  has its `key`, its last known `value`, its `parent`'s key, its `depth`, its `phase` and its
  `progress`.
- **`exits`** has the exits that finished since the last frame, each with its `key`, `value`, `depth`
  and the time `at` which it finished. An update's frame can have exits too, so if you free things
  when they exit, read every frame's. Do that before you draw, since a key that came back just too
  late is in both lists.
- **`is_animating`** is false once you can stop drawing until the data changes.

| Phase | Progress | `phase.is_present` |
|-|-|-|
| `waiting_to_enter` | 0, until its turn | true |
| `entering` | rises to 1 | true |
| `shown` | 1 | true |
| `waiting_to_leave` | holds still, until its turn or until its children have gone | false |
| `leaving` | falls to 0 | false |

Progress is linear, and is the item's own, whatever its parent's is. Put it through one easing curve
for both directions, and a reversal stays smooth.

| Timing | Default | Meaning |
|-|-|-|
| `enter`, `exit` | 200ms | The time for the whole way. An item that turns around halfway takes half. |
| `enter_stagger`, `exit_stagger` | 0s | How far apart one update's arrivals, or departures, start. |
| `max_delay` | none | The longest that a stagger holds an item back. Set it for long lists. |

To show the first list with no animation, give its update a time in the past, such as `-1h`, and
then advance to the present.

Each call copies the keys and values into its frame, so wrap large values in `Frozen`. With 200,000
items, an update took 30 to 90 ms, and `advance` 7 to 22 ms.

## What's proved
For every call that returns, with the key types, value types and key functions that demo/ and test/ use:
- No frame has a key twice.
- The present items are just those of your list, in your order and with your values. A list is
  refused exactly when it has a key twice, and a refused update changes nothing. The same order holds
  for a tree's rows, but laying a tree out as rows is only tested.
- A removed item is drawn, with its last value, until the frame that reports its exit, and that frame
  reports it once. `advance` reports just the exits whose time is up. An item that comes back before
  then isn't reported.
- An item that comes back turns around from exactly its current progress, unless `enter` is 0s or
  `now` is the largest Duration.
- A parent doesn't start to leave until the children that are drawn under it have left, and its exit
  is never reported before theirs.

The proofs rely on two things that are checked on every update: that weaving places no item twice,
and that it places each parent before its children.

## What's only tested
Where leaving items go among the survivors, which parent a present item is drawn under, the staggers,
how long each motion takes, that an item doesn't jump when it's removed, and that the frame rate makes
no difference. Besides examples, the tests compare every frame of generated histories with a plain
model that moves a microsecond at a time. That calls finish without a panic is also only tested,
including on a list of 200,000 items and a tree of that depth.
