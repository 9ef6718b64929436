# presence
This package animates the items of a keyed list or tree as they enter, leave and move. Once an item
is deleted from your data, you still have to draw it fading away. Hand over each new list with the
current time, and you get back everything to draw, including the items that are on their way out.

## Getting started
Add the package to your project. That takes a minute or so, to check its proof that nothing panics.

```sh
stet add PATH/TO/THIS/FOLDER ui/presence
```

Call `update` when your data changes, and `advance` for the frames in between. This program adds two
tasks and then removes one. Its comments show what it prints.

```stet
import ui/presence { Frame, Presence, Timing }

data Task { id: Int, title: Text }

fn draw(frame: Frame<Int, Task>) {
  gone = frame.exits.map(exit => "({exit.value.title} has gone)")
  drawn = frame.items.map(item => "{item.value.title} {item.phase.name} {item.progress}")
  Console.print((gone + drawn).join(", "))
}

fn main() {
  wash = Task { id: 1, title: "wash" }
  dry = Task { id: 2, title: "dry" }
  var tasks = Presence<Int, Task>.new(Timing { enter: 200ms, exit: 200ms, enter_stagger: 40ms })

  draw(tasks.update([wash, dry], task => task.id, 0s))  // wash entering 0, dry waiting_to_enter 0
  draw(tasks.update([dry], task => task.id, 1s))        // wash leaving 1, dry shown 1
  draw(tasks.advance(1050ms))                           // wash leaving 0.75, dry shown 1
  draw(tasks.advance(1200ms))                           // (wash has gone), dry shown 1
}
```

For a tree, with an undo halfway through an exit, run `stet run demo/main.stet` in this folder.

## Calls and frames
| Call | What it does |
|-|-|
| `Presence<K, V>.new(timing)` | Starts with nothing drawn. |
| `update(values, key_of, now, size_of)` | Makes a list the data. `size_of` may be left out. |
| `update_tree(roots, now)` | Makes a tree of `Node { key, value, children, size }` the data. The last two may be left out. |
| `advance(now)` | Moves on in time, with the same data. |
| `set_timing(timing, now)` | Changes the timing, with the same data. |

`now` is a Duration since any fixed moment, such as `Clock.monotonic() - start`. If the data has a
key twice, an update fails with `DuplicateKey` and changes nothing. The last four calls return a
Frame:

- `items` is everything to draw, in order, with each parent just before its descendants. An item has
  a `key`, its last known `value`, its `parent`'s key, a `depth`, a `phase`, a `progress`, a `size`
  and a `position`.
- `exits` has the exits that finished since the last frame. Each has a `key`, a `value`, a `depth`
  and the time `at` which it finished.
- `is_animating` is false once you can stop drawing until the data changes.
- `length` is where the list ends, for a scroll bar or a footer.

| Phase | Progress | `phase.is_present` |
|-|-|-|
| `waiting_to_enter` | 0, until its turn | true |
| `entering` | rises to 1 | true |
| `shown` | 1 | true |
| `waiting_to_leave` | holds still, until its turn or until its children have gone | false |
| `leaving` | falls to 0 | false |

Progress is linear, and is the item's own, whatever its parent's is. Put it through one easing curve
for both directions, and an item that comes back turns around smoothly.

| Timing | Default | Meaning |
|-|-|-|
| `enter`, `exit` | 200ms | The time for the whole way. An item that turns around halfway takes half. |
| `enter_stagger`, `exit_stagger` | 0s | How far apart one update's arrivals, or departures, start. |
| `max_delay` | none | The longest that a stagger holds an item back. Set it for long lists. |
| `slide` | 0s | The time that an item takes to get to a new place. With 0s, no slide starts. |

When items drop out of a stagger, it closes up: those that are still waiting take the earliest
turns.

## Positions and slides
Give each item a size, such as its height, and the frame says where to draw it. An item takes up its
size times its progress, and its *place* is just after the items before it, so gaps open and close
as items enter and leave. With a `slide` time, an item also slides to its new place when you sort
the list.

```stet
import ui/presence { Extent, Frame, Presence, Timing }

data Row { name: Text, height: Extent }

fn show(edit rows: Presence<Text, Row>, data: [Row], now: Duration) -> Frame<Text, Row> {
  rows.update(data, row => row.name, now, row => row.height)
}

fn draw(frame: Frame<Text, Row>) {
  drawn = frame.items.map(item => "{item.key} at {item.position}")
  Console.print("{drawn.join(", ")}, of {frame.length}")
}

fn main() {
  ann = Row { name: "ann", height: 20 }
  bob = Row { name: "bob", height: 40 }
  var rows = Presence<Text, Row>.new(Timing { enter: 0s })
  _ = show(edit rows, [ann, bob], 0s)
  _ = rows.set_timing(Timing { slide: 200ms }, 0s)

  draw(show(edit rows, [bob, ann], 0s))  // bob at 20, ann at 0, of 60
  draw(rows.advance(100ms))              // bob at 10, ann at 20, of 60
  draw(rows.advance(200ms))              // bob at 0, ann at 40, of 60
}
```

A size is 1 if you give none, and a parent's doesn't include its children's.

## Changing the timing
You can call `set_timing` at any time, even before the first list, and it can't be refused. Every
item carries on from where it is at the new speed. A motion with neither a time nor a stagger is
*instant*, and nothing waits for it. Here someone turns on "reduce motion" while a row is leaving,
and you still hear of its exit.

```stet
import ui/presence { Frame, Presence, Timing }

const lively = Timing { enter: 200ms, exit: 200ms, slide: 200ms }
const instant = Timing { enter: 0s, exit: 0s }

fn timing_for(reduce_motion: Bool) -> Timing {
  if reduce_motion { instant } else { lively }
}

fn draw(frame: Frame<Text, Text>) {
  gone = frame.exits.map(exit => "({exit.key} has gone)")
  drawn = frame.items.map(item => "{item.key} {item.phase.name} {item.progress}")
  Console.print((gone + drawn).join(", "))
}

fn main() {
  // Show the first list with no animation.
  var rows = Presence<Text, Text>.new(instant)
  draw(rows.update(["ann", "bob"], name => name, 0s))  // ann shown 1, bob shown 1
  draw(rows.set_timing(timing_for(false), 0s))         // ann shown 1, bob shown 1

  draw(rows.update(["bob"], name => name, 1s))         // ann leaving 1, bob shown 1
  draw(rows.advance(1050ms))                           // ann leaving 0.75, bob shown 1
  draw(rows.set_timing(timing_for(true), 1100ms))      // (ann has gone), bob shown 1
}
```

To show a first list with no animation, hand it over under a timing with no enter time, stagger or
slide time, as `main` does, and then set the timing that you want.

New staggers and a new `max_delay` are for later updates, so a waiting item keeps its turn unless
its motion becomes instant. A slide that's under way keeps its own time. Giving the timing that's
already in use is just an `advance`, so you may do so at every frame.

## Limits and warnings
- **Read every frame's exits** if you free things when they exit, since an update or a change of
  timing can report some too. Do that before you draw, because a key that came back just too late is
  in both lists.
- **Use a monotonic clock.** A call with an earlier time than the latest so far takes effect at that
  latest time. If your clock is set back an hour, nothing moves for an hour.
- **A size is an `Extent`,** a whole number from 0 to 1,000,000. Making an Extent of any other Int
  panics in your own code, before the update changes anything. Check a number from outside with
  `Extent.of(n)`.
- **A new `enter` or `exit` time applies to every item at once.** So for a brisk "clear all",
  shorten `exit`, hand over an empty list, and only put `exit` back once the items have gone.
- **A new child waits for its parent to start,** even if you've shortened `max_delay` since.
- **With a slide time, there's still one way for an item to jump.** If `enter` or `exit` is 0s but
  has a stagger, an item's room appears or vanishes at once on its turn, and those after it may
  jump.
- **Each call copies the keys and values into its frame,** so wrap large values in `Frozen`. With
  200,000 items, an update took 20 to 120 ms, and `advance` 5 to 22 ms. A `set_timing` that changes
  a speed or ends the waits took 10 to 55 ms.

NOTES.md has the finer rules, such as the exact order of turns and of exits.

### Programs that can't be released
If your program has no claim of its own, its release proves none of this package's claims, so none
can fail for your types. If it has a claim, about anything, Stet proves some of this package's again
for your types, which takes about half a minute. The release is then refused if your key is:
- a variant with just one case, such as `Id = task(Int)` or `Id = only`, or a record or a tuple that
  holds one
- `()`, in a tree

**The way round is to use a Text or an Int as the key.** With `Presence<Text, V>`, the key of an
`Id` can be `"{id}"`, and your values may still be Ids or hold them. Give a lone item a key such as
0. Every other type that was tried passed, but each type's proof is a search of its own, so try the
same if yours is refused.

A release is also refused if you call an update under `must not panic`, since Stet doesn't take this
package's proofs of its guards there. Write `must only panic explicitly` instead.

## What's proved
The proofs are for Int keys and values, and for the key and size functions in test/large.stet. Some
also cover a tree with Text keys or Text values. Your own types and functions run through the same
code, but these proofs don't cover them.

**Your data is drawn.** The present items are just yours, in your order and under your parents, with
your values and sizes. No frame has a key twice, and each parent comes just before its descendants.
Data is refused exactly when it has a key twice, and a refusal changes nothing.

**No progress jumps,** at an update or at a change of timing, unless the motion takes no time. A new
item starts from 0, and one that comes back turns around at once. Once it starts, an item moves at
the steady rate that `enter` or `exit` gives.

**Each exit is reported once.** A removed item is drawn with its last value and size until its exit
has run, and is then reported, unless it came back in time. A parent starts to leave just when its
last child has gone or moved away, and is never reported before its children.

**No update makes an item wait longer.** A stagger closes up in order, and no update delays the
start of an item that you keep, or the end of an exit that you don't call off. Nothing waits for an
instant motion, and a change of timing keeps every other turn.

**Waits have limits,** which come from the timing that's in use when an item arrives or is removed.
A removed item with no children waits for at most `max_delay`, and for at most one `exit_stagger`
for each other item that's removed with it. An arrival waits for at most `max_delay` too, except
that a new child's first turn is never before its parent's.

**Each item is at its place,** or is sliding between there and where it set out from. With a slide
time above 0s, no update or change of timing makes the length jump, or a visible item that's still
drawn. `is_animating` is true just while something has yet to finish, and once it's false, the items
lie exactly end to end from 0.

**How often you draw makes no difference,** as long as your times don't go back. Extra calls of
`advance`, or of `set_timing` with the timing that's in use, change no later item or position, and
you hear of the same exits in the same order.

**Every call ends, and none panics,** as long as memory lasts. That doesn't cover your key or size
function, or a key of a recursive type that's too deep to hash.

## What's only tested
The proofs don't say where a leaving item is drawn among its siblings, which exact turn an item is
first given, or that an arrival starts at all if there's no `max_delay`. They cover a phase's
`is_present`, but not whether it says waiting, moving or shown, unless entrances are instant. In the
frame of an update or a change of timing, they leave out the order of unrelated exits, and the
`depth` of one that the call causes at once.

Only tests show that the same data again changes no timing or position, that a slide time changes no
order, phase, progress or exit, and that positions move smoothly between updates. The same goes for
the default size of 1, the two positions in a `DuplicateKey`, and turning a position into an F64,
since the proofs count whole millionths of a unit.

Besides examples, the tests compare every frame of random histories with a plain model, and run
lists and trees of 200,000 items.

## Working on the package
| Where | What's there |
|-|-|
| presence.stet | The calls and types that users see, with their claims. Start here. |
| stage.stet, stage/ | The items that are being drawn, and the steps that change them. |
| The other .stet files at the top | One smaller job each, such as a motion, a stagger or the layout. |
| rules/, proofs/ | The terms that the claims use, and the lemmas that prove them. |
| test/examples/ | Worked cases, by topic. |
| test/generated/ | Random histories, which are checked against the model or against a rule. |
| test/large.stet, test/release.sh | Scripts for the largest inputs, and for releasing a user's program. |

A change has to pass `stet prove --thorough` and `stet test --thorough --scripts`. After changing a
proof, also run slow/release_a_user.sh, which releases programs of many types.
