# presence
Entering and leaving animations for a keyed list or tree. Once an item is deleted from your data,
you still have to draw it fading away. Hand this package each new list with the current time, and it
returns everything to draw, including the items that are on their way out, and where to draw it.

```stet
import ui/presence { Frame, Presence, Timing }

data Task { id: Int, title: Text }

fn draw(frame: Frame<Int, Task>) {
  gone = frame.exits.map(exit => "({exit.value.title} has gone)")
  drawn = frame.items.map(item => "{item.value.title} {item.phase.name} {item.progress}")
  Console.print((gone + drawn).join(", "))
}

fn main() {
  wash = Task { id: 1, title: "wash" }
  dry = Task { id: 2, title: "dry" }
  var tasks = Presence<Int, Task>.new(Timing { enter: 200ms, exit: 200ms, enter_stagger: 40ms })

  draw(tasks.update([wash, dry], task => task.id, 0s))  // wash entering 0, dry waiting_to_enter 0
  draw(tasks.update([dry], task => task.id, 1s))        // wash leaving 1, dry shown 1
  draw(tasks.advance(1050ms))                           // wash leaving 0.75, dry shown 1
  draw(tasks.advance(1200ms))                           // (wash has gone), dry shown 1
}
```

Add it to your project with `stet add PATH/TO/THIS/FOLDER ui/presence`. demo/main.stet animates a
tree, with an undo halfway through an exit, and a slide: `stet run demo/main.stet`.

## Calls
| Call | What it does |
|-|-|
| `Presence<K, V>.new(timing)` | Starts with nothing drawn. |
| `update(values, key_of, now, size_of)` | Makes a list the data. `size_of` may be left out. |
| `update_tree(roots, now)` | Makes a tree of `Node { key, value, children, size }` the data. The last two may be left out. |
| `advance(now)` | Moves on in time, with the same data. |
| `set_timing(timing, now)` | Changes the timing, with the same data. |

`now` is a Duration since any fixed moment, such as `Clock.monotonic() - start`. An update fails with
`DuplicateKey`, and changes nothing, if the data has a key twice. The last four calls return a Frame:

- **`items`** is everything to draw, in order, with each parent just before its descendants. An item
  has its `key`, its last known `value`, its `parent`'s key, its `depth`, its `phase`, its
  `progress`, its `size` and its `position`.
- **`exits`** has the exits that finished since the last frame, each with its `key`, `value`, `depth`
  and the time `at` which it finished. An update's frame can have exits too, so if you free things
  when they exit, read every frame's. Do that before you draw, since a key that came back just too
  late is in both lists.
- **`is_animating`** is false once you can stop drawing until the data changes.
- **`length`** is where the list ends, for a scroll bar or a footer.

| Phase | Progress | `phase.is_present` |
|-|-|-|
| `waiting_to_enter` | 0, until its turn | true |
| `entering` | rises to 1 | true |
| `shown` | 1 | true |
| `waiting_to_leave` | holds still, until its turn or until its children have gone | false |
| `leaving` | falls to 0 | false |

Progress is linear, and is the item's own, whatever its parent's is. Put it through one easing curve
for both directions, and a reversal stays smooth.

| Timing | Default | Meaning |
|-|-|-|
| `enter`, `exit` | 200ms | The time for the whole way. An item that turns around halfway takes half. |
| `enter_stagger`, `exit_stagger` | 0s | How far apart one update's arrivals, or departures, start. |
| `max_delay` | none | The longest that a stagger holds an item back. Set it for long lists. |
| `slide` | 0s | The time that an item takes to get to a new place. With 0s, no slide starts. |

A stagger closes up when items drop out of it. The items that are still waiting to enter form one
line, whichever update brought them, and those that are waiting for a turn to leave form another. A
line is in order of turn, and equal turns go in the drawing order from before the update. When an
update removes items from the first line, or brings some back from the second, the rest keep their
order and take that line's earliest turns. An item whose turn is now has started, and is in no line,
and nor is a parent that's waiting for its children. An update's own arrivals and departures start a
stagger of their own.

Time never goes back: a call with an earlier time than the latest so far takes effect at that latest
time. So use a monotonic clock. If yours is set back an hour, nothing moves for an hour.

Each call copies the keys and values into its frame, so wrap large values in `Frozen`. With 200,000
items, an update took 20 to 120 ms, and `advance` 5 to 22 ms, even with all of them sliding. A
`set_timing` that changes a speed or ends the waits took 10 to 55 ms, and any other costs what
`advance` does.

## Changing the timing
`set_timing` takes a whole new Timing, at any time, even before the first list. Here someone turns on
"reduce motion" while a row is leaving, and you still hear of its exit.

```stet
import ui/presence { Frame, Presence, Timing }

const lively = Timing { enter: 200ms, exit: 200ms, slide: 200ms }
const still = Timing { enter: 0s, exit: 0s }

fn timing_for(reduce_motion: Bool) -> Timing {
  if reduce_motion { still } else { lively }
}

fn draw(frame: Frame<Text, Text>) {
  gone = frame.exits.map(exit => "({exit.key} has gone)")
  drawn = frame.items.map(item => "{item.key} {item.phase.name} {item.progress}")
  Console.print((gone + drawn).join(", "))
}

fn main() {
  // Show the first list with no animation.
  var rows = Presence<Text, Text>.new(still)
  draw(rows.update(["ann", "bob"], name => name, 0s))  // ann shown 1, bob shown 1
  draw(rows.set_timing(timing_for(false), 0s))         // ann shown 1, bob shown 1

  draw(rows.update(["bob"], name => name, 1s))         // ann leaving 1, bob shown 1
  draw(rows.advance(1050ms))                           // ann leaving 0.75, bob shown 1
  draw(rows.set_timing(timing_for(true), 1100ms))      // (ann has gone), bob shown 1
}
```

To show a first list with no animation, do as `main` does: hand it over under a timing with no enter
time, stagger or slide time, and then set the timing that you want.

- **`enter` and `exit` apply at once,** to every item, whichever update brought or removed it. It
  carries on from its progress at the new speed, and with 0s it's there at once. So for a brisk
  "clear all", shorten `exit`, hand over an empty list, and only put `exit` back once they've gone.
- **The staggers and `max_delay` are for later updates.** An item that's already waiting for its turn
  keeps that turn, with the one exception below. A new child still doesn't start before its parent,
  though that may now be later than `max_delay`.
- **With no time and no stagger, nothing waits.** If `enter` and `enter_stagger` are both 0s, every
  item that's waiting to enter is shown at once. If `exit` and `exit_stagger` are both 0s, every
  removed item exits at once, and is reported in the usual order. Each of these stands alone.
- **`slide` is for the slides that start from then on.** One that's under way keeps its own time,
  unless an update gives its item a new place.
- **In all else it's an update that brings the same data,** so read its frame's exits. It can't be
  refused. Giving the timing that's in use is just an `advance`, so you may do so at every frame.

## Positions and slides
Give each item a size, such as its height, and the frame says where to draw it along that axis. Set a
`slide` time, and an item slides to its new place when you sort the list.

```stet
import ui/presence { Extent, Frame, Presence, Timing }

data Row { name: Text, height: Extent }

fn show(edit rows: Presence<Text, Row>, data: [Row], now: Duration) -> Frame<Text, Row> {
  rows.update(data, row => row.name, now, row => row.height)
}

fn draw(frame: Frame<Text, Row>) {
  drawn = frame.items.map(item => "{item.key} at {item.position}")
  Console.print("{drawn.join(", ")}, of {frame.length}")
}

fn main() {
  ann = Row { name: "ann", height: 20 }
  bob = Row { name: "bob", height: 40 }
  var rows = Presence<Text, Row>.new(Timing { enter: 0s })
  _ = show(edit rows, [ann, bob], 0s)
  _ = rows.set_timing(Timing { slide: 200ms }, 0s)

  draw(show(edit rows, [bob, ann], 0s))  // bob at 20, ann at 0, of 60
  draw(rows.advance(100ms))              // bob at 10, ann at 20, of 60
  draw(rows.advance(200ms))              // bob at 0, ann at 40, of 60
}
```

- **A size** is an `Extent`, a whole number from 0 to 1,000,000, and is 1 if you give none. Making an
  Extent of any other Int panics in your own code, before the update changes anything, so check a
  number from outside with `Extent.of(n)`. A parent's size doesn't include its children's. A new size
  applies at once, and a leaving item keeps its last.
- **An item's place** is the total room of the items before it in the frame, leaving ones too. Room
  is size times progress, so gaps open and close as items enter and leave. An item's `position` is
  its place, unless it's sliding.
- **A slide starts** when an update changes an item's place, for whatever reason. The item sets out
  at once from where it's drawn, and drops any earlier slide. If its place is the same, its slide
  carries on. An item that's new, or whose progress was 0, takes its place at once.
- **During a slide,** the item's distance from its place shrinks steadily to nothing, even while the
  place is moving, and is rounded to a millionth of a unit. The item is held within the stretch from
  where it set out to its place. The frame is animating until the time is up or the item has gone.
  Slides change no order, phase, progress, turn or exit.
- **The length** is the position of an imaginary item after the last, which is always visible and
  slides like any other.

With a slide time, there's just one way for a visible item to jump. If `enter` or `exit` is 0s when
a waiting item's turn comes, its room appears or vanishes at once, and the items after it may jump.
That takes a stagger for the same motion, in the timing that's in use.

## What's proved
These rules are proved for lists and trees with Int keys and values, and for the key and size
functions that test/ uses. Some are also proved for a tree with Text keys or Text values. Your own
types and functions run through the same code, but these proofs don't cover them.

"An update" here means a call of `update` or `update_tree`. The claims are in presence.stet,
rules/update_rules.stet, rules/retiming_rules.stet, rules/layout_rules.stet, slide.stet and
rules/frame_rate.stet.
- **Your data is drawn.** The present items are just yours, in your order, with your values and
  sizes, and under your parents. Data is refused exactly when it has a key twice, and a refusal
  changes nothing.
- **No frame has a key twice,** and each parent comes just before its descendants, leaving or not.
- **No progress jumps.** An update leaves each item's progress as it was, and a new item's is 0. One
  that comes back turns around at once. Once it starts, an item moves at the steady rate that `enter`
  or `exit` gives. The exception is a motion that takes no time, because its timing is 0s or `now` is
  the largest Duration.
- **No update makes a position jump,** if the slide time is above 0s. It leaves the length, and each
  item that was visible and is still drawn, just where it was.
- **Each item is at its place, or between there and where it set out from.** Slides start, carry on
  and move as "Positions and slides" says, and with a slide time of 0s none starts. Once nothing
  is animating, the items lie exactly end to end from 0, and the length is their total size.
- **A removed item is drawn, with its last value and size, until its exit has run.** The first frame
  from then on reports it, once, unless it came back in time. An update only ends an exit at once if
  the item's progress is 0, or exits take no time.
- **No update holds a removed item forever.** One with no children waits for at most one
  `exit_stagger` for each other item that's removed with it, and for at most `max_delay`. Both are
  those in use when you removed it. No later update puts off the end of its exit, unless it brings
  the item back. Changing `exit` can put it off.
- **A removed parent starts to leave just when its last child has gone** or moved away, and its exit
  is never reported before theirs.
- **You're told when to stop drawing.** `is_animating` is true just while some item has yet to finish
  entering, leaving or sliding, or the length is sliding.
- **A stagger closes up.** The items that stay in a line take its earliest turns, in order, so none
  overtakes another. No update puts off the start of an item that you keep in your data. Once an item
  has started, an update only changes its motion by removing it or bringing it back.
- **A new child's first turn is no earlier than its parent's.** Only that wait can hold an arrival
  back for longer than the `max_delay` that was in use when it came.
- **With no time and no stagger, nothing waits.** While `enter` and `enter_stagger` are both 0s,
  every frame has each of your items shown, with a progress of 1. While `exit` and `exit_stagger`
  are both 0s, no frame has a removed item.
- **A change of timing keeps your data,** and every waiting item's turn unless the rule above ends
  its wait. Each item that has started carries on from its progress at the new speed, or finishes at
  once if its motion now takes no time. If the new slide time is above 0s, the change makes no
  visible item jump. Each exit is still reported once, parents still wait for their children, and
  slides start and carry on as at an update.
- **Giving the timing that's in use is the same as `advance`,** in this frame and all later ones.
- **How often you draw makes no difference.** Put any number of calls of `advance` before a call that
  isn't refused, at times no later than its own. That call gives the same items, positions and
  length, you hear of the same exits in the same order, and later frames are the same too.
- **Every call ends, and none panics,** as long as memory lasts. That doesn't cover your key or size
  function, or a key of a recursive type that's too deep to hash.

## What's only tested
- **Order:** where a leaving item is drawn among its siblings.
- **Staggers:** the exact turn that an item is first given, and that an arrival starts at all if
  there's no `max_delay`.
- **Phases:** whether an item's phase says that it's waiting, moving or shown. Only `is_present` is
  proved, and that it's shown while `enter` and `enter_stagger` are both 0s.
- **The same data again** changes no timing or position.
- **Positions** move smoothly between updates, and a size is 1 if you give none. Positions are proved
  in whole millionths of a unit, so turning those into an F64 is only tested too.
- **A slide time** changes no order, phase, progress or exit.
- **Exits** in the frame of an update, or of a `set_timing` that changes a speed or ends the waits:
  the order of unrelated ones, and the `depth` of one that the call causes at once.
- **A `DuplicateKey`** has the right two positions.

Besides examples, the tests compare every frame of generated histories with a plain model that has no
schedule. Those histories have motions and slides of any length up to seven seconds, sizes and timings
that change, reversals at a rounded progress, times that go backward, and lists and trees that have a
key twice. test/large.stet runs a list of 200,000 items, as many slides, a line of that length, and a
tree of that depth, and changes the timing of a list and a tree of that size.

## In your project
`stet add` checks the proof that nothing panics, which takes a minute or so. If your program has no
claim of its own, its release proves none of this package's claims, so none can fail for your types.

If your program has a claim, about anything, Stet proves some of this package's again for your types,
which takes about half a minute. That passed for every type that was tried, apart from these keys,
for which the release is refused:
- a variant with just one case, such as `Id = task(Int)` or `Id = only`, or a record or a tuple that
  holds one
- `()`, in a tree

**The way round is to use a Text or an Int as the key.** With `Presence<Text, V>`, the key of an `Id`
can be `"{id}"`, and your values may still be Ids or hold them. Give a lone item a key such as 0. Try
the same if another type's release is refused, since each type's proof is a search of its own.

A release is also refused if you call an update under `must not panic`, since Stet doesn't take this
package's proofs of its guards there. Write `must only panic explicitly`.

test/release.sh checks that a program with no claim has nothing to prove. slow/release_a_user.sh
releases programs of many types, with a claim and without, so run it after changing a proof.
