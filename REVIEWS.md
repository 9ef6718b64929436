# Reviews

## 2027-01-07, at 4ae925a: no bug found

### What I tried
- I wrote a separate model to the rules in README.md and NOTES.md, and compared it with a program
  that adds the package. All 640,000 calls agreed in every field of the frame. They had lists and
  trees, moves, reversals, ties, duplicate keys, changes of timing, times that go back, and motions
  from 0s to hours.
- With no change of timing, 160,000 more calls gave the same frames before and after `set_timing`
  was added.
- README.md's three programs print what it says, and can be released. So can programs with optional,
  tuple and list keys, and with a NaN in a value.
- Nothing panics at the smallest and largest Durations. With a million items, in a list, in tied
  turns or in a tree of that depth, the slowest call took 1.3 s. A value nested that deep works too.

### For the owner to decide
Each of these follows the ticket or NOTES.md, but a user could mind. Times are in ms, and sizes are
10. `still` is README.md's timing for "reduce motion", in which every time is 0.

1. **"Reduce motion" doesn't stop a stagger that's under way.** With an enter stagger of 100, hand
   over 100 rows at 0, and set `still` at 50. At 5,000, 49 rows are still hidden, and they pop in one
   by one until 9,900. Deleted rows stay fully drawn for as long. The ticket asks that turns be kept,
   but it leaves no call that ends the wait. Should there be one?
2. **Under `still`, a new row can be hidden by a wait that has nothing to do with it.** With an enter
   stagger of 1,000, `a b` comes at 0, and `still` is set at 100. At 200, b gets a child c, and d is
   added at the top level. Then d is hidden until 1,000, since it comes after c, which waits for b.
   A `max_delay` of 0s in `still` would spare d. Should README.md's example have one?
3. **An earlier timing's stagger can make a row jump, despite a slide time.** With an exit of 100 and
   an exit stagger of 500, `a b c` is shown, and `c` comes at 1,000. At 1,200 the timing becomes an
   exit of 0, no stagger and a slide of 200. At 1,500, c jumps from 10 to 0. README.md warned of this
   only "if you have a stagger". Should c slide?
4. **Changing the speed at every frame can stall a very slow motion,** since each change rounds its
   progress to a millionth. An exit that's switched between 1 hour and 1 hour plus 1 µs at every
   millisecond stays at progress 1. At 60 frames a second that needs a motion of over four hours, so
   I'd leave it.

## 2027-01-07, at d84446b: two bugs, both in releasing a user's program

I looked where the last review didn't: at JavaScript and pages, at many more of a user's types, and
at long runs. I saw no wrong frame.

### Bugs
Each program below is the src/main.stet of a new `stet new DIR tool empty`, after
`stet add PATH ui/presence`. Each builds, and prints 2. Each should also release, since README.md
says that your own types run through the same code, and gives only two cases in which a release is
refused: `must not panic`, and a tree whose key type is `()`. Both fail with `--fresh` too.

1. **A program whose key is a variant with one case can't be released.**
   ```stet
   import ui/presence { Presence }

   pub type Id = task(Int)

   fn main() {
     var rows = Presence<Id, Int>.new()
     Console.print("{rows.update([1, 2], n => Id.task(n), 0s).items.size}")
   }
   ```
   After three minutes, `stet release` says "FAILED: 10 claims aren't proved", and points into the
   package. So it does for `task(Text)` with Text values, `task(Int)` with record values, and
   `cell(Int, Int)`. For `only`, a case that holds nothing, 4 claims fail, even in a plain list.
   `row(Int) | footer`, `distinct Int` and a record with one Int all release.
2. **Nor can a list of prices that are their own keys.**
   ```stet
   import ui/presence { Presence }

   pub type Usd = Decimal(2)

   fn main() {
     prices: List<Usd> = [1.50, 2.25]
     var rows = Presence<Usd, Usd>.new()
     Console.print("{rows.update(prices, price => price, 0s).items.size}")
   }
   ```
   `stet release` says "FAILED: the claim at deps/ui.presence/src/line_proofs.stet:97 isn't proved",
   and says so again on a second run and with `--thorough`. The type's name matters. With
   `Decimal(3)`, a program that calls it `Usd` is refused, and the same one releases if it's called
   `Kg`. So other types may meet this too. `Usd` as just the key, or just the value, releases.

### What else I tried
- About 40 other programs release. Their keys include UUIDs, dates, records, arrays and ranged
  types, and their values include variants, Maps, functions and another Presence. So do programs
  whose key or size function counts repeats, looks in a Map or logs, and one under
  `must only panic explicitly`. `stet prove deps` passes.
- 84,000 generated calls gave the same frames natively and in JavaScript, for each of nine sets of
  keys. Those had `none` as a parent's key, Ints around 2^53, and texts and lists that look alike.
  The times included negative ones, and ones that cross 2^31, 2^32 and 2^53 µs.
- In those frames, each phase fitted its progress, and exits came earliest first. No leaving item
  changed places with a sibling unless the data was reordered, and never with another leaving one.
- A web page that fades, slides and turns on "reduce motion" passes a test in the simulated browser,
  and releases. I didn't try a real browser.
- A size that's out of range, or a negative time in a Timing, panics in the caller's own code.
- With 200,000 items, keys chosen to collide cost little more than plain ones. The slowest call took
  0.4 s natively and 1.9 s in JavaScript. Over 200,000 updates of a short list whose keys kept
  changing, there were as many exits as keys, and native memory stayed at 14 MB.
