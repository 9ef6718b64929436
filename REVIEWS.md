# Reviews

## 2027-01-07, at 4ae925a: no bug found

### What I tried
- I wrote a separate model to the rules in README.md and NOTES.md, and compared it with a program
  that adds the package. All 640,000 calls agreed in every field of the frame. They had lists and
  trees, moves, reversals, ties, duplicate keys, changes of timing, times that go back, and motions
  from 0s to hours.
- With no change of timing, 160,000 more calls gave the same frames before and after `set_timing`
  was added.
- README.md's three programs print what it says, and can be released. So can programs with optional,
  tuple and list keys, and with a NaN in a value.
- Nothing panics at the smallest and largest Durations. With a million items, in a list, in tied
  turns or in a tree of that depth, the slowest call took 1.3 s. A value nested that deep works too.

### For the owner to decide
Each of these follows the ticket or NOTES.md, but a user could mind. Times are in ms, and sizes are
10. `still` is README.md's timing for "reduce motion", in which every time is 0.

1. **"Reduce motion" doesn't stop a stagger that's under way.** With an enter stagger of 100, hand
   over 100 rows at 0, and set `still` at 50. At 5,000, 49 rows are still hidden, and they pop in one
   by one until 9,900. Deleted rows stay fully drawn for as long. The ticket asks that turns be kept,
   but it leaves no call that ends the wait. Should there be one?
2. **Under `still`, a new row can be hidden by a wait that has nothing to do with it.** With an enter
   stagger of 1,000, `a b` comes at 0, and `still` is set at 100. At 200, b gets a child c, and d is
   added at the top level. Then d is hidden until 1,000, since it comes after c, which waits for b.
   A `max_delay` of 0s in `still` would spare d. Should README.md's example have one?
3. **An earlier timing's stagger can make a row jump, despite a slide time.** With an exit of 100 and
   an exit stagger of 500, `a b c` is shown, and `c` comes at 1,000. At 1,200 the timing becomes an
   exit of 0, no stagger and a slide of 200. At 1,500, c jumps from 10 to 0. README.md warned of this
   only "if you have a stagger". Should c slide?
4. **Changing the speed at every frame can stall a very slow motion,** since each change rounds its
   progress to a millionth. An exit that's switched between 1 hour and 1 hour plus 1 µs at every
   millisecond stays at progress 1. At 60 frames a second that needs a motion of over four hours, so
   I'd leave it.
