# Notes

## Open questions
SPEC.md leaves these open. Each says what the package does for now.

- **Is a key unique in the whole tree, or only among its siblings?** In the whole tree, since "no key
  appears twice". So a key that turns up under another parent has moved, and neither leaves nor
  enters. Data that has a key twice is refused.
- **What if an item comes back after its exit has finished, but before any call has reported it?**
  The exit did complete, so it's reported, and the item enters afresh in the same frame. What
  happens then doesn't depend on how often the caller draws.
- **What if the time goes backward?** It counts as no time passing. A frame's timestamp is often a
  little older than that of the event before it, so refusing it would break ordinary callers.
  So an update whose time is earlier than the last draw's takes effect at that draw's time, which is
  the one way that a draw can change what happens (rule 7). And if the clock is set back an hour,
  new items stay invisible for that hour. The alternative is to carry on from the new time.

## Rules that must always hold
1. The items that I handed over are all drawn, in my order, under the parents that I gave them.
2. No key is drawn twice.
3. An item that I remove is drawn, with its last value, until its exit has finished.
4. An item never jumps. If it comes back while it's leaving, it turns around from where it is.
5. I hear of each completed exit exactly once, and never of one that was called off.
6. A parent doesn't start to leave until its children have gone, and I hear of their exits first.
7. How often I draw makes no difference to what happens.
8. Every item that I keep in my data starts to enter in the end, and no later update puts off its
   start.
9. Closing up never lets an item overtake another in its line, or a new child start before its
   parent.
10. Handing over the same data again changes no item's timing.

## Other rules
- A leaving item stays under its last parent, and moves with it. It keeps its slot there: as many
  surviving siblings come before it as did before, even if they're reordered.
- An arrival goes after the leaving items in the same gap.
- An item that comes back takes no turn in a stagger. One that moves takes no new turn, so if it's
  still waiting, it may start before its new parent.
- A new child doesn't start to enter before its parent does, at the turn that the parent has after
  closing up. If the child has to wait, so do the arrivals after it in the same update.
- An item that's removed as it enters leaves from its current progress.
- An item that's removed while its progress is 0 takes no turn, and exits as soon as it has no
  children. That exit is reported like any other.
- A removed item that had children takes no turn either. It starts when the last of them has gone or
  moved away.
- Exits are reported earliest first. Of those that finish together, deeper ones come first, and
  then drawing order decides. Exits that an update causes at once come after those that were due.
- Progress moves in millionths, and a motion ends on a whole microsecond.
