# Notes

## Open questions
None.

## Rules that must always hold
1. The items that I handed over are all drawn, in my order, under the parents that I gave them.
2. No key is drawn twice.
3. An item that I remove is drawn, with its last value, until its exit has finished.
4. An item never jumps. If it comes back while it's leaving, it turns around from where it is.
5. I hear of each completed exit exactly once, and never of one that was called off.
6. A parent doesn't start to leave until its children have gone, and I hear of their exits first.
7. How often I draw makes no difference to what happens, with one exception. An earlier time counts
   as no time passing, so an update whose time is earlier than a draw's takes effect at that draw's
   time.
8. Every item that I keep in my data starts to enter in the end, and no later update puts off its
   start.
9. Closing up never lets an item overtake another in its line, or a new child start before its
   parent.
10. Handing over the same data again changes no item's timing.

## Other rules
- A key is unique in the whole tree. So one that turns up under another parent has moved, and neither
  leaves nor enters.
- An item that comes back after its exit has finished is reported, if no call has reported it yet,
  and enters afresh in the same frame.
- A leaving item stays under its last parent, and moves with it. It keeps its slot there: as many
  surviving siblings come before it as did before, even if they're reordered.
- An arrival goes after the leaving items in the same gap.
- An item that comes back takes no turn in a stagger. One that moves takes no new turn, so if it's
  still waiting, it may start before its new parent.
- A new child doesn't start to enter before its parent does, at the turn that the parent has after
  closing up. If the child has to wait, so do the arrivals after it in the same update.
- An item that's removed as it enters leaves from its current progress.
- An item that's removed while its progress is 0 takes no turn, and exits as soon as it has no
  children. That exit is reported like any other.
- A removed item that had children takes no turn either. It starts when the last of them has gone or
  moved away.
- Exits are reported earliest first. Of those that finish together, deeper ones come first, and
  then drawing order decides. Exits that an update causes at once come after those that were due.
- Progress moves in millionths, and a motion ends on a whole microsecond.
