# Notes

## Open questions
None.

## Rules that must always hold
1. The items that I handed over are all drawn, in my order, under the parents that I gave them.
2. No key is drawn twice.
3. An item that I remove is drawn, with its last value, until its exit has finished.
4. An item's progress never jumps. If it comes back while it's leaving, it turns around from where
   it is, and if I change the timing, it carries on from where it is. The exception is a motion that
   takes no time, which is over as soon as it starts.
5. I hear of each completed exit exactly once, and never of one that was called off.
6. A parent doesn't start to leave until its children have gone, and I hear of their exits first.
7. Drawing more often, handing over the same data again and giving the timing that's already in use
   make no difference to any item's timing or position, even if I do so at every frame. There's one
   exception. An earlier time counts as no time passing, so an update whose time is earlier than one
   of those calls takes effect at that call's time.
8. Every item that I keep in my data starts to enter in the end, and no later update puts off its
   start.
9. Closing up never lets an item overtake another in its line. Neither that nor a change of timing
   lets a new child start before its parent.
10. With a slide time above 0s, an update leaves the length, and every visible item that's still
    drawn, just where it was.
11. A sliding item is always between where it set out from and its place. Once nothing is animating,
    the items lie exactly end to end from 0.
12. While the enter time and its stagger are both 0s, every item in my data is shown. While the exit
    time and its stagger are both 0s, no removed item is drawn.

In these rules, a change of timing counts as an update that brings the same data.

## Other rules
- A parent that's waiting for its children has no turn to keep, so a new exit time moves its start.
- If a change of timing changes an item's place, it slides there in the new slide time.
- With a slide time of 0s, an item whose place an update changes drops its slide and is there at once.
- A key is unique in the whole tree. So one that turns up under another parent has moved, and neither
  leaves nor enters.
- An item that comes back after its exit has finished is reported, if no call has reported it yet,
  and enters afresh in the same frame.
- A leaving item stays under its last parent, and moves with it. It keeps its slot there: as many
  surviving siblings come before it as did before, even if they're reordered.
- An arrival goes after the leaving items in the same gap.
- An item that comes back takes no turn in a stagger. One that moves takes no new turn, so if it's
  still waiting, it may start before its new parent.
- A new child doesn't start to enter before its parent does, at the turn that the parent has after
  closing up. If the child has to wait, so do the arrivals after it in the same update, though they
  wait no longer than `max_delay`. The child itself may, if its parent's turn is from an earlier
  timing.
- An item that's removed as it enters leaves from its current progress.
- An item that's removed while its progress is 0 takes no turn, and exits as soon as it has no
  children. That exit is reported like any other.
- A removed item that had children takes no turn either. It starts when the last of them has gone or
  moved away.
- Exits are reported earliest first. Of those that finish together, deeper ones come first, and
  then drawing order decides. Exits that an update causes at once come after those that were due.
- Progress moves in millionths, and a motion ends on a whole microsecond. A motion whose speed
  changes carries on from its rounded progress, so changing the speed at every frame can stall one
  that lasts for hours.
- A size is part of the data, so an update that gives none makes it 1, whatever it was before.
- An item of size 0 is visible if its progress is above 0, and so it slides like any other.
- A slide's distance from its place is rounded toward the place. That rounded position is where the
  next slide sets out from.
- A slide always takes its whole time, so one that would end after the largest Duration never ends.
