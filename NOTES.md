# Notes

## Open questions
None.

## Rules that must always hold
1. The items that I handed over are all drawn, in my order, under the parents that I gave them.
2. No key is drawn twice.
3. An item that I remove is drawn, with its last value, until its exit has finished.
4. An item's progress never jumps. If it comes back while it's leaving, it turns around from where
   it is, and if I change the timing, it carries on from where it is. The exception is a motion that
   takes no time, which is over as soon as it starts.
5. I hear of each completed exit exactly once, and never of one that was called off.
6. A parent doesn't start to leave until its children have gone, and I hear of their exits first.
7. Drawing more often, handing over the same data again and giving the timing that's already in use
   make no difference to any item's timing or position, even if I do so at every frame. There's one
   exception. An earlier time counts as no time passing, so an update whose time is earlier than one
   of those calls takes effect at that call's time.
8. Every item that I keep in my data starts to enter in the end, and no later update puts off its
   start.
9. Closing up never lets an item overtake another in its line. Neither that nor a change of timing
   lets a new child start before its parent.
10. With a slide time above 0s, an update leaves the length, and every visible item that's still
    drawn, just where it was.
11. A sliding item is always between where it set out from and its place. Once nothing is animating,
    the items lie exactly end to end from 0.
12. While the enter time and its stagger are both 0s, every item in my data is shown. While the exit
    time and its stagger are both 0s, no removed item is drawn.

In these rules, a change of timing counts as an update that brings the same data.

## Other rules
### Order
- A key is unique in the whole tree. So one that turns up under another parent has moved, and
  neither leaves nor enters.
- A leaving item stays under its last parent, and moves with it. It keeps its slot there: as many
  surviving siblings come before it as did before, even if they're reordered.
- An arrival goes after the leaving items in the same gap.

### Turns
- An update's own arrivals start a stagger of their own, and so do its departures.
- The items that are still waiting to enter form one line, whichever update brought them, and those
  that are waiting for a turn to leave form another. An item whose turn is now has started, and is
  in no line, and nor is a parent that's waiting for its children.
- A line is in order of turn, and equal turns go in the drawing order from before the update. When
  an update removes items from the first line, or brings some back from the second, the rest keep
  their order and take that line's earliest turns.
- An item that comes back takes no turn in a stagger. One that moves takes no new turn, so if it's
  still waiting, it may start before its new parent.
- A new child waits for the turn that its parent has after closing up. If it has to wait, so do the
  arrivals after it in the same update, though they wait no longer than `max_delay`.
- An item that's removed while its progress is 0 takes no turn, and exits as soon as it has no
  children. That exit is reported like any other.
- A removed item that had children takes no turn either. So it has none to keep, and a new exit time
  moves its start.

### Motions and exits
- Once an item has started, an update only changes its motion by removing it or bringing it back.
- A motion takes no time if its time is 0s, or if `now` is the largest Duration.
- Entrances can be instant without exits being so, and the other way round.
- An item that comes back after its exit has finished is reported, if no call has reported it yet,
  and enters afresh in the same frame.
- Exits are reported earliest first. Of those that finish together, deeper ones come first, and then
  drawing order decides. Exits that a call causes at once come after those that were due.
- Progress moves in millionths, and a motion ends on a whole microsecond. A motion whose speed
  changes carries on from its rounded progress, so changing the speed at every frame can stall one
  that lasts for hours.

### Sizes and slides
- A size is part of the data, so an update that gives none makes it 1, whatever it was before. A new
  size applies at once.
- An item's place is the total room of the items before it in the frame, leaving ones too. The
  length is the position of an imaginary item after the last, which is always visible and slides
  like any other.
- A slide starts when an update or a change of timing changes an item's place, for whatever reason,
  and takes the slide time that's in use from then on. The item sets out at once from where it's
  drawn, and drops any earlier slide. If its place is the same, its slide carries on.
- An item that's new, or whose progress was 0, takes its place at once. With a slide time of 0s, so
  does any item whose place changes.
- An item of size 0 is visible if its progress is above 0, and so it slides like any other.
- A sliding item's distance from its place shrinks steadily to nothing, even while the place is
  moving. It's rounded toward the place, to a millionth of a unit, and that rounded position is
  where the next slide sets out from.
- A slide keeps the frame animating until its time is up or its item has gone. So one that would end
  after the largest Duration never ends.
