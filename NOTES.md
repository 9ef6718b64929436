# Notes

## Open questions
SPEC.md leaves these open. Each says what the package does for now.

- **Is a key unique in the whole tree, or only among its siblings?** In the whole tree, since "no key
  appears twice". So a key that turns up under another parent has moved, and neither leaves nor
  enters. Data that has a key twice is refused.
- **What if an item comes back after its exit has finished, but before any call has reported it?**
  The exit did complete, so it's reported, and the item enters afresh in the same frame. What
  happens then doesn't depend on how often the caller draws.
- **What if the time goes backward?** It counts as no time passing. A frame's timestamp is often a
  little older than that of the event before it, so refusing it would break ordinary callers.

## Rules that must always hold
1. The items that I handed over are all drawn, in my order, under the parents that I gave them.
2. No key is drawn twice.
3. An item that I remove is drawn, with its last value, until its exit has finished.
4. An item never jumps. If it comes back while it's leaving, it turns around from where it is.
5. I hear of each completed exit exactly once, and never of one that was called off.
6. A parent doesn't start to leave until its children have gone, and I hear of their exits first.
7. How often I draw makes no difference to what happens.
