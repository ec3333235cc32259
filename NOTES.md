# Notes

## Open questions
- **Can a wall go up or come down later?** The spec doesn't say, and a device can't unsee a case.
  For now, the cases that a device sees are fixed for a whole run.
- **May a relay wait for a hidden update?** For now it may. Relays are trusted with every case, and
  one can't rewrite an update until it has all of its ancestors. So a restricted note that's lost
  between two relays delays a shared update until the note is sent again. The device is told
  nothing of either, but the timing of its messages isn't disguised.
- **What if someone types a restricted fact into a shared update?** Text belongs to the case that
  it was written in, and relays don't read it.

## Rules that must always hold
1. No message to my device has text or an identifier from a case that I can't see.
2. My device applies an update only after every earlier one that I can see, even if the only link
   between them is hidden from me.
3. My device never waits for an update that I can't see, or for one that didn't come first.
4. No update is applied twice, however often it arrives.
5. Nothing that I wrote or applied is lost in a crash, and once the faults end, I have every update
   in my cases.
6. An update's prerequisites don't show whether its order passed through something hidden.
