# Notes

## Open questions
None.

## Rules that must always hold
1. No message to my device has text or an identifier from a case that I can't see.
2. My device applies an update only after every earlier one that I can see, even if the only link
   between them is hidden from me.
3. My device never waits for an update that I can't see, or for one that didn't come first.
4. No update is applied twice, however often it arrives.
5. Nothing that I wrote or applied is lost in a crash, and once the faults end, I have every update
   in my cases.
6. The prerequisites that I'm sent depend only on the order among the updates that I can see. They
   are the same whether that order is direct or passes through something hidden.
7. A lost update holds up only the updates that come after it.
8. However long a peer is out of reach, no more than 32 of one author's updates are being sent to
   it.

## Other rules
- An update comes after everything that its author's device had applied, in any case.
- Each device talks to one relay, and is cut off while that relay is down.
- A node has saved its own writes, the updates that it has applied, and what its peers have
  confirmed. A crash loses the rest, so updates that were waiting have to be sent again.
- An update is acknowledged once it's applied. Each link sends the 32 oldest updates of each author
  that its peer may see and hasn't confirmed, at once and then every 5 ticks, even after a crash.
- Nodes are trusted to be who they say they are. But a relay ignores a device's message that names a
  case which the device can't see, and doesn't answer it.
- A write on a device that's down, or in a case that it's barred from, is refused. The run says so
  and goes on. A case that no device sees is taken for a mistake in the script.
- The comma that a name can't contain is `,`. A look-alike, such as `，`, is accepted.
- A node that crashes at random restarts after 1 to 10 ticks. One that a script crashes stays down
  until `restart` or `settle`.
- A message is lost or not when it's due to arrive, so a cut also catches those already on their way.
- The report and the trace are an observer's view, and show every case. A device's `received` list
  counts every copy that reached it, even one that it then forgot in a crash.
