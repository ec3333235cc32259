# Notes

## Rules that must always hold
"Can see" means at that moment, since `bar` and `admit` change the walls during a run.

1. No message to my device has text or an identifier from a case that I can't see. That holds from
   the moment I'm barred, even for a message that was already on its way. A reply's mark is such an
   identifier.
2. However walls change, my device applies nobody else's update before an ancestor that I can see,
   even if the only link between them is hidden from me, or is an update that I've already applied.
   My own writes apply at once, even before the history of a case that I've been admitted to.
3. My device never waits for an update that I can't see, for one that it has applied, or for one
   that didn't come first.
4. No update is applied twice, however often it arrives, and however often it's sealed.
5. Nothing that I wrote or applied is lost in a crash or a change of walls. Once the faults end, I
   have every update in my present cases, even one that its author wrote just before being barred.
6. The prerequisites that I'm sent depend only on the order among the updates that I can see, and on
   which cases I've been admitted to. They are the same whether that order is direct or passes
   through something hidden.
7. A lost update holds up only the updates that come after it.
8. Of the updates that a peer may see and hasn't confirmed, it's sent each author's 32 oldest and no
   more, however long it's out of reach. They go at once and then every 5 ticks, even after a crash.
9. My reply is never shown as answering any update but the one that I named, and a plain write is
   never given a mark.
10. A refused write or reply changes nothing, and uses up no number. The run says so and goes on.
11. A name that's accepted is printed exactly as I typed it, everywhere, so no two updates print the
    same identifier.
12. An update's text reads the same in the trace and in the report, and never sends a control
    character to my terminal.

## Other rules
- Each device talks to one relay, and is cut off while that relay is down.
- A node has saved its own writes, the updates that it has applied, what its peers have confirmed,
  and the walls. A crash loses the rest, so updates that were waiting have to be sent again.
- A device's sealed write can't be named in an ack, so its relay says how many of the device's
  writes it has applied in all. The trace shows that as `ack your first 40 writes`.
- A bar drops each update that's in the case or has a prerequisite there, if it's waiting on the
  device or on its way there, and so too an ack that names it. A reply that names the case only in
  its mark isn't dropped, so it keeps a write's timing. An admit drops every update that's waiting
  or on its way. These drops don't show in the trace. The relay then starts again from what the
  device has confirmed, so an update that wasn't dropped may come twice.
- A reply stays as the device applied it. A later bar doesn't take its mark away, and a later admit
  doesn't bring a mark that was withheld.
- A device that has been admitted to a case is sent more prerequisites for as long as it sees that
  case: each update also names the latest of its ancestors that others wrote there.
- A device's `received` list shows the first copy of each update that came, with that copy's mark.
  It counts every copy, even one that the device then forgot in a crash or a change of walls.
- Nodes are trusted to be who they say they are, and to refuse their own barred writes. But a relay
  doesn't even answer a device's message that names a case which the device has never seen.
- A node that crashes at random restarts after 1 to 10 ticks. One that a script crashes stays down
  until `restart` or `settle`.
- A message is lost or not when it's due to arrive, so a cut also catches those already on their way.
- A case that no `device` line names is taken for a mistake in the script.
- Any command that uses a name with an invisible or unprintable character gives that character's
  code, and not just the line that declares the name.
