# Notes

## Open questions
- **Should a name be able to contain U+10FE80 to U+10FEFF?** These private-use characters are
  neither controls nor invisible, but Stet's printing turns each into `�`, which would break rule
  11. So they're refused. Printing names some other way would also keep the rule.

## Rules that must always hold
"Can see" means at that moment, since `bar` and `admit` change the walls during a run.

1. No message to my device has text or an identifier from a case that I can't see. That holds from
   the moment I'm barred, even for a message that was already on its way. A reply's mark is such an
   identifier.
2. However walls change, my device applies nobody else's update before an ancestor that I can see,
   even if the only link between them is hidden from me, or is an update that I've already applied.
   My own writes apply at once, even before the history of a case that I've been admitted to.
3. My device never waits for an update that I can't see, for one that it has applied, or for one
   that didn't come first.
4. No update is applied twice, however often it arrives, and however often it's sealed.
5. Nothing that I wrote or applied is lost in a crash or a change of walls. Once the faults end, I
   have every update in my present cases, even one that its author wrote just before being barred.
6. The prerequisites that I'm sent depend only on the order among the updates that I can see, and on
   which cases I've been admitted to. They are the same whether that order is direct or passes
   through something hidden.
7. A lost update holds up only the updates that come after it.
8. However long a peer is out of reach, no more than 32 of one author's updates are being sent to
   it.
9. My reply is never shown as answering any update but the one that I named, and a plain write is
   never given a mark.
10. A refused reply changes nothing, and uses up no number.
11. A name that's accepted is printed exactly as I typed it, everywhere, so no two updates print the
    same identifier.
12. An update's text reads the same in the trace and in the report, and never sends a control
    character to my terminal.

## Other rules
- An update comes after everything that its author's device had applied, in any case, sealed or not.
- Each device talks to one relay, and is cut off while that relay is down.
- A node has saved its own writes, the updates that it has applied, what its peers have confirmed,
  and the walls. A crash loses the rest, so updates that were waiting have to be sent again.
- An update is acknowledged once it's applied. Each link sends the 32 oldest updates of each author
  that its peer may see and hasn't confirmed, at once and then every 5 ticks, even after a crash.
- A device's sealed write can't be named in an ack, so its relay says how many of the device's
  writes it has applied in all. The trace shows that as `ack your first 40 writes`.
- A bar drops each update that's in the case or has a prerequisite there, if it's waiting on the
  device or on its way there, and so too an ack that names it. An admit drops every update that's
  waiting or on its way. These don't show in the trace. The relay then starts again from what the
  device has confirmed, so an update that wasn't dropped may come twice.
- If only its mark names the barred case, a reply that's waiting or on its way loses the mark and
  isn't dropped, so that it keeps a write's timing.
- A reply stays as the device applied it. A later bar doesn't take its mark away, and a later admit
  doesn't bring a mark that was withheld. `received` shows the mark of the first copy that came.
- A device that has been admitted to a case is sent more prerequisites for as long as it sees that
  case: each update also names the latest of its ancestors that others wrote there.
- Nodes are trusted to be who they say they are, and to refuse their own barred writes. But a relay
  ignores a device's message that names a case which the device has never seen, and doesn't answer.
- A write on a device that's down, or in a case that it's barred from, is refused. The run says so
  and goes on. A case that no `device` line names is taken for a mistake in the script.
- Any command that uses a name with an invisible or unprintable character gives that character's
  code, and not just the line that declares the name.
- The comma that a name can't contain is `,`. A look-alike, such as `，`, is accepted.
- A node that crashes at random restarts after 1 to 10 ticks. One that a script crashes stays down
  until `restart` or `settle`.
- A message is lost or not when it's due to arrive, so a cut also catches those already on their way.
- The report and the trace are an observer's view, and show every case. A device's `received` list
  counts every copy that reached it, even one that it then forgot in a crash or a change of walls.
