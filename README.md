# Causal order behind ethical walls

A public defender's office keeps some of its staff away from some (fictional) cases, to avoid
conflicts of interest. Such a barrier is called a wall. Everyone's device still has to apply shared
updates in the right order, even when that order passes through a note behind a wall.

Devices exchange updates through the office's relays. Each update names its prerequisites, which
have to be applied first, and a relay rewrites those for the device that it's sending to. So a
device keeps the order without hearing of a hidden update, or waiting for one.

This program has the rules that devices and relays follow. It runs them on a simulated network with
losses, repeats and crashes, and shows what each device received, applied and is waiting for.

## Running it

You describe an office, and what happens in it, in a script. In this one, examples/first.walls, Cal
can't see the Harbor case. Ann writes a Harbor note between two updates to the shared checklist, and
the first of those is lost on its way to Cal.

    relay north
    device ann at north sees checklist harbor
    device cal at north sees checklist

    lose checklist/ann#1 to cal
    write ann checklist Book the interview room
    write ann harbor The ferryman won't testify
    write ann checklist Cancel the interview room
    run 3

Build the program, and play the script:

    stet build -o tmp/walls
    tmp/walls run examples/first.walls

It prints this report:

    == Tick 3 ==
    relay north has applied 3 updates

    ann at north sees checklist, harbor
      received  nothing
      applied   checklist/ann#1  Book the interview room
                harbor/ann#1     The ferryman won't testify
                checklist/ann#2  Cancel the interview room
      waiting   nothing

    cal at north sees checklist
      received  checklist/ann#2  after checklist/ann#1
      applied   nothing
      waiting   checklist/ann#2  for checklist/ann#1

`checklist/ann#2` is the identifier of Ann's second update in the case `checklist`. It came after
the Harbor note, but Cal is told only of the shared update behind that note, and waits for it. If
you add the line `settle` to the script, the lost update gets through and he applies both in order.

To see every message, add `--trace`. The command `generate` makes up a script, and `--seed` chooses
the random faults of a run.

    tmp/walls run examples/two-offices.walls --trace
    tmp/walls generate --devices 6 --writes 30 --loss 40 | tmp/walls run - --seed 7

The program exits with 1 for a mistake in the script, 2 for a wrong option or a file that can't be
read, and 3 if output was lost.

## Scripts

A script has a command on each line, with its relays and devices first. A node is a relay or a
device. A line that starts with `#` is a comment.

**Every word after `sees` grants a case,** so list only the cases that the device sees. It's a
mistake to name a case `except`, `but`, `not` or `without`, in any mix of capitals. No other word is
caught: `sees all excluding harbor` grants `all`, `excluding` and `harbor`.

| Command | What it does |
|-|-|
| `relay north` | Adds a relay, which talks to every other relay. |
| `device cal at north sees checklist orchard` | Adds a device, which is barred from every other case. |
| `write cal checklist Call the clerk` | Makes an update that follows everything Cal has applied. |
| `reply bo checklist to checklist/ann#1 I will` | Makes a write that's marked as answering that update. |
| `bar cal harbor` | Walls Cal off from a case, and seals what he had applied there. |
| `admit dee harbor` | Lets Dee into a case. She gets its history, and anything sealed there is unsealed. |
| `run 5` | Lets five ticks pass. A message takes one tick, unless it's delayed. |
| `faults loss 20% repeat 10% crash 1% delay 3` | Loses or copies messages, crashes nodes (per node and tick), and delays messages by up to 3 ticks. Any that's left out is turned off. |
| `lose checklist/ann#1 to cal` | Loses every copy of that update on its way to that node. |
| `cut north cal` | Loses every message between two nodes. |
| `heal` | Ends every `faults`, `lose` and `cut`. |
| `crash cal`, `restart cal` | Stops a device or a relay, and starts it again. |
| `settle` | Heals, restarts every node, and runs until every update is acknowledged. |
| `show` | Prints the report. A script always ends with one. |

## Changing walls

`bar` and `admit` take effect at once, even on a device or a relay that's down or cut off. Each
prints a line with its tick, unless it changes nothing. If Cal had applied a note in the Harbor case
before he was barred, his part of the report is:

    cal at north sees checklist
      received  harbor/ann#1  after nothing
      applied   nothing
      sealed    harbor/ann#1
      waiting   nothing

Nothing more from the case reaches him, even if it was on its way, and he stops waiting for it. The
writes that he made there still get out, and his later ones come after all that he had applied.

An admitted device keeps what it has applied, and its own writes still apply at once. Any other
update waits for every ancestor that it can now see, so it's sent more prerequisites than the latest.

## Replies

A reply may answer any update under its device's `applied`, in any case. If the update isn't there,
or is sealed, the run says that it isn't available and goes on. Otherwise a reply is a write, with a
mark in the trace and the report:

    received  checklist/bo#1  re checklist/ann#1 after checklist/ann#2
    applied   checklist/bo#1  re checklist/ann#1: I will

A mark is an identifier, so it stays behind the wall. If Bo answers `harbor/ann#1` in the checklist,
Cal, who can't see Harbor, gets just what he would if Bo had used `write`. A bar also takes such a
mark off a reply that's waiting or on its way.

## Names, text and line endings

A name is one word, without `/`, `#` or `,`, and is printed exactly as it was typed. A look-alike,
such as the full-width comma `，`, is accepted. A name can't contain a control character, an
invisible one (Unicode's Default_Ignorable_Code_Point), or one of the private-use characters
U+10FE80 to U+10FEFF, which would print as `�`. The message gives the first such character's code.

An update's text reads the same in the trace and the report. A tab prints as one space, and a
direction mark (U+061C, U+200E or U+200F) is left out. Any other control character, such as an
escape, prints as `�`. So do U+10FE80 to U+10FEFF, and the characters that override, embed or
isolate a direction, such as U+202E. The rest prints as it was typed.

A script's lines end with LF or CR LF, and any other break inside one is a mistake.

## What's kept secret

A device is never sent the text or the identifier of an update in a case that it can't see. Updates
are numbered for each author and case, so hidden ones leave no gaps. Prerequisites depend only on
the order among visible updates, and on which cases the device was admitted to: a direct order looks
the same as one through forty hidden notes.

These aren't secret:

- **The order itself, and what can be worked out from it.** In examples/two-offices.walls, Dee gets
  `orchard/bo#1 after checklist/ann#1`. If she knows that Bo can't see the checklist, she can tell
  that something hidden links the two. If she knows everyone's walls, she can tell that Ann wrote
  it, in the Harbor case.
- **When messages arrive, and in what sequence.** A late hidden update can delay a shared one that
  follows it.
- **That a barred device's own writes have reached its relay.** It's told how many, but not which.
- **What someone types into a shared update.**
- **The report and the trace,** which are an observer's view of every case.

## Limits

- A relay may wait for an update's true ancestors, hidden ones included, since it needs them to get
  the order right. The relay's part of the report shows that wait, and the device's doesn't.
- Someone who knows the walls may work out from the order that a hidden update exists.
- Text belongs to the case that it was written in, whatever it says.
- Text may look like a mark, so a write that begins `re checklist/ann#1:` looks like a reply
  under `applied`. It has no mark, as `received` and the trace show.
- Scripts don't declare their cases, so a misspelled case after `sees` is another case.
- Names that only look alike, such as `Peña` with the two encodings of ñ, are different names. So a
  `bar` with one of them misses a device that sees the other.
- A sealed update is hidden in the report, but stays on the device's simulated disk, so that it can
  be unsealed, or sent if it's the device's own. Its identifier may be in what the device sends.
- Each change of walls has the relay go through its history once, so thousands of them slow a long
  run down. An admitted device's prerequisites grow with the number of cases that it was let into.
- Thousands of `lose` or `cut` lines in force slow a run down.
- `run` takes time for every tick, even an idle one.
- `generate` has no limit on size.
- A stuck or very lossy link resends up to 32 updates for each author, so such a run takes longer
  the more authors it has.

## What's proved, and what's tested

The rules below are proved for every office that a script can describe, after any writes, losses,
repeats, delays, crashes and changes of walls. Their claims are in src/office_rules.stet and
src/office.stet, and those on sending are in src/link.stet and src/outbox.stet.

"Visible" and "can see" mean at that moment. An update's ancestors are all that its author had
applied, in any case and sealed or not, and their ancestors in turn. A node's peers are the nodes
that it talks to. A peer confirms an update by sending it or acknowledging it.

1. No message that can still reach a device has an identifier from a case that the device can't see,
   even as a mark, whenever it was sent. Each update that it's sent has its author's text.
2. A device applies someone else's update only after all of its visible ancestors, even those linked
   through hidden updates, other relays or updates that it applied before an admit. Its own write
   comes after its ancestors in the cases that it has always seen.
3. A device holds an update back only while a visible ancestor is missing, and waits for nothing
   else. This covers only the updates that it holds. A crash or a change of walls can drop a waiting
   update, which then has to be sent again. And at a relay, a lost hidden update can hold up a
   shared one that follows it.
4. No two writes get the same identifier, and no node applies an update twice.
5. A device never loses what it wrote or applied. If `settle` finishes, every device has every
   update in its present cases. That it does finish is only tested.
6. If two offices order a device's visible updates alike, and have admitted it to the same cases,
   it's sent the same prerequisites for each of them, whatever happened behind the wall.
7. A stuck update doesn't keep an unrelated one from being sent. A node sends each update that it
   has applied and a peer needs, at the latest once that peer has confirmed its visible ancestors.
8. A node is sending at most 32 of one author's updates to a peer at a time. Delayed copies of
   others may still be on their way.
9. A reply is never sent or applied with any mark but the one that its author gave it, and a plain
   write never gets one. A message leaves the mark out only for a device that can't see the update
   answered. A device that has always seen that update's case applies the reply with its mark.
10. A refused write or reply leaves every node and the network as they were, numbering included.

These are proved too:

- A write is accepted exactly when its device is up and sees the case. For a reply, the device also
  has to have applied the update answered, and still see it. Each is recorded with the author, case,
  text and mark that were asked for. Nothing else makes an update.
- A bar or an admit changes just the wall that it names, on the device and its relay, whether or not
  they're up. Nothing else changes a wall, not even a crash.
- A node acknowledges only what it has applied, by name or by a count of a device's writes, and its
  peers never count an update as confirmed before then.
- Of the updates that a peer may see and hasn't confirmed, a node sends each author's 32 oldest,
  even after a crash. Each goes out at once, and again every five ticks. The node also sends every
  ack that it owes.
- A relay takes nothing from a device's message that names a case which the device has never seen.

The proofs start from the parsed script and end at the office's state. They say nothing of a run
that panics or never ends. The rules on sending say what a node sends when it gets its turn. That it
gets one at each tick, and that its messages arrive, is only tested. Disks are simulated: a crash
keeps exactly what NOTES.md says is saved, and never tears a write. The network never forges a
message, or alters one except to take off a mark at a bar.

The program checks a few things as it runs, and panics if one is false: a node hears only from its
peers, a relay has one link to each, an action names a node that exists, and no count overflows.

The rest is only tested:

- The simulator lets each running node send, and passes its messages on, so `settle`
  finishes and the network then falls silent. Random offices and long backlogs are run under every
  kind of fault, with and without changes of walls, against a separate model of the true order
  (src/rules.tests). That also watches what each link really sends at each tick, to see that a stuck
  update holds up no unrelated one, and that no more than 32 of an author's are being sent.
- A run with replies has the same trace as one with writes in their place, but for the marks and the
  refusals. A device whose walls have changed applies a reply with its mark just if it can then see
  the update answered (src/rules.tests).
- Faults happen as the script asks, and a node that's down neither sends nor receives.
- A run's time grows in step with its writes, even when devices fall far behind (test/growth.sh),
  a link is stuck (test/stuck-link.sh), devices are cut off while nodes crash (test/cut-off.sh) or
  walls change twenty times (test/changing-walls.sh). A long hidden history doesn't stall the
  updates that follow it (test/hidden-history.sh and test/wide-office.sh).
- A script is read correctly, including which cases each device sees and which update a reply names,
  and its steps are played in order.
- A name prints as it was typed, and a text reads the same in the trace and the report, with no
  control characters. Both are tried with every character that they may contain.
- Reports and traces show what happened, including marks and sealed updates. `generate` makes
  scripts that play, and the exit codes are as given above.

To check all of this, run `stet prove --thorough` and then `stet test --thorough --scripts`.

## How the code is laid out

The nodes' rules are in these modules of src/:

- journal.stet applies an update once, as soon as its prerequisites have been applied.
- access.stet says which cases a device sees, and what a bar or an admit outdates.
- wall.stet rewrites an update for a device, and leaves out a hidden mark.
- ancestor_search.stet finds the new prerequisites: the latest ancestors that the device can see,
  and the latest in each case that it was admitted to. lineage.stet and visible_index.stet let it
  skip the rest of the relay's history.
- link.stet sends each permitted update until the peer has applied it. clearance.stet says what may
  go out and come in, acks.stet keeps the acks that are owed, and outbox.stet keeps 32 of each
  author's updates in flight.
- device.stet and relay.stet put those together.
- wiring.stet links the nodes, and tells each relay what its devices may see.

office.stet and network.stet are the simulator. main.stet is the command, which reads a script with
script.stet and names.stet, and describes the run with report.stet, timeline.stet and printing.stet.
