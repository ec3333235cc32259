# Causal order behind ethical walls

A public defender's office keeps some staff away from some (fictional) cases. Their devices still
have to apply shared updates in the right order, even when that order passes through a restricted
note. So relays rewrite each update's prerequisites for the device that it's going to:

    what happened   checklist/ann#1 -> harbor/ann#1 -> checklist/bo#1
    what Cal gets   checklist/ann#1 -----------------> checklist/bo#1

This program has the rules that devices and relays follow. It runs them on a simulated network with
losses, repeats and crashes, and shows what each device received, applied and is waiting for.

## Running it

    stet build -o tmp/walls
    tmp/walls run examples/hidden-note.walls

In that script, Ann's first update is lost on its way to Cal. His part of the first report is:

    cal at north sees checklist
      received  checklist/bo#1  after checklist/ann#1
      applied   nothing
      waiting   checklist/bo#1  for checklist/ann#1

`checklist/bo#1` is Bo's first update in the case `checklist`. To see every message, add `--trace`.
`generate` makes up a script, and `--seed` chooses the random faults of a run.

    tmp/walls run examples/two-offices.walls --trace
    tmp/walls generate --devices 6 --writes 30 --loss 40 | tmp/walls run - --seed 7

It exits with 1 for a mistake in the script, 2 for a wrong option or a file that can't be read, and
3 if output was lost.

## Scripts

A script has a command on each line, with its relays and devices first. A line that starts with `#`
is a comment. A name is one word, without `/` or `#`.

| Command | What it does |
|-|-|
| `relay north` | Adds a relay, which talks to every other relay. |
| `device cal at north sees checklist orchard` | Adds a device, which is barred from every other case. |
| `write cal checklist Call the clerk` | Makes an update that follows everything Cal has applied. |
| `run 5` | Lets five ticks pass. A message takes one tick, unless it's delayed. |
| `faults loss 20% repeat 10% crash 1% delay 3` | Loses or copies messages, crashes nodes (per node and tick), and delays messages by up to 3 ticks. Any that's left out is turned off. |
| `lose checklist/ann#1 to cal` | Loses every copy of that update on its way to that node. |
| `cut north cal` | Loses every message between two nodes. |
| `heal` | Ends every `faults`, `lose` and `cut`. |
| `crash cal`, `restart cal` | Stops a device or a relay, and starts it again. |
| `settle` | Heals, restarts every node, and runs until every update is acknowledged. |
| `show` | Prints the report. A script always ends with one. |

## How it works

The nodes' rules are in these modules of src/. The rest is the simulator and the command.

- journal.stet applies an update once, as soon as its prerequisites have been applied.
- wall.stet replaces an update's prerequisites with its latest ancestors that a device can see.
- link.stet sends each permitted update until the peer has applied it.
- device.stet and relay.stet put those together.

## What's kept secret

A device is never sent the text or the identifier of an update in a case that it can't see. Updates
are numbered for each author and case, so hidden ones leave no gaps. Prerequisites depend only on
the order among visible updates: a direct order looks the same as one through forty hidden notes.

These aren't secret:

- **The order itself, and what can be worked out from it.** In examples/two-offices.walls, Dee gets
  `orchard/bo#1 after checklist/ann#1`. If she knows that Bo can't see the checklist, she can tell
  that something hidden links the two. If she knows everyone's walls, she can tell that Ann wrote it,
  in the Harbor case.
- **When messages arrive, and in what sequence.** A hidden update that's late can delay a shared one.
- **What someone types into a shared update.**
- **The report and the trace,** which are an observer's view of every case.

## What's proved, and what's tested

Proved, for every history of updates and every choice of walls:

- Every identifier that a relay sends to a device is from a case that the relay was told it may see.
  That covers updates, their prerequisites and acknowledgments. Rewriting never changes an update's
  identifier or text.
- Rewritten prerequisites are all visible ancestors, they imply every other visible ancestor, and
  none of them implies another.
- A node applies an update at most once, only after its prerequisites, and holds it only while one
  of those is missing.
- So a device that holds only such rewritten updates and its own applies each after all of its
  visible ancestors, even those linked through hidden updates. It holds one only while a visible
  ancestor is missing (src/guarantees.stet).

Only tested, mostly on random offices under every kind of fault, against a model of the true order
(src/rules.tests):

- The parts are wired together correctly: a relay is told each device's real cases, and what reaches
  a device is the rewritten update, with the text that its author wrote.
- A new update follows everything that its author had applied, and gets a new identifier.
- Crashes lose nothing for good, and every device catches up once the faults end.
- Reading scripts, and printing reports and traces.

Disks are simulated: a crash keeps exactly what NOTES.md says is saved, and never tears a write.
