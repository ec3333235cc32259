# Reviews

## 2027-01-08, at 8683587

Two bugs, one of speed and one of printing. I found no leak, wrong order, lost update or panic.

### What I tried
- 6,000 random scripts through the built program, with replies, bars, admits, long backlogs and
  every kind of fault. A separate model checked each refusal, each message to a device, the order
  applied and each device's part of every report. They all agreed, and fell silent after `settle`.
- Odd spaces, control characters, look-alike names, text that resembles a command or a mark, odd and
  huge numbers, an empty script, bad UTF-8, a folder, a full disk, and the report fed back in.
- Fourteen shapes of large script at two sizes, such as a chain of 40,000 replies, a barred backlog,
  an admit to a long history, 40,000 cases and a 1 MB note.

### Bugs
**1. Time grows with the square of the writes when devices are cut off and nodes crash.** Eight
devices that can't see Harbor are cut off. Ann writes one shared update, and works on in Harbor.

    awk -v n=40000 'BEGIN {
      print "relay north\ndevice ann at north sees checklist harbor"
      for (d = 0; d < 8; d++) print "device cal" d " at north sees checklist"
      for (i = 0; i < n; i++) print "write ann harbor Note"
      print "settle"
      for (d = 0; d < 8; d++) print "cut north cal" d
      print "write ann checklist Shared\nfaults crash 5%"
      for (i = 0; i < n; i++) print "write ann harbor Note\nrun 3"
      print "settle" }' | tmp/main run - > /dev/null

It should take about a second. README.md says that a run's time grows in step with its writes, even
when a link is stuck, and this takes under 0.5 s without the cuts, the crashes or the shared update.
It took 71 s of processor time (17 s with `crash 1%`). Eight times the writes took 52 times as long,
where test/growth.sh allows 20:

| n | 5,000 | 10,000 | 20,000 | 40,000 |
|-|-|-|-|-|
| Seconds | 1.4 | 5.0 | 19 | 71 |

**2. A tab in an update's text is printed as `�` (minor).**

    printf 'relay north\ndevice ann at north sees checklist\nwrite ann checklist Hearing:\t9am\n' |
      tmp/main run - --trace

It should show a tab, or at least blank space. README.md says "Text is printed as it was typed", and
a tab is accepted as a space between a command's words. The trace and the report both have
`Hearing:�9am`, with exit code 0. Replacing escapes is clearly meant, but no document mentions it.

### Gaps for the owner to decide
README.md or NOTES.md names each of these, and I saw each happen. I've left out the limits that the
owner has already decided. Ann sees checklist and harbor.

- **Should typed text be able to pass for a mark?** `write ann checklist re checklist/ann#1: No` has
  the very row under `applied` that a reply would. And for Cal, who can't see Harbor,
  `reply ann checklist to harbor/ann#1 re checklist/ann#1: I will` seems to answer the wrong update.
  `received` doesn't always settle it: an author's own writes aren't there, and a real reply shows
  no mark there if its first copy came before an admit.
- **Should an admit bring the marks that were withheld?** After
  `reply ann checklist to harbor/ann#1 I will`, `settle`, `admit cal harbor`, `settle`, Cal has the
  question and a bare `I will`, for good. Whoever takes a case over can't tell what was answered.
- **Should a bar hide the marks that name the case?** If Cal had applied that reply with its mark,
  then after `bar cal harbor` his checklist still reads `re harbor/ann#1: I will`.
- **Should the trace say what a change of walls drops?** Cal holds `checklist/ann#1` for a lost
  `harbor/ann#1`, and is cut off and then barred from Harbor. He has received the checklist update
  and lacks nothing that he can see, but it's neither applied nor waiting until the cut heals.
- **Should look-alike names be refused?** `sees checklist， harbor` (a full-width comma) silently
  keeps a device from the checklist, as does a zero-width space in the name. If two `device` lines
  encode the ñ of `Peña` differently, a `bar` with one form silently misses the device that has the
  other, which goes on writing there.

## 2027-01-08, a second review, at 7da0857

Three more bugs, two of speed and one of printing. I too found no leak, wrong order, lost update or
panic. The code hasn't changed since the review above, so its bugs and gaps are still open.

### What I tried
- 1,500 random scripts without replies, and 1,500 without changes of walls either, with up to seven
  relays. Each traced exactly as it did before those were added. Two large ones ran about as fast.
- 1,500 with both, each rewritten with CR LF and tabs, with `run` split into single ticks, with every
  other command but a write or a reply given twice, and with `show` after each step. No run changed.
- The measured rates of loss, repeats and crashes, and the lengths of delays and outages. All right.
- A script cut short at every byte, given twice, in UTF-16, and read through a link or a slow pipe.
  Commands used as names, direction marks, and the edges of `generate`'s options.
- Wide offices (5,000 devices, 100 relays, 200 authors at once), long delays, large notes on a stuck
  link, 2,000 changes of walls, and many `lose` and `cut` lines.

### Bugs
**3. Time grows with the square of the writes when a script loses each one by name.** This keeps all
of Ann's Harbor notes from the south relay, with four devices and no random faults.

    awk -v n=40000 'BEGIN {
      print "relay north\nrelay south\ndevice ann at north sees checklist harbor"
      print "device bo at north sees checklist harbor\ndevice eve at north sees checklist"
      print "device cal at south sees checklist"
      for (i = 1; i <= n; i++) print "lose harbor/ann#" i " to south"
      for (i = 1; i <= n; i++) print "write ann harbor Note\nwrite eve checklist Item\nrun 3"
      print "settle" }' | tmp/main run - > /dev/null

It should take about 2 s, as it does with just the first 32 `lose` lines, for the very same output.
README.md says that time grows in step with the writes, even when a link is stuck. It took 91 s of
processor time, which is 150 times as long as with an eighth of the writes:

| n | 5,000 | 10,000 | 20,000 | 40,000 |
|-|-|-|-|-|
| Seconds | 0.6 | 2.6 | 17 | 91 |

A script that repeats the same `cut` before each write slows too: 0.5 s for 5,000 writes, and 41 s
for 40,000.

**4. A wide office takes over a minute, with no faults at all, when many people write at once after
a long hidden history.** Ann writes 80,000 notes that only she sees, and one that 100 others see.
Those 100 each write once in the checklist, which another 100 also read.

    awk -v n=100 'BEGIN {
      print "relay north\ndevice ann at north sees harbor orchard"
      for (d = 0; d < n; d++) print "device bo" d " at north sees checklist orchard"
      for (d = 0; d < n; d++) print "device cal" d " at north sees checklist"
      for (i = 0; i < 80000; i++) print "write ann harbor Note"
      print "write ann orchard Note\nsettle"
      for (d = 0; d < n; d++) print "write bo" d " checklist Item"
      print "settle" }' | tmp/main run - > /dev/null

It should take a second or two. It takes 0.6 s if Ann writes the Orchard note first, when everyone
else's report is the same, and 2 s with `run 3` after each checklist write. None of README.md's
limits covers it. It took 84 s (19 s for n=50, and 7 s for n=25). It resembles bug 1 but needs no
cut or crash, so try both after a fix.

**5. An invisible direction mark makes the report print another case's identifier (minor).** Pasted
text can carry U+200E or U+200F, and a name may contain them.

    m=$(printf '\342\200\216')
    printf '%s\n' 'relay north' "device ann at north sees checklist harbor harbor$m" \
      'write ann harbor Plead guilty?' "write ann harbor$m Lunch?" \
      "reply ann checklist to harbor$m/ann#1 Yes" | tmp/main run -

It should refuse the name, or print the two cases differently. Rule 9 says that a reply is never
shown as answering another update. Only the heading tells them apart, and the exit code is 0:

    ann at north sees checklist, harbor, harbor�
      received  nothing
      applied   harbor/ann#1     Plead guilty?
                harbor/ann#1     Lunch?
                checklist/ann#1  re harbor/ann#1: Yes

In an update's text, such as a pasted date, the same mark is `�` in the trace and is left out of the
report, though README.md says that text is printed as typed.

### Gaps for the owner to decide
- **Should a stray word after `sees` be able to take a wall down?** Scripts don't declare their
  cases, so `device cal at north sees all except harbor` gives Cal three cases, and he's sent every
  Harbor note without a warning. The limit was decided for a misspelling, which only keeps him out.
- **Is a lossy run's cost in a wide office acceptable?** README.md says that it grows with the
  authors. The script from `generate --devices 100 --writes 3000 --loss 90` took 132 s to play,
  against 3 s at the default loss.
