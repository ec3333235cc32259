# Reviews

## 2027-01-08, at 8683587

Two bugs, one of speed and one of printing. I found no leak, wrong order, lost update or panic.

### What I tried
- 6,000 random scripts through the built program, with replies, bars, admits, long backlogs and
  every kind of fault. A separate model checked each refusal, each message to a device, the order
  applied and each device's part of every report. They all agreed, and fell silent after `settle`.
- Odd spaces, control characters, look-alike names, text that resembles a command or a mark, odd and
  huge numbers, an empty script, bad UTF-8, a folder, a full disk, and the report fed back in.
- Fourteen shapes of large script at two sizes, such as a chain of 40,000 replies, a barred backlog,
  an admit to a long history, 40,000 cases and a 1 MB note.

### Bugs
**1. Time grows with the square of the writes when devices are cut off and nodes crash.** Eight
devices that can't see Harbor are cut off. Ann writes one shared update, and works on in Harbor.

    awk -v n=40000 'BEGIN {
      print "relay north\ndevice ann at north sees checklist harbor"
      for (d = 0; d < 8; d++) print "device cal" d " at north sees checklist"
      for (i = 0; i < n; i++) print "write ann harbor Note"
      print "settle"
      for (d = 0; d < 8; d++) print "cut north cal" d
      print "write ann checklist Shared\nfaults crash 5%"
      for (i = 0; i < n; i++) print "write ann harbor Note\nrun 3"
      print "settle" }' | tmp/main run - > /dev/null

It should take about a second. README.md says that a run's time grows in step with its writes, even
when a link is stuck, and this takes under 0.5 s without the cuts, the crashes or the shared update.
It took 71 s of processor time (17 s with `crash 1%`). Eight times the writes took 52 times as long,
where test/growth.sh allows 20:

| n | 5,000 | 10,000 | 20,000 | 40,000 |
|-|-|-|-|-|
| Seconds | 1.4 | 5.0 | 19 | 71 |

**2. A tab in an update's text is printed as `�` (minor).**

    printf 'relay north\ndevice ann at north sees checklist\nwrite ann checklist Hearing:\t9am\n' |
      tmp/main run - --trace

It should show a tab, or at least blank space. README.md says "Text is printed as it was typed", and
a tab is accepted as a space between a command's words. The trace and the report both have
`Hearing:�9am`, with exit code 0. Replacing escapes is clearly meant, but no document mentions it.

### Gaps for the owner to decide
README.md or NOTES.md names each of these, and I saw each happen. I've left out the limits that the
owner has already decided. Ann sees checklist and harbor.

- **Should typed text be able to pass for a mark?** `write ann checklist re checklist/ann#1: No` has
  the very row under `applied` that a reply would. And for Cal, who can't see Harbor,
  `reply ann checklist to harbor/ann#1 re checklist/ann#1: I will` seems to answer the wrong update.
  `received` doesn't always settle it: an author's own writes aren't there, and a real reply shows
  no mark there if its first copy came before an admit.
- **Should an admit bring the marks that were withheld?** After
  `reply ann checklist to harbor/ann#1 I will`, `settle`, `admit cal harbor`, `settle`, Cal has the
  question and a bare `I will`, for good. Whoever takes a case over can't tell what was answered.
- **Should a bar hide the marks that name the case?** If Cal had applied that reply with its mark,
  then after `bar cal harbor` his checklist still reads `re harbor/ann#1: I will`.
- **Should the trace say what a change of walls drops?** Cal holds `checklist/ann#1` for a lost
  `harbor/ann#1`, and is cut off and then barred from Harbor. He has received the checklist update
  and lacks nothing that he can see, but it's neither applied nor waiting until the cut heals.
- **Should look-alike names be refused?** `sees checklist， harbor` (a full-width comma) silently
  keeps a device from the checklist, as does a zero-width space in the name. If two `device` lines
  encode the ñ of `Peña` differently, a `bar` with one form silently misses the device that has the
  other, which goes on writing there.
