#!/bin/sh
# One lost update keeps every author's writes waiting at a relay. Eight times the writes, or eight
# times the authors, should take about eight times the work. The square is 64, so this allows 32.
set -eu
. "$(dirname "$0")/timing.sh"

# Prints the processor seconds for this many authors, who each fill their 32 places, and then make
# this many more writes between them.
seconds() {
  awk -v authors="$1" -v writes="$2" 'BEGIN {
    print "relay north"
    print "relay south"
    for (d = 0; d < authors; d++) print "device d" d " at north sees checklist case" d
    print "lose checklist/d0#1 to south"
    print "write d0 checklist Lost"
    print "run 3"
    for (i = 0; i < 32 * authors + writes; i++) {
      print "write d" i % authors " case" i % authors " Stuck"
      if (i < 32 * authors) continue
      print "run 1"
      if (i % 50 == 0) print "crash north\nrestart north"
    }
    print "settle"
  }' > office
  play_timed || return 1
  tr -d , < out | grep -q "^relay south has applied $((32 * $1 + $2 + 1)) updates$"
}

compare() {
  small=$(seconds $1)
  large=$(seconds $2)
  check_growth "$1 against $2" 32 "$small" "$large"
}

compare "5 4000" "5 32000"
compare "25 600" "200 600"
