#!/bin/sh
# Eight devices go on writing while they catch up on a long backlog, so each of their updates
# follows one that's far back in the relay's history. This takes about 2 s.
set -eu

awk 'BEGIN {
  print "relay hub"
  print "device ann at hub sees checklist"
  for (d = 1; d <= 8; d++) print "device late" d " at hub sees checklist"
  for (d = 1; d <= 8; d++) print "cut hub late" d
  for (i = 0; i < 32000; i++) print "write ann checklist Early"
  print "run 2100"
  print "heal"
  for (i = 0; i < 1000; i++) {
    print "run 2"
    for (d = 1; d <= 8; d++) print "write late" d " checklist Late"
  }
  print "settle"
}' > office

(ulimit -t 15 && exec "$PROGRAM" run office > out) || { echo "failed, or took over 15 s"; exit 1; }

# Each of the nine devices has applied all 40,000 updates.
[ "$(grep -c -e ' Early$' -e ' Late$' out)" -eq 360000 ]
