#!/bin/sh
# A hundred people write at once after a long hidden history, and another hundred read them. This
# takes about 1 s.
set -eu

awk 'BEGIN {
  print "relay north"
  print "device ann at north sees harbor orchard"
  for (d = 0; d < 100; d++) print "device bo" d " at north sees checklist orchard"
  for (d = 0; d < 100; d++) print "device cal" d " at north sees checklist"
  for (i = 0; i < 80000; i++) print "write ann harbor Note"
  print "write ann orchard Note\nsettle"
  for (d = 0; d < 100; d++) print "write bo" d " checklist Item"
  print "settle"
}' > office

(ulimit -t 10 && exec "$PROGRAM" run office > out) || { echo "failed, or took over 10 s"; exit 1; }

# Each cal has received and applied the 100 checklist updates, and waits for nothing.
sed -n '/^cal0 /,$p' out > cals
[ "$(grep -c ' checklist/bo[0-9]*#1  *after nothing$' cals)" -eq 10000 ]
[ "$(grep -c ' checklist/bo[0-9]*#1  *Item$' cals)" -eq 10000 ]
[ "$(grep -c '#' cals)" -eq 20000 ]
[ "$(grep -c '^  waiting   nothing$' cals)" -eq 100 ]
