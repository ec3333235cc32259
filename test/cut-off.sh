#!/bin/sh
# Eight devices are cut off from an update that follows a long hidden history, and their relay
# rewrites it after each of thousands of crashes. This takes about 1 s.
set -eu

awk 'BEGIN {
  print "relay north"
  print "device ann at north sees checklist harbor"
  for (d = 0; d < 8; d++) print "device cal" d " at north sees checklist"
  for (i = 0; i < 40000; i++) print "write ann harbor Note"
  print "settle"
  for (d = 0; d < 8; d++) print "cut north cal" d
  print "write ann checklist Shared\nfaults crash 5%"
  for (i = 0; i < 40000; i++) print "write ann harbor Note\nrun 3"
  print "settle"
}' > office

(ulimit -t 10 && exec "$PROGRAM" run office > out) || { echo "failed, or took over 10 s"; exit 1; }

# The relay has every write but those that Ann tried while she was down.
refused=$(grep -c 'the device is down$' out)
tr -d , < out | grep -q "^relay north has applied $((80001 - refused)) updates$"

for d in 0 1 2 3 4 5 6 7; do
  echo "cal$d at north sees checklist"
  echo "  received  checklist/ann#1  after nothing"
  echo "  applied   checklist/ann#1  Shared"
  echo "  waiting   nothing"
  echo
done > expected
sed -n '/^cal0 /,$p' out | diff expected -
