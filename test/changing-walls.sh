#!/bin/sh
# With twenty changes of walls, eight times the writes should take about eight times the work. Work
# that grew with the square would take 64 times, so this allows 20.
set -eu
. "$(dirname "$0")/timing.sh"

# Prints the processor seconds that `office` takes to play, and checks that its walls did change.
seconds() {
  play_timed || return 1
  [ "$(grep -c -e ' is barred from ' -e ' is admitted to ' out)" -eq 20 ]
}

# A generated day, in which each device in turn changes sides of a wall.
busy_day() {
  writes=$1
  shift
  "$PROGRAM" generate --writes "$writes" "$@" | awk -v gap=$((writes / 20)) '
    { print }
    $1 == "device" { names[count++] = $2; for (i = 6; i <= NF; i++) sees[$2, $i] = 1 }
    $1 == "write" && ++written % gap == 0 {
      name = names[changes % count]
      wall = ++changes % 3 ? "harbor" : "checklist"
      print (sees[name, wall] ? "bar" : "admit"), name, wall
      sees[name, wall] = !sees[name, wall]
    }' > office
  seconds
}

# Dee is admitted to nineteen cases whose only updates are far behind everything else, and Cal is
# barred with a long backlog of his own writes.
old_history() {
  awk -v writes="$1" 'BEGIN {
    print "relay north"
    for (c = 0; c < 19; c++) cases = cases " case" c
    print "device ann at north sees checklist harbor" cases
    print "device cal at north sees checklist harbor"
    print "device dee at north sees checklist"
    for (c = 0; c < 19; c++) print "write ann case" c " Old\nadmit dee case" c
    print "cut north cal"
    for (i = 0; i < writes / 2; i++) print "write cal harbor Sealed"
    print "bar cal harbor\nheal"
    for (i = 0; i < writes / 2; i++) print "write " (i % 2 ? "ann" : "dee") " checklist New\nrun 1"
    print "settle"
  }' > office
  seconds
}

compare() {
  day=$1
  shift
  small=$($day 2000 "$@")
  large=$($day 16000 "$@")
  check_growth "$day $*" 20 "$small" "$large"
}

compare busy_day --devices 8
compare busy_day --loss 85
compare busy_day --loss 100
compare old_history
