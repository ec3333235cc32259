#!/bin/sh
# It should cost no more to send an update that follows a long hidden history than one that doesn't,
# whatever the history's shape, and however often the update is rewritten. So each office is played
# with its shared updates before the history, and then after it. This allows three times the work.
set -eu
. "$(dirname "$0")/timing.sh"

# Prints the processor seconds for an office whose shared updates come "before" or "after" 24,000
# hidden ones. The other arguments change these settings:
#   authors, cases   how many write the history, and in how many cases
#   burst            how many of its writes are made at once
#   visible          how many other cases the readers see, each with one update
#   walls            "changed" if the readers get to their walls by a bar and an admit
seconds() {
  when=$1
  shift
  awk 'END {
    print "relay north\nrelay south"
    for (c = 0; c < cases; c++) hidden = hidden " hidden" c
    for (c = 0; c < visible; c++) open = open " open" c
    for (d = 0; d < authors; d++) print "device ann" d " at north sees checklist" hidden open
    first = walls == "changed" ? "hidden0" : "checklist"
    for (d = 0; d < 4; d++) print "device cal" d " at south sees " first open
    for (d = 0; d < 4; d++) print "bar cal" d " hidden0\nadmit cal" d " checklist"
    for (c = 0; c < visible; c++) print "write ann0 open" c " Old"
    print "write ann0 checklist Old\nsettle"

    for (d = 0; d < 4; d++) print "cut south cal" d
    for (d = 0; d < authors; d++) shared = shared "write ann" d " checklist Shared\n"
    if (when == "before") print shared
    for (i = 1; i <= 24000; i++) {
      print "write ann" i % authors " hidden" i % cases " Note"
      if (i % burst == 0) print "run 3"
    }
    if (when == "after") print shared
    for (i = 0; i < 2000; i++) print "run 1\ncrash south\nrestart south"
    print "settle"
  }' when="$when" authors=1 cases=1 burst=8 visible=0 walls=fixed "$@" /dev/null > office
  (ulimit -t 15 && play_timed) || return 1
  [ "$(sed -n '/^cal0 /,$p' out | grep -c ' checklist/ann0#2  *Shared$')" -eq 4 ]
}

status=0
for settings in \
  "cases=1" \
  "cases=500" \
  "authors=2 cases=3 burst=1" \
  "authors=4 burst=4" \
  "visible=2000" \
  "walls=changed"
do
  before=$(seconds before $settings)
  after=$(seconds after $settings) || { echo "$settings: failed, or took over 15 s"; exit 1; }
  check_growth "$settings" 3 "$before" "$after" || status=1
done

exit $status
