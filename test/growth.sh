#!/bin/sh
# However far the faults leave devices behind, eight times the writes should take about eight times
# the work. Work that grew with the square would take 64 times, so this allows 20.
set -eu
. "$(dirname "$0")/timing.sh"

# Prints the processor seconds that a generated script takes to play.
seconds() {
  "$PROGRAM" generate "$@" > office
  play_timed
}

status=0
for options in \
  "--loss 0 --repeat 0 --crash 0 --delay 0" \
  "--loss 90" \
  "--loss 85 --devices 8 --cases 12 --relays 3" \
  "--crash 40" \
  "--loss 100"
do
  small=$(seconds $options --writes 2000)
  large=$(seconds $options --writes 16000)
  check_growth "$options" 20 "$small" "$large" || status=1
done

exit $status
