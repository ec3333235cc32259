#!/bin/sh
# Output that can't be written ends the program with exit code 3.
set -u

if [ ! -w /dev/full ]; then
  echo "this machine has no /dev/full" > "$SKIP_FILE"
  exit 0
fi

echo "relay north" | "$PROGRAM" run - > /dev/full 2> errors
[ $? -eq 3 ] && grep -q "the output is incomplete" errors
