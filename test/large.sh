#!/bin/sh
# Plays a large generated script through the built program. No device's report may name a case that
# it can't see, and at the end each must have applied every update in its cases.
set -eu

"$PROGRAM" generate --relays 3 --devices 20 --cases 30 --writes 5000 > office
"$PROGRAM" run - < office > out

awk '
  function fail(why) { print why; failed = 1; exit 1 }

  FILENAME == "office" {
    if ($1 == "device") { devices[$2] = 1; for (i = 6; i <= NF; i++) sees[$2, $i] = 1 }
    if ($1 == "write") written[$3]++
    next
  }

  /the device is down$/ { sub(/:/, "", $6); written[$6]--; next }
  /^== Tick/ { reports++ }
  /^[^ ]/ { device = ($1 in devices) ? $1 : ""; next }
  NF == 0 || device == "" { next }
  /^  [a-z]/ { section = $1 }
  {
    for (i = 1; i <= NF; i++) {
      if (split($i, id, "/") == 2 && !((device, id[1]) in sees)) fail(device " was shown " $i)
    }
    if (reports == 2 && section == "applied") applied[device]++
  }

  END {
    if (failed) exit 1
    for (device in devices) {
      expected = 0
      for (name in written) if ((device, name) in sees) expected += written[name]
      if (expected == 0 || applied[device] != expected) {
        fail(device " applied " applied[device] " of " expected " updates")
      }
    }
  }
' office out
