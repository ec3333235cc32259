# Helpers for the scripts that time the program. This has no #! line, so it isn't run as a test.

# Plays the file `office` into the file `out`, and prints the processor seconds that it took.
play_timed() {
  ("$PROGRAM" run office > out && times) > cpu || return 1
  awk -F '[ms]' 'NR == 2 { print 60 * $1 + $2 }' cpu
}

# Usage: check_growth LABEL FACTOR FIRST SECOND
# Prints two times, and fails if the second is more than FACTOR times the first. It allows an extra
# second, for runs that are too short to time well.
check_growth() {
  echo "$1: $3 s, and then $4 s"
  awk "BEGIN { exit !($4 <= $2 * $3 + 1) }"
}
