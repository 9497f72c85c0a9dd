#!/bin/sh
# Output that's lost doesn't pass for a settled list, or for a conflict.
. "$(dirname "$0")/helpers.sh"

# The output for this one is a few lines, so none of it is written until the program ends.
small_conflict() {
  cat <<END
ladder shelf = 0.09 to 9.99 ending 9
product a, b, c, box on shelf
let t3 = c + t2 - a
let t2 = t1 + b
let t1 = a
a >= 1.00
b >= 2.00
c >= 3.00
box >= t2 * 90%
t3 <= 5.00
END
}

# With --all-conflicts, 800 cleared prices come before the conflict.
long_conflict() {
  awk 'BEGIN {
    print "ladder shelf = 0.09 to 9.99 ending 9\nproduct can on shelf\ncan >= 2.00\ncan <= 1.49"
    for (i = 0; i < 800; i++) print "product p" i " on shelf\nmargin p" i " >= 30% over 1.40"
  }'
}

# Runs the program wherever standard output leads, even in a pipeline, for expect_ending to check.
attempt() {
  code=0
  "$PROGRAM" "$@" 2> err || code=$?
  echo "$code" > code
}

# Takes the exit code of the last attempt, and all that it should have said on standard error.
expect_ending() {
  if [ "$(cat code)" != "$1" ] || [ "$(cat err)" != "$2" ]; then
    fail "expected exit code $1 and '$2', but got $(cat code) and '$(head -c 500 err)'"
  fi
  rm code
}

expect_lost() { expect_ending 101 "The program couldn't write its standard output."; }

a_full_disk_is_reported() {
  [ -w /dev/full ] || return 0
  { store_products; store_rules; } > settled
  attempt settled --list > /dev/full
  expect_lost

  small_conflict > store
  attempt store --list > /dev/full
  expect_lost
  attempt store --all-conflicts --list > /dev/full
  expect_lost
}

a_closed_output_is_reported() {
  small_conflict > store
  attempt store >&-
  expect_lost
}

output_that_stops_after_a_few_kb_is_reported() {
  long_conflict > store
  (trap '' XFSZ; ulimit -f 4; attempt store --all-conflicts --list > out)
  expect_lost
  expect_line '^p0 +2\.09$'
}

# A reader that stops early has lost nothing.
a_closed_pipe_ends_the_program_quietly() {
  { store_products; store_rules; } > settled
  { cat settled; store_troubles; } > troubled
  for file in settled troubled; do
    attempt "$file" --all-conflicts | head -n 1 > out
    expect_ending 141 ''
  done
}

a_closed_pipe_is_quiet_even_if_its_signal_is_ignored() {
  small_conflict > store
  trap '' PIPE
  { sleep 1; attempt store; } | true
  expect_ending 141 ''
}

a_slow_reader_gets_it_all() {
  long_conflict > store
  attempt store --all-conflicts | { sleep 3; cat; } > slow
  expect_ending 1 ''
  run 1 store --all-conflicts
  expect_same out slow
}

check a_full_disk_is_reported
check a_closed_output_is_reported
check output_that_stops_after_a_few_kb_is_reported
check a_closed_pipe_ends_the_program_quietly
check a_closed_pipe_is_quiet_even_if_its_signal_is_ignored
check a_slow_reader_gets_it_all
