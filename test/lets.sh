#!/bin/sh
# Files with 100,000 `let`s, each of which uses another.
. "$(dirname "$0")/helpers.sh"

a_percentage_keeps_its_kind() {
  awk 'BEGIN {
    print "ladder cents = 0.01 to 99.99 by 0.01\nproduct a on cents\nmargin a >= v0 over 1.00"
    for (i = 0; i < 100000; i++) print "let v" i " = 2 * v" (i + 1) " / 2"
    print "let v100000 = 20%"
  }' > store
  run 0 store --set v0=50%
  expect_line '^a +2\.00$'
  run 2 store --set v0=0.50
  grep -q 'v0 is a percentage' err || fail "it was refused for something else: $(head -c 500 err)"
}

# It's built up on either side of the `+`, and comes to 209,000.00. Each run takes about a second.
a_running_total_is_quick_in_any_order() {
  awk 'BEGIN {
    print "ladder shelf = 0.09 to 99.99 ending 9\nlet t0 = 0\nlet cap = 209000\nt100000 <= cap"
    for (i = 0; i < 100000; i++) {
      print "product p" i " on shelf\nmargin p" i " >= 30% over 1.40"
      print "let t" (i + 1) " = " (i % 2 ? "t" i " + p" i : "p" i " + t" i)
    }
  }' > store
  sort -r store > sorted
  ulimit -t 30
  run 0 store --list
  expect_count 100000 ' 2\.09$'
  run 0 sorted --list
  run 1 sorted --list --set cap=208999.99
}

check a_percentage_keeps_its_kind
check a_running_total_is_quick_in_any_order
