#!/bin/sh
# The examples in README.md run as they're shown.
. "$(dirname "$0")/helpers.sh"
project=$(cd "$(dirname "$0")/.." && pwd)

# Prints the indented blocks whose first line matches, without their indent or their blank lines.
blocks_starting() {
  awk -v first="$1" '
    /^$/ { next }
    !/^    / { is_inside = 0; is_wanted = 0; next }
    { line = substr($0, 5) }
    !is_inside { is_inside = 1; is_wanted = line ~ first }
    is_wanted { print line }
  ' "$project/README.md"
}

each_command_prints_what_is_shown() {
  mkdir out
  ln -s "$PROGRAM" out/prices
  cp -R "$project/examples" .
  blocks_starting '^[$] ' > shown
  grep -q '^[$] out/prices' shown || fail "found no examples"
  sed -n 's/^[$] //p' shown | while read -r command; do
    echo "\$ $command"
    sh -c "$command" < /dev/null 2>&1 | sed '/^$/d'
  done > printed
  expect_same shown printed
}

the_sample_pricing_file_settles() {
  blocks_starting '^ladder ' > store
  run 0 store
}

check each_command_prints_what_is_shown
check the_sample_pricing_file_settles
