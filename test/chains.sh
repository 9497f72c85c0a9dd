#!/bin/sh
# Chains in runs of very many pushes, or of pushes that read very many prices.
. "$(dirname "$0")/helpers.sh"

# This loop takes ten million pushes to run off its ladder.
runaway_loop() {
  printf 'ladder cents = 0.00 to 100000.00 by 0.01\nproduct a, b on cents\na > b\nb > a\n'
}

shelf() { echo 'ladder shelf = 0.09 to 9.99 ending 9'; }

# These two go on a ladder named shelf, and settle after a long chain that starts from the margin.
own_and_brand() {
  echo 'product own, brand on shelf'
  echo 'margin own >= 30% over 1.40'
  echo 'brand >= own + 0.30'
  echo 'own >= brand * 95%'
}

# None of a category of this many products may be below 90% of its average.
category() {
  awk -v n="$1" 'BEGIN {
    print "ladder shelf = 0.09 to 99.99 ending 9"
    for (i = 0; i < n; i++) {
      print "product p" i " on shelf\nmargin p" i " >= 30% over " (i * 37 % 870 + 30) " / 100"
      print "p" i " >= avg * 90%"
      sum = sum (i ? " + p" : "p") i
    }
    print "let avg = (" sum ") / " n
  }'
}

# A hamper of 50 products, with a voucher worth this share of it, takes two pushes for each cent.
hamper() {
  awk -v share="$1" 'BEGIN {
    for (i = 0; i < 50; i++) { names = names (i ? ", p" : "p") i; sum = sum (i ? " + p" : "p") i }
    print "ladder shelf = 0.09 to 99.99 ending 9\nladder cents = 0.01 to 9999.99 by 0.01"
    print "product " names " on shelf\nproduct hamper, voucher on cents"
    print "hamper >= voucher + (" sum ") / 450\nvoucher >= hamper * " share
  }'
}

pushes_below() { sed -n "/^$1/,\$ s/line [0-9]*: /line: /p"; }

# The pushes below this heading in `out` are those that own has in a store with nothing else.
expect_whole_chain_of_own() {
  { shelf; own_and_brand; } | "$PROGRAM" - --why own > alone || fail "own didn't settle by itself"
  pushes_below Why < alone > expected
  pushes_below "$1" < out > shown
  expect_same expected shown
  expect_line 'margin own'
}

a_chain_of_100000_products_is_shown_whole() {
  awk 'BEGIN {
    print "ladder cents = 0.00 to 1000.00 by 0.01\nproduct p0 on cents"
    for (i = 1; i <= 100000; i++) print "product p" i " on cents\np" i " > p" (i - 1)
  }' > store
  run 0 store --why p100000
  expect_line '^Why p100000 is 1000\.00:$'
  expect_count 100000 'rises to'
}

a_loop_of_ten_million_pushes_has_a_short_chain() {
  runaway_loop > store
  run 1 - < store
  expect_line 'which stops at 100000\.00$'
  [ "$(wc -l < out)" -lt 30 ] || fail "expected under 30 lines, but got $(wc -l < out)"

  # That's more than the log has room for, so the chain skips up from the foot of the ladder.
  expect_line '^  b  starts at +0\.00 '
  expect_line '^  b  climbs to +99999\.92 +\.\.\. by 4,999,996 more pushes'
}

a_runaway_loop_costs_a_cleared_product_none_of_its_chain() {
  { runaway_loop; shelf; own_and_brand; } > store
  run 1 store --all-conflicts --why own
  expect_whole_chain_of_own Why
}

wide_rules_cost_another_product_none_of_its_chain() {
  { category 1000; own_and_brand; } > store
  run 0 store --why own
  expect_line '^p0 +8\.19$'
  expect_whole_chain_of_own Why
}

wide_rules_cost_a_broken_ceiling_none_of_its_chain() {
  { hamper 99.999%; own_and_brand; echo 'own <= 4.99'; } > store
  run 1 store --all-conflicts --why p0
  expect_line '^hamper +1000\.00$'
  expect_whole_chain_of_own 'The chain that broke'
  run 1 store
  expect_line '^  own    rises to   2\.09  line 8: margin own'
}

# This takes some 999,960 pushes.
the_log_lasts_for_a_million_pushes() {
  { hamper '499950 / 499951'; own_and_brand; } > store
  run 0 store --why own
  expect_line '^hamper +4999\.51$'
  expect_whole_chain_of_own Why
}

# The checksum is of the program's own output, 7 million rows, as of commit 1b26eca. That was
# compared with the output of the slow tracing before it, which looked at every input of every push.
# Only the chains of own and brand differed, since those had lost their beginnings. If the output is
# meant to change, compare the old and the new in the same way before you take a new checksum.
every_chain_of_a_large_category_is_printed_in_seconds() {
  { category 2000; own_and_brand; } > store
  (ulimit -t 40; "$PROGRAM" store) | cksum > out
  expect_line '^2629006885 514554085$'
}

check a_chain_of_100000_products_is_shown_whole
check a_loop_of_ten_million_pushes_has_a_short_chain
check a_runaway_loop_costs_a_cleared_product_none_of_its_chain
check wide_rules_cost_another_product_none_of_its_chain
check wide_rules_cost_a_broken_ceiling_none_of_its_chain
check the_log_lasts_for_a_million_pushes
check every_chain_of_a_large_category_is_printed_in_seconds
