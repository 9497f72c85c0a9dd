#!/bin/sh
# A whole store of 100,000 products: its prices, its conflicts, and its list as today's.
. "$(dirname "$0")/helpers.sh"

store_settles_with_its_rules_in_either_order() {
  { store_products; store_rules; } > store
  run 0 store
  expect_line '^brand59 +1\.49$'
  without_line_numbers < out > forward

  { store_products; store_rules | sort -r; } > store
  run 0 store
  without_line_numbers < out > backward
  expect_same forward backward
}

every_conflict_is_found_in_either_order() {
  { store_products; store_rules; store_troubles; } > store
  run 1 store --all-conflicts
  expect_line '^brand59 +1\.49$'
  expect_count 5000 '^The chain that broke line'
  expect_count 10000 '^The chain that took'
  expect_count 5000 '^  line .* <= 5$'
  expect_count 35000 'no price$'  # A pack takes its family of 4 with it, and a loop has 3.
  expect_count 20000 '^Why .* is'
  without_line_numbers < out > forward

  { store_products; { store_rules; store_troubles; } | sort -r; } > store
  run 1 store --all-conflicts
  without_line_numbers < out > backward
  expect_same forward backward
}

todays_list_holds_every_price_through_a_dip_in_costs() {
  { store_products; store_rules | sort -r; } > store
  run 0 store --list
  mv out today
  sed 's| / 100$| / 103|' store > dipped
  run 0 dipped --list
  if cmp -s out today; then fail "the dip cut no price"; fi

  run 0 dipped --today today --list
  expect_same out today
  run 0 dipped --today today
  expect_count 100000 "today's price$"

  mv out forward
  sort -r today > backward
  run 0 dipped --today backward
  expect_same out forward
}

# Every price is above its ladder, and each family's pack pushes the rest of it.
only_the_ladders_where_trouble_starts_are_named() {
  { store_products; store_rules | sort -r; } > store
  run 0 store --list
  sed 's/ .*/ 100.00/' out > today
  run 1 store --today today --all-conflicts
  expect_count 100000 'no price$'
  expect_count 25000 '^The chain that took'
  expect_count 25000 '^The chain that took pack'
}

check store_settles_with_its_rules_in_either_order
check every_conflict_is_found_in_either_order
check todays_list_holds_every_price_through_a_dip_in_costs
check only_the_ladders_where_trouble_starts_are_named
