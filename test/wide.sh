#!/bin/sh
# Printing every chain should take time in step with the rows, however many products the rules read.
# Each of these stores takes two seconds or so, and has ten times that.
. "$(dirname "$0")/helpers.sh"

expect_quick() {
  (ulimit -t 20; run 0 "$@")
  rows=$(wc -l < out)
  [ "$rows" -ge 500000 ] || fail "$*: expected 500,000 rows at least, but got $rows"
}

# Each product is held above the average of its category, and above that of them all. A rule may
# also read a product of its own, and other products may be declared in between.
averages() {
  echo "$*" | awk '{
    n = $1; categories = $2; has_own = $3; between = $4; share = $5 "%"
    print "ladder shelf = 0.09 to 99.99 ending 9"
    for (i = 0; i < n; i++) {
      c = i % categories
      print "product p" i " on shelf\nmargin p" i " >= 30% over " (i * 37 % 870 + 30) " / 100"
      print "p" i " >= (total" c " / " (int(n / categories) + 1) (has_own ? " + tag" i " / 100" : "") ") * " share
      if (categories > 1) print "p" i " >= total / " n " * " share
      if (has_own) print "product tag" i " on shelf\ntag" i " >= p" i " / 4"
      for (j = 0; j < between; j++) print "product other" i "_" j " on shelf"
      sums[c] = sums[c] " + p" i
    }
    for (c = 0; c < categories; c++) { print "let total" c " = 0" sums[c]; all = all " + total" c }
    print "let total = 0" all
  }' | awk 'BEGIN { srand(1) } { print rand(), $0 }' | sort -n | cut -d ' ' -f 2-
}

chains_through_averages_are_quick() {
  for shape in '1000 1 0 0 90' '1000 2 0 0 90' '700 1 1 0 90' '1000 1 0 100 90' '500 3 1 5 98'; do
    averages "$shape" > "$shape"
    expect_quick "$shape"
  done
  expect_quick '500 3 1 5 98' --all-conflicts
}

# 20,000 products rest on a loop of 200,000 pushes, and some on a loop of their own too.
chains_that_rest_on_one_long_loop_share_it() {
  awk 'BEGIN {
    print "ladder cents = 0.01 to 1999.99 by 0.01"
    for (i = 0; i < 20000; i += 8) {
      print "product bow" i ", box" i " on cents\nbow" i " > box" i "\nbox" i " >= bow" i " * 99%"
      print "tag" i " >= box" i " + 0.10"
    }
    print "product hamper, voucher on cents"
    for (i = 0; i < 10; i++) { print "product p" i " on cents"; sum = sum " + p" i }
    print "hamper >= voucher + (0" sum ") / 10\nvoucher >= hamper * 99.999%"
    for (i = 0; i < 20000; i++) {
      print "product tag" i ", gift" i " on cents\ntag" i " >= 1.00\ngift" i " >= hamper + tag" i
    }
  }' > store
  expect_quick store
  expect_line '^gift19999 +1001\.00$'
}

# 300 products are in a loop of 600,000 pushes.
chains_of_the_products_in_a_long_loop_share_it() {
  awk 'BEGIN {
    print "ladder cents = 0.01 to 99.99 by 0.01"
    for (i = 0; i < 300; i++) {
      print "product p" i " on cents\np" i " >= (total - p" i ") / 299 * 99.97%"
      sum = sum " + p" i
    }
    print "let total = 0" sum " + 299 * 0.01"
  }' > store
  expect_quick store
}

check chains_through_averages_are_quick
check chains_that_rest_on_one_long_loop_share_it
check chains_of_the_products_in_a_long_loop_share_it
