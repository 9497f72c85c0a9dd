#!/bin/sh
# Runs the built program, $PROGRAM, on inputs that are too large for the simulated tests.
set -eu

# Prices a file into `out`, and checks the exit code.
run() {
  expected_code=$1
  shift
  code=0
  "$PROGRAM" "$@" > out 2> err || code=$?
  if [ "$code" != "$expected_code" ]; then
    echo "$*: expected exit code $expected_code, but got $code: $(head -c 500 err)"
    exit 1
  fi
}

expect_line() {
  grep -qE -- "$1" out || { echo "expected '$1', but got: $(head -n 30 out)"; exit 1; }
}

# A whole store of 100,000 products, whose list is the same with the rules turned upside down.
awk 'BEGIN {
  print "ladder shelf = 0.09 to 99.99 ending 9"
  for (i = 0; i < 25000; i++) print "product own" i ", twin" i ", brand" i ", pack" i " on shelf"
}' > products
awk 'BEGIN {
  for (i = 0; i < 25000; i++) {
    print "margin own" i " >= 30% over " (i % 900 + 1) " / 100"
    print "margin pack" i " >= 40% over 4 * " (i % 900 + 1) " / 100"
    print "twin" i " = own" i
    print "brand" i " >= twin" i " + 0.30"
    print "pack" i " / 4 <= own" i " * 90%"
  }
}' > rules
cat products rules > store
run 0 store
expect_line '^brand59 +1\.49$'
sed 's/line [0-9]*:/line:/' out > forward
sort -r rules | cat products - > store
run 0 store
sed 's/line [0-9]*:/line:/' out | cmp - forward

# The same store with 15,000 conflicts: ceilings, ladders, and loops that run away.
awk 'BEGIN {
  for (i = 0; i < 25000; i += 5) {
    print "brand" i " <= 0.29"
    print "pack" (i + 1) " >= 200\npack" (i + 1) " + own" (i + 2) " <= 5"
    print "own" (i + 3) " >= brand" (i + 3)
  }
}' > troubles
cat products rules troubles > troubled
run 1 troubled --all-conflicts
expect_line '^brand59 +1\.49$'
[ "$(grep -c '^The chain that broke line' out)" = 5000 ]
[ "$(grep -c '^The chain that took' out)" = 10000 ]
[ "$(grep -c '^  line .* <= 5$' out)" = 5000 ]
[ "$(grep -c 'no price$' out)" = 35000 ]  # A pack takes its family of 4 with it, and a loop has 3.
[ "$(grep -c '^Why .* is' out)" = 20000 ]
sed 's/line [0-9]*:/line:/' out > forward
sort -r rules troubles | cat products - > troubled
run 1 troubled --all-conflicts
sed 's/line [0-9]*:/line:/' out | cmp - forward

# The store's own list holds every price through a dip in costs, whatever order it's in.
run 0 store --list
mv out today
sed 's| / 100$| / 103|' store > dipped
run 0 dipped --list
if cmp -s out today; then
  echo "the dip cut no price"
  exit 1
fi
run 0 dipped --today today --list
cmp out today
run 0 dipped --today today
[ "$(grep -c "today's price$" out)" = 100000 ]
mv out forward
sort -r today > backward
run 0 dipped --today backward
cmp out forward

# Every price is above its ladder, but the trouble only starts at the pack in each family.
sed 's/ .*/ 100.00/' today > too_dear
run 1 store --today too_dear --all-conflicts
[ "$(grep -c 'no price$' out)" = 100000 ]
[ "$(grep -c '^The chain that took' out)" = 25000 ]
[ "$(grep -c '^The chain that took pack' out)" = 25000 ]

# One chain that's 100,000 pushes long.
awk 'BEGIN {
  print "ladder cents = 0.00 to 1000.00 by 0.01\nproduct p0 on cents"
  for (i = 1; i <= 100000; i++) print "product p" i " on cents\np" i " > p" (i - 1)
}' > chain
run 0 chain --why p100000
expect_line '^Why p100000 is 1000\.00:$'
[ "$(grep -c 'rises to' out)" = 100000 ]

# A percentage keeps its kind through 100,000 lets, each of which uses the one below it.
awk 'BEGIN {
  print "ladder cents = 0.01 to 99.99 by 0.01\nproduct a on cents\nmargin a >= v0 over 1.00"
  for (i = 0; i < 100000; i++) print "let v" i " = 2 * v" (i + 1) " / 2"
  print "let v100000 = 20%"
}' > lets
run 0 lets --set v0=50%
expect_line '^a +2\.00$'
run 2 lets --set v0=0.50
grep -q 'v0 is a percentage' err

# A total of 100,000 products that's built up a line at a time, on either side of the `+` and in any
# order, takes about a second. Each comes to 209,000.00.
awk 'BEGIN {
  print "ladder shelf = 0.09 to 99.99 ending 9\nlet t0 = 0\nlet cap = 209000\nt100000 <= cap"
  for (i = 0; i < 100000; i++) {
    print "product p" i " on shelf\nmargin p" i " >= 30% over 1.40"
    print "let t" (i + 1) " = " (i % 2 ? "t" i " + p" i : "p" i " + t" i)
  }
}' > total
sort -r total > sorted
(
  ulimit -t 30
  run 0 total --list
  [ "$(grep -c ' 2\.09$' out)" = 100000 ]
  run 0 sorted --list
  run 1 sorted --list --set cap=208999.99
)

# A loop that takes ten million pushes to run off its ladder still has a short explanation.
printf 'ladder cents = 0.00 to 100000.00 by 0.01\nproduct a, b on cents\na > b\nb > a\n' > loop
run 1 - < loop
expect_line 'which stops at 100000\.00$'
[ "$(wc -l < out)" -lt 30 ]

# That's more than the history has room for, so the chain skips up from the foot of the ladder.
expect_line '^  b  starts at +0\.00 '
expect_line '^  b  climbs to +99999\.92 +\.\.\. by 4,999,996 more pushes'

# That loop doesn't cost a cleared product the start of its own long chain.
cat > settling <<END
ladder shelf = 0.09 to 9.99 ending 9
product own, brand on shelf
margin own >= 30% over 1.40
brand >= own + 0.30
own >= brand * 95%
END
run 0 settling --why own
sed -n '/^Why/,$ s/line [0-9]*:/line:/p' out > alone
cat loop settling > both
run 1 both --all-conflicts --why own
sed -n '/^Why/,$ s/line [0-9]*:/line:/p' out | cmp - alone
expect_line 'margin own'

# Nor do rules that read many products. None of a category may be below 90% of its average.
category() {
  awk -v n="$1" 'BEGIN {
    print "ladder shelf = 0.09 to 99.99 ending 9"
    for (i = 0; i < n; i++) {
      print "product p" i " on shelf\nmargin p" i " >= 30% over " (i * 37 % 870 + 30) " / 100"
      print "p" i " >= avg * 90%"
      sum = sum (i ? " + p" : "p") i
    }
    print "let avg = (" sum ") / " n
  }'
  sed 1d settling
}
category 1000 > averaged
run 0 averaged --why own
expect_line '^p0 +8\.19$'
sed -n '/^Why/,$ s/line [0-9]*:/line:/p' out | cmp - alone

# All the chains of 2,000 such products take seconds, and no row is left out.
category 2000 > averaged
(ulimit -t 40; "$PROGRAM" averaged) | cksum > out
expect_line '^2629006885 514554085$'

# A hamper of 50 products climbs by two pushes for each cent of its price.
hamper() {
  awk -v share="$1" 'BEGIN {
    for (i = 0; i < 50; i++) { names = names (i ? ", p" : "p") i; sum = sum (i ? " + p" : "p") i }
    print "ladder shelf = 0.09 to 99.99 ending 9\nladder cents = 0.01 to 9999.99 by 0.01"
    print "product " names " on shelf\nproduct hamper, voucher on cents"
    print "hamper >= voucher + (" sum ") / 450\nvoucher >= hamper * " share
  }'
  sed 1d settling
}
{ hamper 99.999%; echo 'own <= 4.99'; } > capped
run 1 capped --all-conflicts --why p0
expect_line '^hamper +1000\.00$'
sed -n '/^The chain that broke/,$ s/line [0-9]*: /line: /p' out | cmp - alone
run 1 capped
expect_line '^  own    rises to   2\.09  line 8: margin own'

# That holds up to a million pushes, and this is some 999,960.
hamper '499950 / 499951' > tall
run 0 tall --why own
expect_line '^hamper +4999\.51$'
sed -n '/^Why/,$ s/line [0-9]*:/line:/p' out | cmp - alone

# Output that's lost doesn't pass for a settled list, or for a conflict.
expect_lost() {
  code=0
  "$PROGRAM" "$@" 2> err || code=$?
  if [ "$code" != 101 ] || [ "$(cat err)" != "The program couldn't write its standard output." ]; then
    echo "$*: lost output gave exit code $code, and: $(head -c 500 err)" >&2
    exit 1
  fi
}

cat > boxed <<END
ladder shelf = 0.09 to 9.99 ending 9
product a, b, c, box on shelf
let t3 = c + t2 - a
let t2 = t1 + b
let t1 = a
a >= 1.00
b >= 2.00
c >= 3.00
box >= t2 * 90%
t3 <= 5.00
END
if [ -w /dev/full ]; then
  expect_lost store --list > /dev/full
  expect_lost boxed --list > /dev/full
  expect_lost boxed --all-conflicts --list > /dev/full
fi
expect_lost boxed >&-

# Nor does output that stops after a few KB.
awk 'BEGIN {
  print "ladder shelf = 0.09 to 9.99 ending 9\nproduct can on shelf\ncan >= 2.00\ncan <= 1.49"
  for (i = 0; i < 800; i++) print "product p" i " on shelf\nmargin p" i " >= 30% over 1.40"
}' > held
(trap '' XFSZ; ulimit -f 4; expect_lost held --all-conflicts --list > out)
expect_line '^p0 +2\.09$'

# A reader that stops early has lost nothing, so that ends the program quietly. One that's slow
# gets it all.
for file in store troubled; do
  { "$PROGRAM" "$file" --all-conflicts 2> err || echo $? > code; } | head -n 1 > out
  [ "$(cat code err)" = 141 ]
  rm code
done
(
  trap '' PIPE
  { sleep 1; "$PROGRAM" boxed 2> err || echo $? > code; } | true
  [ "$(cat code err)" = 141 ]
  rm code
)
{ "$PROGRAM" held --all-conflicts 2> err || echo $? > code; } | { sleep 3; cat; } > slow
[ "$(cat code err)" = 1 ]
run 1 held --all-conflicts
cmp out slow
