# What the scripts here share. They run the built program, $PROGRAM, on what the simulated tests
# can't show. Each check is a function that starts in an empty folder, and makes its own files.
set -eu

check() {
  name=$1
  mkdir "$name"
  (cd "$name"; "$name")
}

fail() {
  echo "$name: $*" >&2
  exit 1
}

# Takes an exit code and the program's arguments. It leaves the output in `out` and `err`.
run() {
  expected_code=$1
  shift
  code=0
  "$PROGRAM" "$@" > out 2> err || code=$?
  [ "$code" = "$expected_code" ] ||
    fail "$*: expected exit code $expected_code, but got $code: $(head -c 500 err)"
}

expect_line() {
  grep -qE -- "$1" out || fail "expected '$1', but got: $(head -n 30 out)"
}

expect_count() {
  count=$(grep -cE -- "$2" out || true)
  [ "$count" = "$1" ] || fail "expected $1 lines with '$2', but got $count"
}

expect_same() {
  cmp -s "$1" "$2" || fail "$1 and $2 differ: $(diff "$1" "$2" | head -n 10)"
}

without_line_numbers() { sed 's/line [0-9]*:/line:/'; }

# These three print the parts of a store of 100,000 products, in families of four.
store_products() {
  awk 'BEGIN {
    print "ladder shelf = 0.09 to 99.99 ending 9"
    for (i = 0; i < 25000; i++) print "product own" i ", twin" i ", brand" i ", pack" i " on shelf"
  }'
}

store_rules() {
  awk 'BEGIN {
    for (i = 0; i < 25000; i++) {
      print "margin own" i " >= 30% over " (i % 900 + 1) " / 100"
      print "margin pack" i " >= 40% over 4 * " (i % 900 + 1) " / 100"
      print "twin" i " = own" i
      print "brand" i " >= twin" i " + 0.30"
      print "pack" i " / 4 <= own" i " * 90%"
    }
  }'
}

# These rules add 5,000 conflicts of each kind: ceilings, ladders, and loops that run away.
store_troubles() {
  awk 'BEGIN {
    for (i = 0; i < 25000; i += 5) {
      print "brand" i " <= 0.29"
      print "pack" (i + 1) " >= 200\npack" (i + 1) " + own" (i + 2) " <= 5"
      print "own" (i + 3) " >= brand" (i + 3)
    }
  }'
}
