import ./loader

const file =
  "ladder shelf = 0.49 to 4.99 ending 9\nlet beans = 0.60\nproduct can, thé, pack on shelf"

fn prices_in(list: Str) -> List<Cents?> {
  load(list, loader.load(file)).products.map(product => product.today)
}

fn mistakes_in(list: Str) -> List<Text> {
  _ = prices_in(list) catch :bad_lines(lines) {
    return lines.map(bad => "{bad.line.number}: {bad.message}")
  }

  []
}

expect prices_in(each("", "\n \t\n", "# can 0.99")) == [none, none, none]
expect prices_in("pack  12.00\nthé 0.00\n") == [none, 0, 1200]

test "blank lines, comments and line ends are as in a pricing file" {
  end = each("\n", "\r\n", "\r", "\u{b}", "\u{c}", "\u{85}", "\u{2028}", "\u{2029}")
  list = "\u{feff}pack\t3.99# four cans{end}{end} \tcan \t 0.99 {end}"
  expect prices_in(list) == [99, none, 399]
  expect mistakes_in(list + "can 0.99") == ["4: can is listed twice"]
}

test "a line is a product and a price, and nothing else" {
  line = each("can", "0.99", "can0.99", "can = 0.99", "can 0.99 pack 3.99", "can\u{a0}0.99")
  expect mistakes_in(line) == ["1: expected a product and its price, as in `can 0.99`"]
}

test "a price is digits, with two decimal places" {
  price =
    each("99", "0.9", "0.990", ".99", "-0.99", "+0.99", "1,299.00", "1_0.00", "1.2.30", "$1.00")
  expect mistakes_in("can {price}")
    == ["1: `{price}` isn't a price: write whole cents, with two decimal places, as in 1299.00"]
}

expect prices_in("can 92233720368547758.07")[0] == Int.max_value()
expect mistakes_in("can 92233720368547758.08").size == 1

test "every line that names something else, or repeats a product, is reported" {
  expect mistakes_in("beans 0.69\ncan 0.99\nshelf 0.49\n\nCan 0.99\ncan 0.99") == [
    "1: there's no product named beans",
    "3: there's no product named shelf",
    "5: there's no product named Can",
    "6: can is listed twice",
  ]
}
