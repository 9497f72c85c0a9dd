import ./fraction { Fraction }

// Every price on the ladder, from the foot up.
fn rungs(definition: Str) -> Text {
  :ladder(shelf) = parse("ladder shelf = {definition}") else panic("that's a ladder")
  var prices = List<Text>(), need: Cents = 0
  while shelf.lowest_from(need) is some(price) {
    prices.push(money.format(price))
    need = price + 1
  }

  prices.join(" ")
}

fn mistake_in(line: Str) -> Text {
  _ = parse(line) catch mistake { return mistake.message }
  "none"
}

test "a ladder is made of prices, steps and endings" {
  expect rungs("2.00, 1.00, 2.00") == "1.00 2.00"
  expect rungs("0.25 to 1.10 by 0.25") == "0.25 0.50 0.75 1.00"
  expect rungs("0.50 to 2.49 ending .99 or 49") == "0.99 1.49 1.99 2.49"
  expect rungs("0.00 to 0.30 ending 9") == "0.09 0.19 0.29"
  expect rungs("0.00 to 0.30 ending 09") == "0.09"
  expect rungs("1.00 to 20.00 ending 4.99 or 9.99") == "4.99 9.99 14.99 19.99"
  expect rungs("0.80 to 1.00 ending 9, 1.00 to 3.00 ending .99, 5.00") == "0.89 0.99 1.99 2.99 5.00"
}

test "a doubtful ladder is refused" {
  expect mistake_in("ladder a = 2.00 to 1.00 by 0.01") == "the range 2.00 to 1.00 runs backward"
  expect mistake_in("ladder a = 1.00 to 2.00 by 0.00") == "a step has to be at least 0.01"
  expect mistake_in("ladder a = 1.00 to 2.00") == "expected `by` or `ending` at the end"
  expect mistake_in("ladder a = 1.00 to 1.50 ending .99")
    == "no price from 1.00 to 1.50 ends in .99"
  expect mistake_in("ladder a =") == "expected a price at the end"

  ending = each(".9", "499", ".999", "..9", "12345678901234567.99")
  expect mistake_in("ladder a = 1.00 to 9.00 ending {ending}")
    == "write an ending like 9, .99 or 4.99, and not `{ending}`"
}

test "a ladder's prices are whole cents" {
  expect mistake_in("ladder a = {each("1.995", "1,299.00", "2", "1.5")}").contains("isn't a price")
}

test "each kind of statement" {
  expect parse("product a, b on shelf") == :products(["a", "b"], "shelf")
  expect parse("let a = b") == :value("a", :name("b"))
  expect parse("margin a >= 30% over b")
    == :margin(:name("a"), :at_least, :percentage(Fraction.of(30)), :name("b"))

  // A name may start with a keyword.
  comparison = each(Comparison.all)
  expect parse("lettuce{comparison.sign}b") == :rule(:name("lettuce"), comparison, :name("b"))
}

test "an unfinished or overlong statement is refused" {
  expect mistake_in("product a b") == "expected `on`, but found `b`"
  expect mistake_in("margin a >= 30%") == "expected `over` at the end"
  expect mistake_in("a + b") == "expected `>=`, `<=`, `>`, `<` or `=` at the end"
  expect mistake_in("a <= b <= c") == "expected the end of the line, but found `<=`"
}
