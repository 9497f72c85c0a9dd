import ./fraction { Fraction }

// Every price on the ladder, from the foot up.
fn rungs(definition: Str) -> Text {
  :ladder(shelf) = parse("ladder shelf = {definition}") else panic("that's a ladder")
  var prices = List<Text>(), need: Cents = 0
  while shelf.lowest_from(need) is some(price) {
    prices.push(money.format(price))
    need = price + 1
  }

  prices.join(" ")
}

fn mistake_in(line: Str) -> Text {
  _ = parse(line) catch mistake { return mistake.message }
  "none"
}

test "a ladder is made of prices, steps and endings" {
  expect rungs("2.00, 1.00, 2.00") == "1.00 2.00"
  expect rungs("0.25 to 1.10 by 0.25") == "0.25 0.50 0.75 1.00"
  expect rungs("0.50 to 2.49 ending .99 or 49") == "0.99 1.49 1.99 2.49"
  expect rungs("0.00 to 0.30 ending 9") == "0.09 0.19 0.29"
  expect rungs("0.00 to 0.30 ending 09") == "0.09"
  expect rungs("0.00 to 0.30 ending 0") == "0.00 0.10 0.20 0.30"
  expect rungs("0.00 to 2.00 ending 00") == "0.00 1.00 2.00"
  expect rungs("0.99, 10.99 to 30.99 by 10.00") == "0.99 10.99 20.99 30.99"
  expect rungs("1.00 to 20.00 ending 4.99 or 9.99") == "4.99 9.99 14.99 19.99"
  expect rungs("0.80 to 1.00 ending 9, 1.00 to 3.00 ending .99, 5.00") == "0.89 0.99 1.99 2.99 5.00"
  expect rungs("0.00 to 1.50 ending .29 or .49 or .99") == "0.29 0.49 0.99 1.29 1.49"
}

test "a comma starts a new price, and not another ending" {
  expect rungs("1.00 to 20.00 ending 4.99, 9.99") == "4.99 9.99 14.99"
}

// Generated ladders. The model judges an ending by how a price is printed, as README.md does.
type Foot = Int where 0 <= it <= 300
type Length = Int where 0 <= it <= 1200
type Gap = Int where 1 <= it <= 150
type Digit = Int where 0 <= it <= 9
type Dollar = Int where 1 <= it <= 9  // An ending such as 0.99 is refused.

type Ending =
  | last_digit(Digit)
  | last_two(Digit, Digit)
  | cents(Digit, Digit)
  | dollar_and_cents(Dollar, Digit, Digit)

type Stretch =
  | single(Foot)
  | stepped(Foot, Length, Gap)
  | endings(Foot, Length, Ending, more: List<Ending>)

fn Ending.written(self) -> Text {
  match self {
    :last_digit(a) => "{a}"
    :last_two(a, b) => "{a}{b}"
    :cents(a, b) => ".{a}{b}"
    :dollar_and_cents(a, b, c) => "{a}.{b}{c}"
  }
}

fn dollars(cents: Int) -> Text { "{cents / 100}.{(cents % 100).zero_pad(2)}" }

fn Stretch.written(self) -> Text {
  match self {
    :single(price) => dollars(price)
    :stepped(low, length, gap) => "{dollars(low)} to {dollars(low + length)} by {dollars(gap)}"
    :endings(low, length, first, more) => {
      endings = [first.written()] + more.map(ending => ending.written())
      "{dollars(low)} to {dollars(low + length)} ending {endings.join(" or ")}"
    }
  }
}

// It's none if one of the endings has no price in the range.
fn Stretch.prices(self) -> List<Int>? {
  var prices = List<Int>()
  match self {
    :single(price) => prices.push(price)
    :stepped(low, length, gap) => for price in low..=low + length by gap { prices.push(price) }
    :endings(low, length, first, more) => for ending in more + [first] {
      count_before = prices.size
      for price in low..=low + length {
        if dollars(price).ends_with(ending.written()) { prices.push(price) }
      }

      if prices.size == count_before { return none }
    }
  }

  prices
}

fn check_ladder(stretches: [Stretch]) {
  definition = stretches.map(stretch => stretch.written()).join(", ")
  var prices = Set<Int>()
  for stretch in stretches {
    more = stretch.prices() else {
      expect mistake_in("ladder shelf = {definition}").starts_with("no price from")
      return
    }

    prices.extend(more)
  }

  expect rungs(definition) == prices.keys().sorted().map(price => dollars(price)).join(" ")
}

test "a ladder has just the prices that it lists" (first: Stretch, more: List<Stretch>) {
  check_ladder([first])
  check_ladder(more.first_items(3) + [first])
}

test "every ending counts" (first: Ending, more: List<Ending>) {
  check_ladder([:endings(0, 999, first, more)])  // This range has a price for any ending.
}

// This tries all the ways to write up to two digits before the point.
test "an ending of under a dollar comes round in every dollar, or is refused" {
  (width, cents) = (each(0..=2), each("00", "05", "99"))
  for whole in 0..10.pow(width) {
    ending = "{if width == 0 { "" } else { whole.zero_pad(width) }}.{cents}"
    definition = "100.00 to 199.99 ending {ending}"
    if whole == 0 and width > 0 {
      expect mistake_in("ladder shelf = {definition}").starts_with("write `.{cents}`")
    } else {
      prices = List.filled_by(100, dollar => "{100 + dollar}.{cents}")
      expect rungs(definition) == prices.filter(price => price.ends_with(ending)).join(" ")
    }
  }
}

test "a doubtful ladder is refused" {
  expect mistake_in("ladder a = 2.00 to 1.00 by 0.01") == "the range 2.00 to 1.00 runs backward"
  expect mistake_in("ladder a = 1.00 to 2.00 by 0.00") == "a step has to be at least 0.01"
  expect mistake_in("ladder a = 1.00 to 2.00") == "expected `by` or `ending` at the end"
  expect mistake_in("ladder a = 1.00 to 1.50 ending .99")
    == "no price from 1.00 to 1.50 ends in .99"
  expect mistake_in("ladder a = 1.00 to 9.00 ending {each("", ".49 or ")}0.99")
    == "write `.99`, since the ending `0.99` would skip most dollars"
  expect mistake_in("ladder a =") == "expected a price at the end"

  ending = each(".9", "499", ".999", "..9", "12345678901234567.99")
  expect mistake_in("ladder a = 1.00 to 9.00 ending {ending}")
    == "write an ending like 9, .99 or 4.99, and not `{ending}`"
}

test "a ladder's prices are whole cents" {
  expect mistake_in("ladder a = {each("1.995", "1,299.00", "2", "1.5")}").contains("isn't a price")
}

test "each kind of statement" {
  expect parse("product a, b on shelf") == :products(["a", "b"], "shelf")
  expect parse("let a = b") == :value("a", :name("b"))
  expect parse("margin a >= 30% over b")
    == :margin(:name("a"), :at_least, :percentage(Fraction.of(30)), :name("b"))

  // A name may start with a keyword.
  comparison = each(Comparison.all)
  expect parse("lettuce{comparison.sign}b") == :rule(:name("lettuce"), comparison, :name("b"))
}

test "a name takes no combining marks" {
  expect mistake_in("let pi\u{f1}a = 1") == "none"
  expect mistake_in("let pin\u{303}a = 1") == "expected `=`, but found `\u{303}a`"
}

test "an unfinished or overlong statement is refused" {
  expect mistake_in("product a b") == "expected `on`, but found `b`"
  expect mistake_in("margin a >= 30%") == "expected `over` at the end"
  expect mistake_in("a + b") == "expected `>=`, `<=`, `>`, `<` or `=` at the end"
  expect mistake_in("a <= b <= c") == "expected the end of the line, but found `<=`"
}
