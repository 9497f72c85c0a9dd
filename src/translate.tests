import ./ladder { Ladder, Run }
import ./money

fn constraints(line: Str) -> List<Constraint> {
  ladder = Frozen.of(Ladder { name: "shelf", runs: [Run.single(0)] })
  var products = List<Product>(), known = Map<Text, Formula>()
  for name in ["a", "b", "c"] {
    known[name] = Formula.price_of(products.size)
    products.push(Product { name, ladder })
  }

  match statement.parse(line) {
    :rule(left, comparison, right) =>
      rule(formula.evaluate(left, known), comparison, formula.evaluate(right, known), products)
    :margin(price, comparison, rate, cost) => {
      worked = [price, rate, cost].map(part => formula.evaluate(part, known))
      margin(worked[0], comparison, worked[1], worked[2], products)
    }
    else => panic("that's not a rule")
  }
}

fn is_met(line: Str, prices: [money.Cents]) -> Bool {
  constraints(line).all(constraint => constraint.check(prices) is :met)
}

fn mistake_in(line: Str) -> Text {
  _ = constraints(line) catch mistake { return mistake.message }
  "none"
}

table compare(comparison: Comparison, sign: Int) -> Bool {
  :at_least | 0 or 1  => true
  :at_most  | -1 or 0 => true
  :above    | 1       => true
  :below    | -1      => true
  :equal    | 0       => true
  _         | _       => false
}

type Divisor = Int where 1 <= it <= 12
type Percent = Int where 0 <= it <= 99

test "a rule means just what it says" (size: Divisor, percent: Percent, mills: u8, b: u8) {
  comparison = each(Comparison.all)
  line = "a / {size} {comparison.sign} b * {percent + 1}% - 0.{Int(mills).zero_pad(3)}"

  // Both sides are in hundredths of a cent, times the size. The prices straddle the boundary.
  right = (Int(b) * (percent + 1) - Int(mills) * 10) * size
  for a in max(right / 100 - 1, 0)..=max(right / 100 + 2, 0) {
    expect is_met(line, [a, b]) == compare(comparison, (a * 100 - right).sign())
  }
}

test "a margin is a share of the price" (percent: Percent, cost: u16) {
  comparison = each(Comparison.all)
  line = "margin a {comparison.sign} {percent}% over {money.format(cost)}"
  boundary = Int(cost) * 100 / (100 - percent)
  for a in max(boundary - 1, 0)..=boundary + 1 {
    expect is_met(line, [a]) == compare(comparison, ((a - cost) * 100 - a * percent).sign())
  }
}

test "a rule is refused just when two prices could stand in for each other" {
  (x, y, z) = (each(-1..=2), each(-1..=2), each(-1..=2))
  message = mistake_in("{x} * a + {y} * b >= 1.00 - {z} * c")
  expect message.contains("push downward") == ([x, y, z].count(weight => weight > 0) > 1)
}

test "a downward push is refused however it's written" {
  expect mistake_in(
    each(
      "a >= 5.00 - b",
      "a + b > 5.00",
      "5.00 <= b + a",
      "a + b = 5.00",
      "a >= b * -50%",
      "c <= (a + b) / 2",
      "a >= b - 2 * b",
      "margin a + b >= 30% over 1.00",
    )
  ) == "this rule could push downward: as b rises, it asks less of a"
}

test "a minus sign alone is no reason to refuse a rule" {
  expect constraints(each("a - b >= 0.30", "b <= a - 0.30", "a >= 2 * b - (b - 0.30)"))
    == constraints("a >= b + 0.30")
  expect constraints("a <= 5.00 - b") is [Constraint { target: none, base: -500, .. }]
}

test "a rule is refused if no price affects it, its margin is 100% or it's too large" {
  expect mistake_in(each("1 >= 0", "a >= a + 0.01")).contains("no product's price")
  expect mistake_in("margin a >= {each(100, 150)}% over 1.00").contains("under 100%")
  expect mistake_in(
    each(
      "a >= 92233720368547758.08",
      "a >= b * 9223372036854775808",
      "a >= b * 5000000000000000000 + c * 5000000000000000000",
    )
  ) == formula.too_large().message
}
