import ./expression
import ./tokens { Tokens }

fn worked_out(text: Str) -> Formula {
  known = Map<Text, Formula>.of_pairs([("a", Formula.price_of(0)), ("b", Formula.price_of(1))])
  var tokens = Tokens.new(text)
  evaluate(expression.parse(edit tokens), known)
}

fn mistake_in(text: Str) -> Text {
  _ = worked_out(text) catch mistake { return mistake.message }
  "none"
}

test "like terms are collected exactly" {
  expect worked_out("(a + 1) / 3 * 3 - 1") == Formula.price_of(0)
  expect worked_out("a + b - a") == Formula.price_of(1)
  expect worked_out("0 * a + b") == Formula.price_of(1)
  expect worked_out("2 * (a - b) * 25%") == worked_out("a / 2 + -0.5 * b")
  expect worked_out("0.1 + 0.2") == worked_out("0.3")
}

test "percentages scale amounts" {
  expect worked_out("a * (100% + 20%)") == worked_out("1.2 * a")
  expect worked_out("0.70 / (100% - 30%)") == worked_out("1")
  expect worked_out("50% * 50%") == worked_out("25%")
}

test "arithmetic that has no straight answer is refused" {
  expect mistake_in("a * (b + 1)") == "one price can't be multiplied by another"
  expect mistake_in("10 / b").contains("could push downward")
  expect mistake_in("a / (1 - 1)") == "this divides by zero"
  expect mistake_in("a" + " * 1000".repeat(500)) == too_large().message
}
