fn parsed(text: Str) -> Expression {
  var tokens = Tokens.new(text)
  expression = parse(edit tokens)
  tokens.expect_end()
  expression
}

fn mistake_in(text: Str) -> Text {
  _ = parsed(text) catch mistake { return mistake.message }
  "none"
}

test "multiplying binds tighter than adding" {
  expect parsed("a - b / 4") == :sum([
    :name("a"),
    :negated(:multiple([:name("b"), :reciprocal(:number(Fraction.of(4), 0))])),
  ])
  expect parsed("(a+b)*-5%")
    == :multiple([:sum([:name("a"), :name("b")]), :negated(:percentage(Fraction.of(5)))])
}

expect parsed("jalapeño_2 + 2 * (margins - jalapeño_2)").names()
  == ["jalapeño_2", "margins", "jalapeño_2"]

test "a mistake says what was expected" {
  expect mistake_in("a +") == "expected a number or a name at the end"
  expect mistake_in("$1.99 + a") == "expected a number or a name, but found `$1.99`"
  expect mistake_in("(a b") == "expected `)`, but found `b`"
  expect mistake_in("4 can") == "expected the end of the line, but found `can`"
  expect mistake_in("1.2.3") == "can't read the number `1.2.3`"
  expect mistake_in("2 * margin") == "`margin` is a keyword, and not a name"
  expect mistake_in("(".repeat(10_000)) == "the parentheses are nested too deeply"
}
