// The lines of a pricing file, as they're written. Each holds one statement.
import ./expression { Expression, Values }
import ./ladder { Ladder, Run }
import ./money { Cents }
import ./ratio { Ratio }
import ./tokens { Mistake, Tokens }

// A sign comes before any shorter one that it starts with.
pub table Comparison | sign: Str {
  at_least           | ">="
  at_most            | "<="
  above              | ">"
  below              | "<"
  equal              | "="
}

pub spec fn Comparison.holds(self, left: Ratio, right: Ratio) -> Bool {
  sign = left.minus(right).sign()
  match self {
    :at_least => sign >= 0
    :at_most => sign <= 0
    :above => sign > 0
    :below => sign < 0
    :equal => sign == 0
  }
}

// The profit is compared with the rate's share of the price.
pub spec fn Comparison.holds_of_margin(self, price: Ratio, rate: Ratio, cost: Ratio) -> Bool {
  @holds(price.minus(cost), price.times(rate))
}

pub type Statement =
  | ladder(Ladder)
  | value(name: Text, Expression)
  | products(names: List<Text>, ladder: Text)
  | rule(left: Expression, Comparison, right: Expression)
  | margin(price: Expression, Comparison, rate: Expression, cost: Expression)

// What a rule asks, as it's written. A declaration asks nothing.
pub spec fn Statement.is_met(self, values: Values) -> Bool {
  opaque
  match self {
    :rule(left, comparison, right) => comparison.holds(left.value(values), right.value(values))
    :margin(price, comparison, rate, cost) =>
      comparison.holds_of_margin(price.value(values), rate.value(values), cost.value(values))
    :ladder(_) | :value(..) | :products(..) => true
  }
}

pub fn parse(line: Str) -> Statement {
  var tokens = Tokens.new(line)
  statement = if tokens.eat_keyword("ladder") {
    parse_ladder(edit tokens)
  } else if tokens.eat_keyword("let") {
    parse_value(edit tokens)
  } else if tokens.eat_keyword("product") {
    parse_products(edit tokens)
  } else if tokens.eat_keyword("margin") {
    parse_margin(edit tokens)
  } else {
    parse_rule(edit tokens)
  }

  tokens.expect_end()
  statement
}

fn parse_value(edit tokens: Tokens) -> Statement {
  name = tokens.name("a name")
  tokens.expect_sign("=")
  :value(name, expression.parse(edit tokens))
}

fn parse_products(edit tokens: Tokens) -> Statement {
  var names: List<Text> = [tokens.name("a product's name")]
  while tokens.eat_sign(",") { names.push(tokens.name("a product's name")) }
  tokens.expect_keyword("on")
  :products(names, tokens.name("a ladder's name"))
}

fn parse_rule(edit tokens: Tokens) -> Statement {
  left = expression.parse(edit tokens)
  comparison = parse_comparison(edit tokens)
  :rule(left, comparison, expression.parse(edit tokens))
}

fn parse_margin(edit tokens: Tokens) -> Statement {
  price = expression.parse(edit tokens)
  comparison = parse_comparison(edit tokens)
  rate = expression.parse(edit tokens)
  tokens.expect_keyword("over")
  :margin(price, comparison, rate, expression.parse(edit tokens))
}

fn parse_comparison(edit tokens: Tokens) -> Comparison {
  for comparison in Comparison.all {
    if tokens.eat_sign(comparison.sign) { return comparison }
  }

  fail tokens.expected("`>=`, `<=`, `>`, `<` or `=`")
}

fn parse_ladder(edit tokens: Tokens) -> Statement {
  // No stretch is lost, however many there are.
  claim every parse_stretch(_) returned stretch {
    if succeeds {
      result is :ladder(ladder) and every run in stretch { ladder.runs.has(run) }
    }
  }

  name = tokens.name("a ladder's name")
  tokens.expect_sign("=")
  var runs = parse_stretch(edit tokens)
  while tokens.eat_sign(",") { runs.append(parse_stretch(edit tokens)) }
  :ladder(Ladder { name, runs })
}

// One price, or a range with a step or with endings. The result is never empty.
fn parse_stretch(edit tokens: Tokens) -> List<Run> {
  // No ending is lost, however many there are. Each gets a run, and each run is kept.
  claim every read_ending(_) returned found {
    if succeeds {
      found is some((ending, period)) and any run in result { run.ends_in(ending, period) }
    }
  }

  claim every Run.with_ending(_) returned found {
    if succeeds { found is some(run) and result.has(run) }
  }

  low = parse_price(edit tokens)
  if not tokens.eat_keyword("to") { return [Run.single(low)] }

  high = parse_price(edit tokens)
  range = "{money.format(low)} to {money.format(high)}"
  if high < low { fail Mistake { message: "the range {range} runs backward" } }

  if tokens.eat_keyword("by") {
    step = parse_price(edit tokens)
    if step == 0 { fail Mistake { message: "a step has to be at least 0.01" } }
    return [Run { first: low, step, limit: high }]
  }

  if not tokens.eat_keyword("ending") { fail tokens.expected("`by` or `ending`") }
  var runs = List<Run>()
  loop {
    // Spelling this out saves the prover a long search.
    invariant every read_ending(_) returned found {
      found is some((ending, period)) and any run in runs { run.ends_in(ending, period) }
    }

    written = tokens.digits() else fail tokens.expected("an ending, such as .99")
    (ending, period) = read_ending(written)
      else fail Mistake { message: "write an ending like 9, .99 or 4.99, and not `{written}`" }
    if ending < 100 and period > 100 {
      fail Mistake {
        message: "write `.{ending.zero_pad(2)}`, since the ending `{written}` would skip most dollars",
      }
    }

    run = Run.with_ending(low, high, ending, period)
      else fail Mistake { message: "no price from {range} ends in {written}" }
    runs.push(run)
    if not tokens.eat_keyword("or") { return runs }
  }
}

fn parse_price(edit tokens: Tokens) -> Cents {
  price_from(tokens.digits() else fail tokens.expected("a price"))
}

pub fn price_from(written: Str) -> Cents {
  money.parse(written) else fail Mistake {
    message: "`{written}` isn't a price: write whole cents, with two decimal places, as in 1299.00",
  }
}

// An ending is the last digits of a price. Returns it in cents, with how often it comes round.
fn read_ending(written: Str) -> (Cents, ladder.Step)? {
  (whole, cents) = written.cut('.')
  is_clear = if cents is some(places) { places.size == 2 } else { whole.size <= 2 }
  if not is_clear { return none }
  digits = "{whole}{cents else ""}"
  (try Cents.of(try digits.parse_digits(10)), try ladder.Step.of(try 10.checked_pow(digits.size)))
}
