// The arithmetic in a rule, as it's written.
import ./fraction { Fraction }
import ./ratio { Ratio }
import ./tokens { Mistake, Tokens }

pub type Expression =
  | number(Fraction, places: Size)  // 1.50 has two decimal places.
  | percentage(Fraction)            // 30% holds 30.
  | name(Text)
  | negated(Expression)
  | reciprocal(Expression)  // A factor that's written after `/`.
  | sum(List<Expression>)
  | multiple(List<Expression>)

// What each name stands for. A price is in dollars.
pub type Values = SpecMap<Text, Ratio>

// What an expression means, by plain arithmetic.
pub spec fn Expression.value(self, values: Values) -> Ratio {
  match self {
    :number(number, _) => number.value()
    :percentage(percent) => percent.value().times(ratio.of(1, 100))
    :name(name) => values.get(name) else ratio.whole(0)
    :negated(inner) => inner.value(values).negated()
    :reciprocal(inner) => inner.value(values).reciprocal()
    :sum(parts) => sum_of_first(parts.size, parts, values)
    :multiple(factors) => product_of_first(factors.size, factors, values)
  }
}

pub spec fn sum_of_first(count: Int, parts: [Expression], values: Values) -> Ratio {
  if not 0 < count <= parts.size { return ratio.whole(0) }
  sum_of_first(count - 1, parts, values).plus(parts[count - 1].value(values))
}

pub spec fn product_of_first(count: Int, factors: [Expression], values: Values) -> Ratio {
  if not 0 < count <= factors.size { return ratio.whole(1) }
  product_of_first(count - 1, factors, values).times(factors[count - 1].value(values))
}

pub fn parse(edit tokens: Tokens) -> Expression {
  parse_sum(edit tokens) catch TooDeep(_) {
    fail Mistake { message: "the parentheses are nested too deeply" }
  }
}

fn parse_sum(edit tokens: Tokens) -> Expression {
  max_depth 200

  var parts: List<Expression> = [parse_multiple(edit tokens)]
  loop {
    if tokens.eat_sign("+") {
      parts.push(parse_multiple(edit tokens))
    } else if tokens.eat_sign("-") {
      parts.push(:negated(parse_multiple(edit tokens)))
    } else {
      return if parts.size == 1 { parts.remove(0) } else { :sum(parts) }
    }
  }
}

fn parse_multiple(edit tokens: Tokens) -> Expression {
  var factors: List<Expression> = [parse_signed(edit tokens)]
  loop {
    if tokens.eat_sign("*") {
      factors.push(parse_signed(edit tokens))
    } else if tokens.eat_sign("/") {
      factors.push(:reciprocal(parse_signed(edit tokens)))
    } else {
      return if factors.size == 1 { factors.remove(0) } else { :multiple(factors) }
    }
  }
}

fn parse_signed(edit tokens: Tokens) -> Expression {
  if tokens.eat_sign("-") {
    :negated(parse_operand(edit tokens))
  } else {
    parse_operand(edit tokens)
  }
}

fn parse_operand(edit tokens: Tokens) -> Expression {
  if tokens.eat_sign("(") {
    inner = parse_sum(edit tokens)
    tokens.expect_sign(")")
    return inner
  }

  digits = tokens.digits() else return :name(tokens.name("a number or a name"))
  number = Fraction.parse(digits) else fail Mistake { message: "can't read the number `{digits}`" }
  places = digits.cut('.').1 else ""
  if tokens.eat_sign("%") { :percentage(number) } else { :number(number, places.size) }
}

// The names that it mentions, in order, with any repeats.
pub fn Expression.names(self) -> List<Text> {
  match self {
    :number(..) | :percentage(_) => []
    :name(name) => [name]
    :negated(inner) | :reciprocal(inner) => inner.names()
    :sum(parts) | :multiple(parts) => parts.flat_map(part => part.names())
  }
}
