// The arithmetic in a rule, as it's written.
import ./fraction { Fraction }
import ./tokens { Mistake, Tokens }

pub type Expression =
  | number(Fraction)
  | percentage(Fraction)  // 30% holds 30.
  | name(Text)
  | negated(Expression)
  | reciprocal(Expression)
  | sum(List<Expression>)
  | multiple(List<Expression>)

pub fn parse(edit tokens: Tokens) -> Expression {
  parse_sum(edit tokens) catch TooDeep(_) {
    fail Mistake { message: "the parentheses are nested too deeply" }
  }
}

fn parse_sum(edit tokens: Tokens) -> Expression {
  max_depth 200

  var parts: List<Expression> = [parse_multiple(edit tokens)]
  loop {
    if tokens.eat_sign("+") {
      parts.push(parse_multiple(edit tokens))
    } else if tokens.eat_sign("-") {
      parts.push(:negated(parse_multiple(edit tokens)))
    } else {
      return if parts.size == 1 { parts.remove(0) } else { :sum(parts) }
    }
  }
}

fn parse_multiple(edit tokens: Tokens) -> Expression {
  var factors: List<Expression> = [parse_signed(edit tokens)]
  loop {
    if tokens.eat_sign("*") {
      factors.push(parse_signed(edit tokens))
    } else if tokens.eat_sign("/") {
      factors.push(:reciprocal(parse_signed(edit tokens)))
    } else {
      return if factors.size == 1 { factors.remove(0) } else { :multiple(factors) }
    }
  }
}

fn parse_signed(edit tokens: Tokens) -> Expression {
  if tokens.eat_sign("-") {
    :negated(parse_operand(edit tokens))
  } else {
    parse_operand(edit tokens)
  }
}

fn parse_operand(edit tokens: Tokens) -> Expression {
  if tokens.eat_sign("(") {
    inner = parse_sum(edit tokens)
    tokens.expect_sign(")")
    return inner
  }

  digits = tokens.digits() else return :name(tokens.name("a number or a name"))
  number = Fraction.parse(digits) else fail Mistake { message: "can't read the number `{digits}`" }
  if tokens.eat_sign("%") { :percentage(number) } else { :number(number) }
}

// The names that it mentions, in order, with any repeats.
pub fn Expression.names(self) -> List<Text> {
  match self {
    :number(_) | :percentage(_) => []
    :name(name) => [name]
    :negated(inner) | :reciprocal(inner) => inner.names()
    :sum(parts) | :multiple(parts) => parts.flat_map(part => part.names())
  }
}
