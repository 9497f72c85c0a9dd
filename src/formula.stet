// An expression that has been worked out: a constant plus a multiple of each of some prices.
import ./expression { Expression }
import ./fraction { Fraction }
import ./tokens { Mistake }

// A few lines that each square the last would otherwise take all the memory there is.
const max_bits = 4096

pub type Formula {
  pub readonly constant: Fraction,
  pub readonly multiples: Map<Size, Fraction> = Map(),  // By product. None of them is zero.
  pub readonly is_percentage: Bool = false,
}

pub fn Formula.price_of(product: Size) -> Formula {
  Formula { constant: Fraction.of(0), multiples: Map.of_pairs([(product, Fraction.of(1))]) }
}

pub fn Formula.percentage(percent: Fraction) -> Formula {
  hundredth = Fraction.of(100).reciprocal() else panic("100 isn't zero")
  Formula { constant: percent.times(hundredth), is_percentage: true }
}

// Every name in the expression has to be in `known`.
pub fn evaluate(expression: Expression, known: Map<Text, Formula>) -> Formula {
  match expression {
    :number(number) => Formula { constant: number }
    :percentage(percent) => Formula.percentage(percent)
    :name(name) => known.get(name) else panic("names are checked before they're evaluated")
    :negated(inner) => evaluate(inner, known).negated()
    :reciprocal(inner) => evaluate(inner, known).reciprocal()
    :sum(parts) => {
      var total = evaluate(parts[0], known)
      for part in parts[1..] { total = total.plus(evaluate(part, known)) }
      total
    }
    :multiple(factors) => {
      var total = evaluate(factors[0], known)
      for factor in factors[1..] { total = total.times(evaluate(factor, known)) }
      total
    }
  }
}

pub fn Formula.plus(take self, other: Formula) -> Formula {
  // Whoever writes `store + 20%` doesn't mean twenty cents.
  if @is_percentage != other.is_percentage {
    fail Mistake { message: "a percentage is mixed with an amount: for 20% more, write `* 120%`" }
  }

  @constant = bounded(@constant.plus(other.constant))
  for product, multiple in other.multiples {
    edit total = @multiples.get_or_insert(product, Fraction.of(0))
    total = bounded(total.plus(multiple))
    if total.sign() == 0 { _ = @multiples.swap_remove(product) }
  }

  self
}

pub fn Formula.negated(take self) -> Formula {
  @constant = @constant.negated()
  for _, edit multiple in @multiples { multiple = multiple.negated() }
  self
}

pub fn Formula.times(self, other: Formula) -> Formula {
  if not @multiples.is_empty() and not other.multiples.is_empty() {
    fail Mistake { message: "one price can't be multiplied by another" }
  }

  var result = Formula {
    constant: bounded(@constant.times(other.constant)),
    is_percentage: @is_percentage and other.is_percentage,
  }

  for product, multiple in @multiples {
    result.multiples[product] = bounded(multiple.times(other.constant))
  }

  for product, multiple in other.multiples {
    result.multiples[product] = bounded(multiple.times(@constant))
  }

  result.multiples.retain((_, multiple) => multiple.sign() != 0)
  result
}

fn Formula.reciprocal(self) -> Formula {
  if not @multiples.is_empty() {
    fail Mistake {
      message: "dividing by a price could push downward: for a ratio, write `a >= b * 120%`",
    }
  }

  constant = @constant.reciprocal() else fail Mistake { message: "this divides by zero" }
  Formula { constant, is_percentage: @is_percentage }
}

pub fn too_large() -> Mistake {
  Mistake { message: "the numbers here have too many digits to be worked out exactly" }
}

fn bounded(take number: Fraction) -> Fraction {
  if number.bit_length() > max_bits { fail too_large() }
  number
}
