// An expression that has been worked out: a constant plus a multiple of each of some prices.
part proofs/formula

import ./expression { Expression, Values, product_of_first, sum_of_first }
import ./fraction { Fraction }
import ./money { Cents }
import ./ratio { Ratio }
import ./tokens { Mistake }

// A few lines that each square the last would otherwise take all the memory there is.
const max_bits = 4096

pub type Formula {
  pub readonly constant: Fraction,
  pub readonly multiples: Map<Size, Fraction> = Map(),  // By product. None of them is zero.
}

// What it comes to at these prices, in dollars.
pub spec fn Formula.value(self, prices: [Cents]) -> Ratio {
  opaque
  @constant.value().plus(total_of_first(prices.size, @multiples, prices))
}

pub spec fn total_of_first(count: Int, multiples: Map<Size, Fraction>, prices: [Cents]) -> Ratio {
  if count <= 0 { return ratio.whole(0) }
  total_of_first(count - 1, multiples, prices)
    .plus(multiple_of(count - 1, multiples).times(dollars(count - 1, prices)))
}

pub spec fn multiple_of(product: Int, multiples: Map<Size, Fraction>) -> Ratio {
  if multiples.get(product) is some(multiple) { multiple.value() } else { ratio.whole(0) }
}

pub spec fn dollars(product: Int, prices: [Cents]) -> Ratio {
  ratio.of(prices.get(product) else 0, 100)
}

// At these prices, each formula comes to what its name stands for.
pub spec fn agree(known: Map<Text, Formula>, prices: [Cents], values: Values) -> Bool {
  every name, formula in known { values.get(name) == formula.value(prices) }
}

pub spec fn Formula.is_price_of(self, product: Int) -> Bool {
  every prices: List<Cents> { @value(prices) == dollars(product, prices) }
}

pub fn Formula.price_of(product: Size) -> Formula {
  claim every prices: List<Cents> { result.value(prices) == dollars(product, prices) } by {
    is_one_price(result, product, prices)
  }

  Formula { constant: Fraction.of(0), multiples: Map.of_pairs([(product, Fraction.of(1))]) }
}

fn Formula.number(number: Fraction) -> Formula {
  claim every prices: List<Cents> { result.value(prices) == number.value() } by {
    is_constant(result, prices)
  }

  Formula { constant: number }
}

pub fn Formula.percentage(percent: Fraction) -> Formula {
  claim every prices: List<Cents> {
    result.value(prices) == percent.value().times(ratio.of(1, 100))
  } by {
    is_constant(result, prices)
  }

  proof ratio.reciprocal_of_ratio(100, 1)
  hundredth = Fraction.of(100).reciprocal() else panic("100 isn't zero")
  Formula { constant: percent.times(hundredth) }
}

// Every name in the expression has to be in `known`.
pub fn evaluate(expression: Expression, known: Map<Text, Formula>) -> Formula {
  // Collecting like terms changes nothing that the expression comes to, at any prices.
  claim every prices: List<Cents> {
    every values: Values {
      if succeeds and agree(known, prices, values) {
        result.value(prices) == expression.value(values)
      }
    }
  }

  var subtotals = Map<Text, Formula>()
  evaluate_taking(expression, known, edit subtotals)
}

// A name may be in `subtotals` instead, if this is its only use. Its formula is then taken and not
// copied, so adding a price to a long total costs no more than adding it to a short one.
pub fn evaluate_taking(
  expression: Expression,
  known: Map<Text, Formula>,
  edit subtotals: Map<Text, Formula>,
) -> Formula {
  claim every prices: List<Cents> {
    every values: Values {
      if succeeds and agree(known, prices, values) and agree(old subtotals, prices, values) {
        agree(subtotals, prices, values) and result.value(prices) == expression.value(values)
      }
    }
  }

  match expression {
    :number(number, _) => Formula.number(number)
    :percentage(percent) => Formula.percentage(percent)
    :name(name) => subtotals.swap_remove(name)
      else known.get(name)
      else panic("names are checked before they're evaluated")
    :negated(inner) => evaluate_taking(inner, known, edit subtotals).negated()
    :reciprocal(inner) => evaluate_taking(inner, known, edit subtotals).reciprocal()
    :sum(parts) => {
      var total = evaluate_taking(parts[0], known, edit subtotals)
      prove every values: Values { sum_of_first(1, parts, values) == parts[0].value(values) } by {
        ratio.zero_and_one(parts[0].value(values))
      }

      for at in 1..parts.size {
        invariant every prices: List<Cents> {
          every values: Values {
            if agree(known, prices, values) and agree(old subtotals, prices, values) {
              agree(subtotals, prices, values)
                and total.value(prices) == sum_of_first(at, parts, values)
            }
          }
        }

        total = total.plus(evaluate_taking(parts[at], known, edit subtotals))
      }

      total
    }
    :multiple(factors) => {
      var total = evaluate_taking(factors[0], known, edit subtotals)
      prove every values: Values {
        product_of_first(1, factors, values) == factors[0].value(values)
      } by {
        ratio.zero_and_one(factors[0].value(values))
      }

      for at in 1..factors.size {
        invariant every prices: List<Cents> {
          every values: Values {
            if agree(known, prices, values) and agree(old subtotals, prices, values) {
              agree(subtotals, prices, values)
                and total.value(prices) == product_of_first(at, factors, values)
            }
          }
        }

        total = total.times(evaluate_taking(factors[at], known, edit subtotals))
      }

      total
    }
  }
}

pub fn Formula.plus(take self, take other: Formula) -> Formula {
  claim every prices: List<Cents> {
    if succeeds {
      result.value(prices) == (old self).value(prices).plus((old other).value(prices))
    }
  } by {
    is_sum(result, old self, old other, prices)
  }

  @constant = bounded(@constant.plus(other.constant))

  // The shorter is added to the longer, so a running total is as quick on either side of the `+`.
  var more = take other.multiples
  if more.size > @multiples.size { swap(edit more, edit @multiples) }
  add_multiples(edit @multiples, more)
  self
}

fn add_multiples(edit totals: Map<Size, Fraction>, more: Map<Size, Fraction>) {
  claim every each: Size {
    if succeeds {
      multiple_of(each, totals) == multiple_of(each, old totals).plus(multiple_of(each, more))
    }
  } by {
    ratio.zero_and_one(multiple_of(each, old totals))
  }

  for product, multiple in more {
    invariant every each: Size {
      multiple_of(each, totals)
        == if more.has(each) and not _rest.has(each) {
          multiple_of(each, old totals).plus(multiple_of(each, more))
        } else {
          multiple_of(each, old totals)
        }
    }

    edit total = totals.get_or_insert(product, Fraction.of(0))
    total = bounded(total.plus(multiple))
    proof ratio.zero_and_one(total.value())
    if total.sign() == 0 { _ = totals.swap_remove(product) }
  }
}

pub fn Formula.negated(take self) -> Formula {
  claim every prices: List<Cents> {
    result.value(prices) == (old self).value(prices).negated()
  } by {
    is_scaled(result, old self, ratio.whole(-1), prices)
  }

  @constant = @constant.negated()
  for _, edit multiple in @multiples {
    invariant every each: Size {
      @multiples.has(each) == (old @multiples).has(each)
        and multiple_of(each, @multiples)
          == if @multiples.has(each) and not _rest.has(each) {
            multiple_of(each, old @multiples).negated()
          } else {
            multiple_of(each, old @multiples)
          }
    }

    multiple = multiple.negated()
  }

  prove every product: Size { scales(product, self, old self, ratio.whole(-1)) } by {
    ratio.zero_and_one(ratio.whole(-1))
  }

  self
}

pub fn Formula.times(self, other: Formula) -> Formula {
  claim every prices: List<Cents> {
    if succeeds {
      result.value(prices) == @value(prices).times(other.value(prices))
    }
  } by {
    is_product(result, self, other, prices)
  }

  if not @multiples.is_empty() and not other.multiples.is_empty() {
    fail Mistake { message: "one price can't be multiplied by another" }
  }

  Formula {
    constant: bounded(@constant.times(other.constant)),
    multiples: if @multiples.is_empty() {
      scaled(other.multiples, @constant)
    } else {
      scaled(@multiples, other.constant)
    },
  }
}

fn scaled(multiples: Map<Size, Fraction>, factor: Fraction) -> Map<Size, Fraction> {
  claim every each: Size {
    if succeeds {
      multiple_of(each, result) == multiple_of(each, multiples).times(factor.value())
    }
  } by {
    ratio.zero_and_one(factor.value())
    ratio.zero_and_one(multiple_of(each, multiples))
  }

  var result = Map<Size, Fraction>()
  if factor.sign() == 0 { return result }
  for product, multiple in multiples {
    invariant every each: Size {
      multiple_of(each, result)
        == if multiples.has(each) and not _rest.has(each) {
          multiple_of(each, multiples).times(factor.value())
        } else {
          ratio.whole(0)
        }
    }

    result[product] = bounded(multiple.times(factor))
  }

  result
}

fn Formula.reciprocal(self) -> Formula {
  claim every prices: List<Cents> {
    if succeeds { result.value(prices) == @value(prices).reciprocal() }
  } by {
    is_constant(self, prices)
  }

  if not @multiples.is_empty() {
    fail Mistake {
      message: "dividing by a price could push downward: for a ratio, write `a >= b * 120%`",
    }
  }

  constant = @constant.reciprocal() else fail Mistake { message: "this divides by zero" }
  Formula { constant }
}

pub fn too_large() -> Mistake {
  Mistake { message: "the numbers here have too many digits to be worked out exactly" }
}

fn bounded(take number: Fraction) -> Fraction {
  if number.bit_length() > max_bits { fail too_large() }
  number
}
