// Turns a rule into constraints, or refuses it. A rule is judged by what it comes to and not by how
// it's written: once like terms are collected, at most one price may be on its greater side.
import big { Integer }
import ./constraint { Constraint, Term, Weight }
import ./formula { Formula }
import ./fraction { Fraction }
import ./sheet { Product }
import ./statement { Comparison }
import ./tokens { Mistake }

pub fn rule(
  left: Formula,
  comparison: Comparison,
  right: Formula,
  products: [Product],
) -> List<Constraint> {
  surplus = left.plus(right.negated())
  match comparison {
    :at_least => [require_surplus(surplus, :zero_or_more, products)]
    :above => [require_surplus(surplus, :more_than_zero, products)]
    :at_most => [require_surplus(surplus.negated(), :zero_or_more, products)]
    :below => [require_surplus(surplus.negated(), :more_than_zero, products)]
    :equal => [
      require_surplus(surplus, :zero_or_more, products),
      require_surplus(surplus.negated(), :zero_or_more, products),
    ]
  }
}

// A margin is a share of the price, so a margin of 30% leaves 70% of the price to cover the cost.
pub fn margin(
  price: Formula,
  comparison: Comparison,
  rate: Formula,
  cost: Formula,
  products: [Product],
) -> List<Constraint> {
  if not rate.is_percentage {
    fail Mistake { message: "a margin is a percentage, such as 30%" }
  }

  share = Formula.percentage(Fraction.of(100)).plus(rate.negated())
  if share.constant.sign() <= 0 {
    fail Mistake { message: "a margin is a share of the price, so it has to be under 100%" }
  }

  rule(price.times(share), comparison, cost, products)
}

type Bound = zero_or_more | more_than_zero

fn require_surplus(surplus: Formula, bound: Bound, products: [Product]) -> Constraint {
  scale = fraction.whole_scale(surplus.multiples.values())
    else fail Mistake { message: "no product's price makes any difference to this rule" }

  var greater = List<Term>(), lesser = List<Term>(), total_weight = 0
  for product in surplus.multiples.keys().sorted() {
    multiple = surplus.multiples[product].times(scale).floor()
    weight = Weight(narrowed(multiple.abs()))
    total_weight = total_weight.checked_add(weight) else fail formula.too_large()
    edit side = if multiple.negative { lesser } else { greater }
    side.push(Term { product, weight })
  }

  if greater is [first, second, ..] {
    (lowered, rising) = (products[first.product].name, products[second.product].name)
    fail Mistake {
      message: "this rule could push downward: as {rising} rises, it asks less of {lowered}",
    }
  }

  // The terms add up to a whole number, so rounding the constant this way loses nothing.
  cents = surplus.constant.times(scale).times(Fraction.of(100))
  base = match bound {
    :zero_or_more => cents.floor().neg()
    :more_than_zero => cents.negated().floor().add_int(1)
  }

  Constraint { target: greater.first(), base: narrowed(base), inputs: lesser }
}

fn narrowed(number: Integer) -> Int { number.to_int() else fail formula.too_large() }
