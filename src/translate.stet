// Turns a rule into constraints, or refuses it. A rule is judged by what it comes to and not by how
// it's written: once like terms are collected, at most one price may be on its greater side.
part proofs/translate

import big { Integer }
import ./constraint { Constraint, Term, TwoLists, Weight, all_hold }
import ./formula { Formula, dollars, multiple_of, total_of_first }
import ./fraction { Fraction }
import ./money { Cents }
import ./ratio { Ratio }
import ./sheet { Product }
import ./statement { Comparison }
import ./tokens { Mistake }

pub fn rule(
  left: Formula,
  comparison: Comparison,
  right: Formula,
  products: [Product],
) -> List<Constraint> {
  // The constraints hold at just those prices that meet the rule.
  claim every prices: List<Cents> {
    if succeeds {
      all_hold(result, prices) == comparison.holds(left.value(prices), right.value(prices))
    }
  } by {
    ratio.negating_flips_sign(left.value(prices).minus(right.value(prices)))
  }

  // The harm in a downward push is that one price can stand in for another, so that no list is the
  // lowest: (5, 0) and (0, 5) both meet `a + b >= 5`, but (0, 0) doesn't. Such a rule is refused.
  claim every lists: TwoLists {
    if comparison.holds(left.value(lists.a), right.value(lists.a))
        and comparison.holds(left.value(lists.b), right.value(lists.b))
        and not comparison.holds(left.value(lists.lower), right.value(lists.lower)) {
      fails
    }
  } by {
    if succeeds { constraint.lower_of_two_holds(result, lists) }
  }

  surplus = left.plus(right.negated())
  match comparison {
    :at_least => [require_surplus(surplus, :zero_or_more, products)]
    :above => [require_surplus(surplus, :more_than_zero, products)]
    :at_most => [require_surplus(surplus.negated(), :zero_or_more, products)]
    :below => [require_surplus(surplus.negated(), :more_than_zero, products)]
    :equal => [
      require_surplus(surplus, :zero_or_more, products),
      require_surplus(surplus.negated(), :zero_or_more, products),
    ]
  }
}

// A margin is a share of the price, so a margin of 30% leaves 70% of the price to cover the cost.
pub fn margin(
  price: Formula,
  comparison: Comparison,
  rate: Formula,
  cost: Formula,
  products: [Product],
) -> List<Constraint> {
  claim every prices: List<Cents> {
    if succeeds {
      all_hold(result, prices)
        == comparison.holds_of_margin(price.value(prices), rate.value(prices), cost.value(prices))
    }
  } by {
    share_covers_cost(price.value(prices), rate.value(prices), cost.value(prices))
  }

  share = Formula.percentage(Fraction.of(100)).plus(rate.negated())
  if share.constant.sign() <= 0 {
    fail Mistake { message: "a margin is a share of the price, so it has to be under 100%" }
  }

  rule(price.times(share), comparison, cost, products)
}

type Bound = zero_or_more | more_than_zero

spec fn Bound.allows(self, surplus: Ratio) -> Bool {
  surplus.sign() > 0 or (self is :zero_or_more and surplus.sign() == 0)
}

fn require_surplus(surplus: Formula, bound: Bound, products: [Product]) -> Constraint {
  claim every prices: List<Cents> {
    if succeeds { result.holds(prices) == bound.allows(surplus.value(prices)) }
  }

  scale = fraction.whole_scale(surplus.multiples.values())
    else fail Mistake { message: "no product's price makes any difference to this rule" }

  (greater, lesser) = terms(surplus.multiples, scale)
  if greater is [first, second, ..] {
    (lowered, rising) = (products[first.product].name, products[second.product].name)
    fail Mistake {
      message: "this rule could push downward: as {rising} rises, it asks less of {lowered}",
    }
  }

  // The terms add up to a whole number, so rounding the constant this way loses nothing.
  cents = surplus.constant.times(scale).times(Fraction.of(100))
  spec exact = cents.value()
  base = match bound {
    :zero_or_more => cents.floor().neg()
    :more_than_zero => cents.negated().floor().add_int(1)
  }

  prove every prices: List<Cents> {
    (net_worth(greater, lesser, prices) >= base.value()) == bound.allows(surplus.value(prices))
  } by {
    surplus_in_cents(surplus, scale.value(), greater, lesser, prices)
    ratio.rounding_loses_nothing(exact, net_worth(greater, lesser, prices))
  }

  Constraint { target: greater.first(), base: narrowed(base), inputs: lesser }
}

// Scales the multiples to whole weights, and parts those above zero from those below it.
fn terms(multiples: Map<Size, Fraction>, scale: Fraction) -> (List<Term>, List<Term>) {
  claim every each: Size {
    if succeeds {
      net_weight(each, result.0, result.1) == multiple_of(each, multiples).times(scale.value())
    }
  } by {
    ratio.zero_and_one(scale.value())
  }

  var greater = List<Term>(), lesser = List<Term>(), total_weight = 0
  products = multiples.keys().sorted()
  for at, product in products {
    invariant every each: Size {
      if products[..at].has(each) {
        net_weight(each, greater, lesser) == multiple_of(each, multiples).times(scale.value())
      } else {
        weight_of(each, greater) == 0 and weight_of(each, lesser) == 0
      }
    }

    multiple = multiples[product].times(scale).to_whole()
    weight = Weight(narrowed(multiple.abs()))
    total_weight = total_weight.checked_add(weight) else fail formula.too_large()
    edit side = if multiple.negative { lesser } else { greater }
    side.push(Term { product, weight })
  }

  (greater, lesser)
}

fn narrowed(number: Integer) -> Int { number.to_int() else fail formula.too_large() }
