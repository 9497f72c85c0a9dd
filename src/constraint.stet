// What a rule comes to once its arithmetic is worked out, in whole numbers and in cents:
//
//     weight * price of the target  >=  base + each input's weight * its price
//
// Weights are positive, so a rule that could push downward can't be written in this form.
import ./money { Cents }

pub type Weight = Int where it > 0

// A multiple of one product's price.
pub data Term { product: Size, weight: Weight }

// One that has no target is a ceiling. Its left side is 0, so it has nothing to push.
pub data Constraint { target: Term?, base: Int, inputs: List<Term> }

// Whether it names only the first `count` products.
pub fn Constraint.is_within(self, count: Size) -> Bool {
  if @target is some(target) and target.product >= count { return false }
  @inputs.all(input => input.product < count)
}

pub spec fn Term.value(self, prices: [Cents]) -> Int { @weight * (prices.get(@product) else 0) }

pub spec fn Constraint.exact_demand(self, prices: [Cents]) -> Int {
  @base + @inputs.sum(input => input.value(prices))
}

pub spec fn Constraint.holds(self, prices: [Cents]) -> Bool {
  @exact_demand(prices) <= if @target is some(target) { target.value(prices) } else { 0 }
}

// The rule pushes this product, and `need` is the fewest whole cents that would meet the demand.
pub spec fn Constraint.asks(self, demand: Int, product: Int, need: Int) -> Bool {
  @target is some(target)
    and product == target.product
    and (need - 1) * target.weight < demand <= need * target.weight
}

pub spec fn all_hold(constraints: [Constraint], prices: [Cents]) -> Bool {
  every constraint in constraints { constraint.holds(prices) }
}

pub spec fn is_at_most(low: [Cents], high: [Cents]) -> Bool {
  low.size == high.size and every product in 0..low.size { low[product] <= high[product] }
}

// Raising prices never makes a rule ask for less.
pub proof fn never_pushes_down(constraint: Constraint, low: [Cents], high: [Cents]) {
  require is_at_most(low, high)

  claim constraint.exact_demand(low) <= constraint.exact_demand(high)
}

// A rise only changes the demand of a rule that has that product as an input.
pub proof fn only_inputs_count(constraint: Constraint, prices: [Cents], product: Size, to: Cents) {
  require product < prices.size

  claim constraint.reads(product)
    or constraint.exact_demand(prices.with_item_at(product, to)) == constraint.exact_demand(prices)
}

pub spec fn Constraint.reads(self, product: Size) -> Bool {
  any input in @inputs { input.product == product }
}

// Two lists of prices, and a third that has the lower of their prices for each product.
pub data TwoLists { a: List<Cents>, b: List<Cents>, lower: List<Cents> }
  where a.size == b.size and lower == List.filled_by(a.size, at => min(a[at], b[at]))

// A rise in one price can never stand in for a rise in another.
pub proof fn lower_of_two_holds(constraints: [Constraint], lists: TwoLists) {
  claim if all_hold(constraints, lists.a) and all_hold(constraints, lists.b) {
    all_hold(constraints, lists.lower)
  }
}

// The right side. It fits in an i128 for any prices, provided that the weights' total fits in an
// Int.
fn Constraint.demand(self, prices: [Cents]) -> i128 {
  claim result == @exact_demand(prices)

  var total = i128(@base)
  for input in @inputs { total += i128(input.weight) * prices[input.product] }
  total
}

pub type Verdict =
  | met
  | needs(product: Size, price: i128)  // The target has to rise to at least this price.
  | over_ceiling

pub fn Constraint.check(self, prices: [Cents]) -> Verdict {
  claim (result is :met) == @holds(prices)
  claim if result is :over_ceiling { @target is none }
  claim if result is :needs(product, price) {
    @asks(@exact_demand(prices), product, price)
      and product < prices.size
      and prices[product] < price
  }

  demand = @demand(prices)
  target = @target else return if demand <= 0 { :met } else { :over_ceiling }
  if demand <= i128(target.weight) * prices[target.product] { return :met }
  if target.weight == 1 { return :needs(target.product, demand) }  // Dividing is slow.
  :needs(target.product, (demand - 1) / target.weight + 1)
}
