// A sheet is a family of products, and the rules that their prices have to meet.
import ./constraint { Constraint }
import ./ladder { Ladder }
import ./money { Cents }

// `today` is its price on the shelf, if that was given. It needn't be on the ladder.
pub data Product { name: Text, ladder: Frozen<Ladder>, today: Cents? = none }

pub spec fn Product.is_cut_at(self, price: Int) -> Bool { @today is some(today) and price < today }

// Every price on its ladder would be a cut.
pub spec fn Product.is_above_ladder(self) -> Bool {
  every price: Int { not @ladder.permits(price) or @is_cut_at(price) }
}

pub spec fn Product.starts_at(self, price: Int) -> Bool {
  @ladder.is_lowest_from(@today else 0, price) or (@is_above_ladder() and @ladder.permits(price))
}

// The lowest price on its ladder that isn't a cut. It's none if today's is above the ladder's top.
pub fn Product.start(self) -> Cents? {
  claim (result is none) == @is_above_ladder()
  claim if result is some(price) { @ladder.is_lowest_from(@today else 0, price) }

  if @today is some(today) { @ladder.lowest_from(today) } else { @ladder.lowest() }
}

// A constraint, and the line that it came from.
pub data Rule { line: Int, text: Text, constraint: Constraint }

// Constraints and lists of prices refer to a product by its position here.
pub data Sheet { products: List<Product>, rules: List<Rule> }
  where rules.all(rule => rule.constraint.is_within(products.size))

pub spec fn Sheet.permits(self, prices: [Cents]) -> Bool {
  prices.size == @products.size
    and every at, product in @products { product.ladder.permits(prices[at]) }
}

pub spec fn Sheet.cuts_nothing(self, prices: [Cents]) -> Bool {
  prices.size == @products.size
    and every at, product in @products { not product.is_cut_at(prices[at]) }
}

// Each price is on its ladder and no lower than today's, and each rule is met.
pub spec fn Sheet.accepts(self, prices: [Cents]) -> Bool {
  @permits(prices)
    and @cuts_nothing(prices)
    and every rule in @rules { rule.constraint.holds(prices) }
}

// The same, but for the rules that are ceilings.
pub spec fn Sheet.accepts_without_ceilings(self, prices: [Cents]) -> Bool {
  @permits(prices) and @cuts_nothing(prices) and every rule in @rules {
    rule.constraint.target is none or rule.constraint.holds(prices)
  }
}

pub spec fn Sheet.is_too_dear_today(self, product: Size, price: Cents) -> Bool {
  product < @products.size
    and @products[product].today == price
    and @products[product].is_above_ladder()
}

// The products whose prices today are above their ladders, with those prices, in the order that
// they're declared.
pub fn Sheet.too_dear_today(self) -> List<(Size, Cents)> {
  claim every entry in result { @is_too_dear_today(entry.0, entry.1) }
  claim every at, product in @products {
    if product.is_above_ladder() {
      any entry in result { entry.0 == at }
    }
  }

  var found = List<(Size, Cents)>()
  for at, product in @products {
    prove product.ladder.permits(product.ladder.lowest())
    today = product.today else continue
    if product.start() is none { found.push((at, today)) }
  }

  found
}

pub spec fn Rule.pushes(self, from: Int, to: Int) -> Bool {
  @constraint.target is some(target)
    and target.product == to
    and any input in @constraint.inputs { input.product == from }
}

pub spec fn Rule.is_among(self, pushes: [(Int, Int)]) -> Bool {
  target = @constraint.target else return true
  every input in @constraint.inputs { pushes.has((input.product, target.product)) }
}

// A pair for each input of each rule that pushes: that input, and the product that it pushes.
pub fn Sheet.pushes(self) -> List<(Int, Int)> {
  claim every rule in @rules { rule.is_among(result) }
  claim every pair in result {
    any rule in @rules { rule.pushes(pair.0, pair.1) }
  }

  var pushes = List<(Int, Int)>()
  pushes.reserve(@rules.sum(rule => rule.constraint.inputs.size))
  for rule in @rules {
    target = rule.constraint.target else continue
    for input in rule.constraint.inputs { pushes.push((input.product, target.product)) }
  }

  pushes
}
