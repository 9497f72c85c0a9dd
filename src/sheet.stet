// A sheet is a family of products, and the rules that their prices have to meet.
import ./constraint { Constraint }
import ./ladder { Ladder }
import ./money { Cents }

pub data Product { name: Text, ladder: Frozen<Ladder> }

// A constraint, and the line that it came from.
pub data Rule { line: Int, text: Text, constraint: Constraint }

// Constraints and lists of prices refer to a product by its position here.
pub data Sheet { products: List<Product>, rules: List<Rule> }
  where rules.all(rule => rule.constraint.is_within(products.size))

pub spec fn Sheet.permits(self, prices: [Cents]) -> Bool {
  prices.size == @products.size
    and every at, product in @products { product.ladder.permits(prices[at]) }
}

// Each price is on its ladder, and each rule is met.
pub spec fn Sheet.accepts(self, prices: [Cents]) -> Bool {
  @permits(prices) and every rule in @rules { rule.constraint.holds(prices) }
}

// The same, but for the rules that are ceilings.
pub spec fn Sheet.accepts_without_ceilings(self, prices: [Cents]) -> Bool {
  @permits(prices) and every rule in @rules {
    rule.constraint.target is none or rule.constraint.holds(prices)
  }
}

// A pair for each input of each rule that pushes: that input, and the product that it pushes.
pub fn Sheet.pushes(self) -> List<(Int, Int)> {
  var pushes = List<(Int, Int)>()
  for rule in @rules {
    target = rule.constraint.target else continue
    for input in rule.constraint.inputs { pushes.push((input.product, target.product)) }
  }

  pushes
}
