// Why carrying on past a broken ladder still finds the lowest prices.
part of needs

// Whatever is pushed by a product with no price has none.
spec fn passes_on(has_no_price: [Bool], sheet: Sheet) -> Bool {
  every rule in sheet.rules {
    if rule.constraint.target is some(target) and not is_marked(has_no_price, target.product) {
      every input in rule.constraint.inputs { not is_marked(has_no_price, input.product) }
    }
  }
}

proof fn asks_no_less(constraint: Constraint, low: [Cents], high: [Cents]) {
  require every input in constraint.inputs {
    (low.get(input.product) else 0) <= (high.get(input.product) else 0)
  }

  claim constraint.exact_demand(low) <= constraint.exact_demand(high)
}
