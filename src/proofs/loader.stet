// The words that the loader's claims use, to tie a sheet to the lines of its file.
part of loader

// Each product's name stands for its price, and each `let`'s for what its expression comes to.
spec fn gives_values(file: [Parsed], products: [Product], prices: [Cents], values: Values) -> Bool {
  (every at, product in products { values.get(product.name) == formula.dollars(at, prices) })
    and every parsed in file {
      if parsed.statement is :value(name, expression) {
        values.get(name) == expression.value(values)
      }
    }
}

spec fn all_met(file: [Parsed], values: Values) -> Bool {
  every parsed in file { parsed.statement.is_met(values) }
}

spec fn mixes_nothing(statement: Statement, percentages: Set<Text>) -> Bool {
  match statement {
    :rule(left, _, right) => kind.are_alike(left, right, percentages)
    :margin(price, _, rate, cost) =>
      kind.is_pure(rate, true, percentages) and kind.are_alike(price, cost, percentages)
    :ladder(_) | :value(..) | :products(..) => true
  }
}

spec fn rules_hold(rules: [Rule], prices: [Cents]) -> Bool {
  every rule in rules { rule.constraint.holds(prices) }
}

spec fn breaks_line(file: [Parsed], rule: Rule, values: Values) -> Bool {
  any parsed in file {
    parsed.line.number == rule.line
      and parsed.line.text == rule.text
      and not parsed.statement.is_met(values)
  }
}

spec fn cites_its_line(rule: Rule, file: [Parsed], scope: Scope) -> Bool {
  any parsed in file {
    rule.line == parsed.line.number
      and rule.text == parsed.line.text
      and every prices: List<Cents> {
        every values: Values {
          if agree(scope.formulas, prices, values) and parsed.statement.is_met(values) {
            rule.constraint.holds(prices)
          }
        }
      }
  }
}
