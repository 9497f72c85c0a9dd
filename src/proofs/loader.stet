// The words that the loader's claims use, to tie a sheet to the lines of its file.
part of loader

// Each product's name stands for its price, and each `let`'s for what its expression comes to.
spec fn gives_values(file: [Parsed], products: [Product], prices: [Cents], values: Values) -> Bool {
  (every at, product in products { values.get(product.name) == formula.dollars(at, prices) })
    and every parsed in file {
      if parsed.statement is :value(name, expression) {
        values.get(name) == expression.value(values)
      }
    }
}

spec fn all_met(file: [Parsed], values: Values) -> Bool {
  every parsed in file { parsed.statement.is_met(values) }
}

spec fn mixes_nothing(statement: Statement, percentages: Set<Text>) -> Bool {
  match statement {
    :rule(left, _, right) => kind.are_alike(left, right, percentages)
    :margin(price, _, rate, cost) =>
      kind.is_pure(rate, true, percentages) and kind.are_alike(price, cost, percentages)
    :ladder(_) | :value(..) | :products(..) => true
  }
}

spec fn rules_hold(rules: [Rule], prices: [Cents]) -> Bool {
  every rule in rules { rule.constraint.holds(prices) }
}

spec fn breaks_line(file: [Parsed], rule: Rule, values: Values) -> Bool {
  any parsed in file {
    parsed.line.number == rule.line
      and parsed.line.text == rule.text
      and not parsed.statement.is_met(values)
  }
}

spec fn Scope.cites_its_line(self, rule: Rule, file: [Parsed]) -> Bool {
  any parsed in file {
    rule.line == parsed.line.number
      and rule.text == parsed.line.text
      and every prices: List<Cents> {
        every values: Values {
          if agree(@formulas, prices, values) and parsed.statement.is_met(values) {
            rule.constraint.holds(prices)
          }
        }
      }
  }
}

spec fn are_declared(ladders: Map<Text, Frozen<Ladder>>, file: [Parsed]) -> Bool {
  every name, ladder in ladders { ladder.name == name and declares_ladder(file, ladder) }
}

spec fn declares_ladder(file: [Parsed], ladder: Ladder) -> Bool {
  any parsed in file { parsed.statement is :ladder(declared) and declared == ladder }
}

// A line puts the product on a ladder of that name, and another gives that ladder its prices.
spec fn declares(file: [Parsed], product: Product) -> Bool {
  declares_ladder(file, product.ladder) and any parsed in file {
    parsed.statement is :products(names, ladder)
      and names.has(product.name)
      and ladder == product.ladder.name
  }
}

// The products and definitions are the file's, and the only formulas so far are the prices.
spec fn Scope.comes_from(self, file: [Parsed]) -> Bool {
  (every product in @products { declares(file, product) })
    and (every name, definition in @definitions { has_let(file, name, definition.expression) })
    and every name, known in @formulas {
      any at, product in @products { product.name == name and known.is_price_of(at) }
    }
}

spec fn has_let(file: [Parsed], name: Text, expression: Expression) -> Bool {
  any parsed in file {
    parsed.statement is :value(declared, value)
      and declared == name
      and identical(value, expression)
  }
}

spec fn defines(definitions: Map<Text, Definition>, values: Values) -> Bool {
  every name, definition in definitions { values.get(name) == definition.expression.value(values) }
}
