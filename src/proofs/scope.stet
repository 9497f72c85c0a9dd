// The words that the scope's claims use, to tie its names to the lines of their file.
part of scope

spec fn are_declared(ladders: Map<Text, Frozen<Ladder>>, file: [Parsed]) -> Bool {
  every name, ladder in ladders { ladder.name == name and declares_ladder(file, ladder) }
}

spec fn declares_ladder(file: [Parsed], ladder: Ladder) -> Bool {
  any parsed in file { parsed.statement is :ladder(declared) and declared == ladder }
}

// A line puts the product on a ladder of that name, and another gives that ladder its prices.
pub spec fn declares(file: [Parsed], product: Product) -> Bool {
  declares_ladder(file, product.ladder) and any parsed in file {
    parsed.statement is :products(names, ladder)
      and names.has(product.name)
      and ladder == product.ladder.name
  }
}

// The products and definitions are the file's, and the only formulas so far are the prices.
pub spec fn Scope.comes_from(self, file: [Parsed]) -> Bool {
  (every product in @products { declares(file, product) })
    and (every name, definition in @definitions { has_let(file, name, definition.expression) })
    and every name, known in @formulas {
      any at, product in @products { product.name == name and known.is_price_of(at) }
    }
}

spec fn has_let(file: [Parsed], name: Text, expression: Expression) -> Bool {
  any parsed in file {
    parsed.statement is :value(declared, value)
      and declared == name
      and identical(value, expression)
  }
}

spec fn defines(definitions: Map<Text, Definition>, values: Values) -> Bool {
  every name, definition in definitions { values.get(name) == definition.expression.value(values) }
}
