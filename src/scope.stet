// The names that a pricing file declares, and what each stands for.
part lets, proofs/scope

import graph
import ./expression { Expression, Values }
import ./formula { Formula, agree }
import ./kind
import ./ladder { Ladder }
import ./lines { Line, refusal }
import ./money { Cents }
import ./sheet { Product }
import ./source { Parsed, pass }
import ./statement { Statement }
import ./tokens { Mistake }

// Ladders have names of their own, apart from these.
pub type Scope {
  pub readonly products: List<Product> = [],
  definitions: Map<Text, Definition> = Map(),
  pub readonly percentages: Set<Text> = Set(),  // The `let`s that the file makes percentages.
  pub readonly formulas: Map<Text, Formula> = Map(),
}

// Declares the products and the `let`s. Only the products have formulas so far.
pub fn Scope.of(file: [Parsed]) -> Scope {
  claim if succeeds { result.comes_from(file) }

  ladders = ladders_in(file)
  var scope = Scope {}
  pass(file, parsed => {
    invariant scope.comes_from(file)

    match parsed.statement {
      :value(name, expression) => {
        if scope.has(name) { fail declared_twice(name) }
        scope.definitions[name] = Definition {
          line: parsed.line,
          expression,
          replaced: parsed.replaced,
        }
      }
      :products(names, ladder_name) => {
        ladder = ladders.get(ladder_name)
          else fail Mistake { message: "there's no ladder named {ladder_name}" }
        for name in names {
          invariant scope.comes_from(file)

          scope.add_product(Product { name, ladder })
        }
      }
      :ladder(_) | :rule(..) | :margin(..) => {}
    }
  })

  scope.percentages = percentages_among(scope.definitions)
  scope
}

fn ladders_in(file: [Parsed]) -> Map<Text, Frozen<Ladder>> {
  claim if succeeds { are_declared(result, file) }

  var ladders = Map<Text, Frozen<Ladder>>()
  pass(file, parsed => {
    :ladder(ladder) = parsed.statement else return
    if ladders.has(ladder.name) { fail declared_twice(ladder.name) }
    ladders[ladder.name] = Frozen.of(ladder)
  })

  ladders
}

fn declared_twice(name: Str) -> Mistake { Mistake { message: "{name} is declared twice" } }

fn Scope.has(self, name: Str) -> Bool { @definitions.has(name) or @formulas.has(name) }

fn Scope.add_product(edit self, take product: Product) {
  if @has(product.name) { fail declared_twice(product.name) }
  @formulas[product.name] = Formula.price_of(@products.size)
  @products.push(product)
}

pub fn Scope.check_names(self, file: [Parsed]) {
  pass(file, parsed => {
    names = names_in(parsed.statement)
    unknown = names.first_where(name => not @has(name)) else return
    fail Mistake { message: "there's no product or value named {unknown}" }
  })
}

fn names_in(statement: Statement) -> List<Text> {
  match statement {
    :value(_, expression) => expression.names()
    :rule(left, _, right) => left.names() + right.names()
    :margin(price, _, rate, cost) => price.names() + rate.names() + cost.names()
    :ladder(_) | :products(..) => []
  }
}

pub fn Scope.evaluate(self, expression: Expression) -> Formula {
  formula.evaluate(expression, @formulas)
}
