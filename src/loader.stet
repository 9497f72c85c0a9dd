// Reads a whole pricing file. Its lines may come in any order, so that takes several passes. Each
// reports all the mistakes that it finds, and the next only runs if there were none.
part proofs/loader

import graph
import ./constraint { Constraint, all_hold }
import ./expression { Expression, Values }
import ./formula { Formula, agree }
import ./kind
import ./ladder { Ladder }
import ./lines { BadLine, Line, Refusal, refusal }
import ./money { Cents }
import ./sheet { Product, Rule, Sheet }
import ./source { Parsed, pass }
import ./statement { Statement }
import ./tokens { Mistake }
import ./translate

// A `let`. If --set has changed it, `replaced` is the value that the file itself gives it.
data Definition { line: Line, expression: Expression, replaced: Expression? }

fn Definition.as_written(self) -> read Expression { @replaced else @expression }

// What the file's names stand for. Ladders have names of their own, apart from these.
type Scope {
  products: List<Product> = [],
  definitions: Map<Text, Definition> = Map(),
  percentages: Set<Text> = Set(),  // The `let`s that the file makes percentages.
  formulas: Map<Text, Formula> = Map(),
}

// Each change, such as "beans=0.71", takes the place of that value's `let`.
pub fn load(text: Str, changes: [Text] = []) -> Sheet {
  var file = source.parse(text)
  source.apply_changes(edit file, changes)
  sheet_of(file, declare(file))
}

fn sheet_of(file: [Parsed], take scope: Scope) -> Sheet {
  proved require scope.comes_from(file)

  // Each product has the ladder that the file gives it.
  claim if succeeds {
    every product in result.products { declares(file, product) }
  }

  // The sheet's rules hold at just those prices that meet every rule as it's written.
  claim every prices: List<Cents> {
    every values: Values {
      if succeeds and gives_values(file, result.products, prices, values) {
        rules_hold(result.rules, prices) == all_met(file, values)
      }
    }
  }

  // A rule that doesn't hold cites a line that isn't met.
  claim every prices: List<Cents> {
    every values: Values {
      if succeeds and gives_values(file, result.products, prices, values) {
        every rule in result.rules {
          rule.constraint.holds(prices) or breaks_line(file, rule, values)
        }
      }
    }
  }

  // No rule adds a percentage to an amount, or compares it with one.
  claim if succeeds {
    every parsed in file { mixes_nothing(parsed.statement, (old scope).percentages) }
  }

  if scope.products.is_empty() { fail Refusal.no_products }
  pass(file, parsed => scope.check_names(parsed.statement))
  scope.evaluate_definitions(scope.definition_order(), scope.subtotals(file))
  rules = scope.rules(file)
  Sheet { products: scope.products, rules }
}

fn Scope.rules(self, file: [Parsed]) -> List<Rule> {
  claim every prices: List<Cents> {
    every values: Values {
      if succeeds and agree(@formulas, prices, values) {
        rules_hold(result, prices) == all_met(file, values)
      }
    }
  }

  claim if succeeds {
    every rule in result { @cites_its_line(rule, file) }
  }

  claim if succeeds {
    every parsed in file { mixes_nothing(parsed.statement, @percentages) }
  }

  // This is `pass` written out, since the invariant has to know whether a line was refused.
  var rules = List<Rule>(), bad_lines = List<BadLine>()
  for at, Parsed { line, statement, .. } in file {
    invariant every prices: List<Cents> {
      every values: Values {
        if bad_lines.is_empty() and agree(@formulas, prices, values) {
          rules_hold(rules, prices) == all_met(file[..at], values)
        }
      }
    }

    invariant if bad_lines.is_empty() {
      every parsed in file[..at] { mixes_nothing(parsed.statement, @percentages) }
    }

    constraints = @constraints(statement) catch mistake {
      bad_lines.push(BadLine { line, message: mistake.message })
      continue
    }

    rules.append(constraints.map(constraint => Rule {
      line: line.number,
      text: line.text,
      constraint,
    }))
  }

  if not bad_lines.is_empty() { fail Refusal.bad_lines(bad_lines) }
  rules
}

// The file decides which `let`s are percentages, whatever --set says. This refuses nothing, not
// even a `let` that's defined by itself, since --set may have replaced the line that's wrong.
fn percentages_among(definitions: Map<Text, Definition>) -> Set<Text> {
  var percentages = Set<Text>()
  uses = uses_among(definitions, definition => definition.as_written().names())
  for names in graph.strongly_connected_components(definitions.keys(), uses) {
    found = names.filter(name => {
      (kind.of(definitions[name].as_written(), percentages) is :percentage) catch Mistake(_) {
        false
      }
    })

    percentages.extend(found)
  }

  percentages
}

fn ladders_in(file: [Parsed]) -> Map<Text, Frozen<Ladder>> {
  claim if succeeds { are_declared(result, file) }

  var ladders = Map<Text, Frozen<Ladder>>()
  pass(file, parsed => {
    :ladder(ladder) = parsed.statement else return
    if ladders.has(ladder.name) { fail declared_twice(ladder.name) }
    ladders[ladder.name] = Frozen.of(ladder)
  })

  ladders
}

fn declare(file: [Parsed]) -> Scope {
  claim if succeeds { result.comes_from(file) }

  ladders = ladders_in(file)
  var scope = Scope {}
  pass(file, parsed => {
    invariant scope.comes_from(file)

    match parsed.statement {
      :value(name, expression) => {
        if scope.has(name) { fail declared_twice(name) }
        scope.definitions[name] = Definition {
          line: parsed.line,
          expression,
          replaced: parsed.replaced,
        }
      }
      :products(names, ladder_name) => {
        ladder = ladders.get(ladder_name)
          else fail Mistake { message: "there's no ladder named {ladder_name}" }
        for name in names {
          invariant scope.comes_from(file)

          scope.add_product(Product { name, ladder })
        }
      }
      :ladder(_) | :rule(..) | :margin(..) => {}
    }
  })

  scope.percentages = percentages_among(scope.definitions)
  scope
}

fn declared_twice(name: Str) -> Mistake { Mistake { message: "{name} is declared twice" } }

fn Scope.has(self, name: Str) -> Bool { @definitions.has(name) or @formulas.has(name) }

fn Scope.add_product(edit self, take product: Product) {
  if @has(product.name) { fail declared_twice(product.name) }
  @formulas[product.name] = Formula.price_of(@products.size)
  @products.push(product)
}

fn Scope.check_names(self, statement: Statement) {
  names = names_in(statement)
  unknown = names.first_where(name => not @has(name)) else return
  fail Mistake { message: "there's no product or value named {unknown}" }
}

fn names_in(statement: Statement) -> List<Text> {
  match statement {
    :value(_, expression) => expression.names()
    :rule(left, _, right) => left.names() + right.names()
    :margin(price, _, rate, cost) => price.names() + rate.names() + cost.names()
    :ladder(_) | :products(..) => []
  }
}

// The `let`s that are used just once, and by another `let`, as the steps of a running total are.
fn Scope.subtotals(self, file: [Parsed]) -> Set<Text> {
  var used = Set<Text>(), subtotals = Set<Text>()
  for Parsed { statement, .. } in file {
    for name in names_in(statement) {
      if not @definitions.has(name) { continue }
      if used.add(name) and statement is :value(..) {
        subtotals.add(name)
      } else {
        _ = subtotals.swap_remove(name)
      }
    }
  }

  subtotals
}

// This stops at the first mistake, since later values may depend on that one. A subtotal's formula
// is only kept until the `let` that uses it takes it over.
fn Scope.evaluate_definitions(edit self, order: [Text], subtotals: Set<Text>) {
  claim identical(@products, old @products) and identical(@percentages, old @percentages)
  claim every prices: List<Cents> {
    every values: Values {
      if agree(old @formulas, prices, values) and defines(old @definitions, values) {
        agree(@formulas, prices, values)
      }
    }
  }

  // Each value that's worked out mixes nothing, and has the kind that the file gave it.
  claim if succeeds {
    every name, definition in @definitions {
      if order.has(name) or (@formulas.has(name) and not (old @formulas).has(name)) {
        kind.is_pure(definition.expression, @percentages.has(name), @percentages)
      }
    }
  }

  var spare = Map<Text, Formula>()
  for name in order {
    invariant every prices: List<Cents> {
      every values: Values {
        if agree(old @formulas, prices, values) and defines(old @definitions, values) {
          agree(@formulas, prices, values) and agree(spare, prices, values)
        }
      }
    }

    definition = @definitions[name]
    {
      value = formula.evaluate_taking(definition.expression, @formulas, edit spare)
      if subtotals.has(name) { spare[name] = value } else { @formulas[name] = value }
      kind.check_value(name, definition.expression, @percentages)
    } catch mistake {
      fail refusal(definition.line, mistake.message)
    }
  }
}

fn Scope.definition_order(self) -> List<Text> {
  uses = uses_among(@definitions, definition => definition.expression.names())
  match graph.dependency_order(@definitions.keys(), uses) {
    :sorted(names) => names
    :cycle(names) => fail refusal(
      @definitions[names[0]].line,
      "{names[0]} is defined by itself: {names.join(" uses ")} uses {names[0]}",
    )
  }
}

fn uses_among(
  definitions: Map<Text, Definition>,
  names_used_by: fn(Definition) -> List<Text>,
) -> List<(Text, Text)> {
  var uses = List<(Text, Text)>()
  for name, definition in definitions {
    for used in names_used_by(definition) {
      if definitions.has(used) { uses.push((name, used)) }
    }
  }

  uses
}

fn Scope.constraints(self, statement: Statement) -> List<Constraint> {
  claim every prices: List<Cents> {
    every values: Values {
      if succeeds and agree(@formulas, prices, values) {
        all_hold(result, prices) == statement.is_met(values)
      }
    }
  }

  claim if succeeds { mixes_nothing(statement, @percentages) }

  match statement {
    :rule(left, comparison, right) => {
      sides = (@evaluate(left), @evaluate(right))
      kind.check_comparable(left, right, @percentages)
      translate.rule(sides.0, comparison, sides.1, @products)
    }
    :margin(price, comparison, rate, cost) => {
      parts = (@evaluate(price), @evaluate(rate), @evaluate(cost))
      kind.check_margin(price, rate, cost, @percentages)
      translate.margin(parts.0, comparison, parts.1, parts.2, @products)
    }
    :ladder(_) | :value(..) | :products(..) => []
  }
}

fn Scope.evaluate(self, expression: Expression) -> Formula {
  formula.evaluate(expression, @formulas)
}
