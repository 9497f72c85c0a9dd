// Finds which `let`s are percentages, puts them in order, and works them out.
part of scope

// A `let`. If --set has changed it, `replaced` is the value that the file itself gives it.
data Definition { line: Line, expression: Expression, replaced: Frozen<Expression>? }

fn Definition.as_written(self) -> read Expression {
  if @replaced is some(value) { value } else { @expression }
}

// The file decides which `let`s are percentages, whatever --set says. This refuses nothing, not
// even a `let` that's defined by itself, since --set may have replaced the line that's wrong.
fn percentages_among(definitions: Map<Text, Definition>) -> Set<Text> {
  var percentages = Set<Text>()
  uses = uses_among(definitions, definition => definition.as_written().names())
  for names in graph.strongly_connected_components(definitions.keys(), uses) {
    found = names.filter(name => {
      (kind.of(definitions[name].as_written(), percentages) is :percentage) catch Mistake(_) {
        false
      }
    })

    percentages.extend(found)
  }

  percentages
}

// Gives each `let` its formula, after those of the `let`s that it uses.
pub fn Scope.work_out_lets(edit self, file: [Parsed]) {
  @evaluate_definitions(@definition_order(), @subtotal_names(file))
}

fn Scope.definition_order(self) -> List<Text> {
  uses = uses_among(@definitions, definition => definition.expression.names())
  match graph.dependency_order(@definitions.keys(), uses) {
    :sorted(names) => names
    :cycle(names) => fail refusal(
      @definitions[names[0]].line,
      "{names[0]} is defined by itself: {names.join(" uses ")} uses {names[0]}",
    )
  }
}

fn uses_among(
  definitions: Map<Text, Definition>,
  names_used_by: fn(Definition) -> List<Text>,
) -> List<(Text, Text)> {
  var uses = List<(Text, Text)>()
  for name, definition in definitions {
    for used in names_used_by(definition) {
      if definitions.has(used) { uses.push((name, used)) }
    }
  }

  uses
}

// A subtotal is a `let` that's used just once, and by another `let`, as in a running total.
fn Scope.subtotal_names(self, file: [Parsed]) -> Set<Text> {
  var used = Set<Text>(), subtotals = Set<Text>()
  for Parsed { statement, .. } in file {
    for name in names_in(statement) {
      if not @definitions.has(name) { continue }
      if used.add(name) and statement is :value(..) {
        subtotals.add(name)
      } else {
        _ = subtotals.swap_remove(name)
      }
    }
  }

  subtotals
}

// This stops at the first mistake, since later values may depend on that one. A subtotal's formula
// is only kept until the `let` that uses it takes it over.
fn Scope.evaluate_definitions(edit self, order: [Text], subtotal_names: Set<Text>) {
  claim identical(@products, old @products) and identical(@percentages, old @percentages)
  claim every prices: List<Cents> {
    every values: Values {
      if agree(old @formulas, prices, values) and defines(old @definitions, values) {
        agree(@formulas, prices, values)
      }
    }
  }

  // Each value that's worked out mixes nothing, and has the kind that the file gave it.
  claim if succeeds {
    every name, definition in @definitions {
      if order.has(name) or (@formulas.has(name) and not (old @formulas).has(name)) {
        kind.is_pure(definition.expression, @percentages.has(name), @percentages)
      }
    }
  }

  var subtotals = Map<Text, Formula>()
  for name in order {
    invariant every prices: List<Cents> {
      every values: Values {
        if agree(old @formulas, prices, values) and defines(old @definitions, values) {
          agree(@formulas, prices, values) and agree(subtotals, prices, values)
        }
      }
    }

    definition = @definitions[name]
    {
      value = formula.evaluate_taking(definition.expression, @formulas, edit subtotals)
      if subtotal_names.has(name) { subtotals[name] = value } else { @formulas[name] = value }
      kind.check_value(name, definition.expression, @percentages)
    } catch mistake {
      fail refusal(definition.line, mistake.message)
    }
  }
}
