// Turns a pricing file into a sheet. Its lines may come in any order, so that takes several passes.
// Each reports all the mistakes that it finds, and the next only runs if there were none.
part proofs/loader

import ./constraint { Constraint, all_hold }
import ./expression { Values }
import ./formula { agree }
import ./kind
import ./lines { BadLine, Refusal }
import ./money { Cents }
import ./scope { Scope, declares }
import ./sheet { Product, Rule, Sheet }
import ./source { Parsed }
import ./statement { Statement }
import ./translate

// Each change, such as "beans=0.71", takes the place of that value's `let`.
pub fn load(text: Str, changes: [Text] = []) -> Sheet {
  var file = source.parse(text)
  source.apply_changes(edit file, changes)
  sheet_of(file, Scope.of(file))
}

fn sheet_of(file: [Parsed], take scope: Scope) -> Sheet {
  proved require scope.comes_from(file)

  // Each product has the ladder that the file gives it.
  claim if succeeds {
    every product in result.products { declares(file, product) }
  }

  // The sheet's rules hold at just those prices that meet every rule as it's written.
  claim every prices: List<Cents> {
    every values: Values {
      if succeeds and gives_values(file, result.products, prices, values) {
        rules_hold(result.rules, prices) == all_met(file, values)
      }
    }
  }

  // A rule that doesn't hold cites a line that isn't met.
  claim every prices: List<Cents> {
    every values: Values {
      if succeeds and gives_values(file, result.products, prices, values) {
        every rule in result.rules {
          rule.constraint.holds(prices) or breaks_line(file, rule, values)
        }
      }
    }
  }

  // No rule adds a percentage to an amount, or compares it with one.
  claim if succeeds {
    every parsed in file { mixes_nothing(parsed.statement, (old scope).percentages) }
  }

  if scope.products.is_empty() { fail Refusal.no_products }
  scope.check_names(file)
  scope.work_out_lets(file)
  rules = rules_in(file, scope)
  Sheet { products: scope.products, rules }
}

fn rules_in(file: [Parsed], scope: Scope) -> List<Rule> {
  claim every prices: List<Cents> {
    every values: Values {
      if succeeds and agree(scope.formulas, prices, values) {
        rules_hold(result, prices) == all_met(file, values)
      }
    }
  }

  claim if succeeds {
    every rule in result { cites_its_line(rule, file, scope) }
  }

  claim if succeeds {
    every parsed in file { mixes_nothing(parsed.statement, scope.percentages) }
  }

  // This is `source.pass` written out, since the invariant has to know whether a line was refused.
  var rules = List<Rule>(), bad_lines = List<BadLine>()
  for at, Parsed { line, statement, .. } in file {
    invariant every prices: List<Cents> {
      every values: Values {
        if bad_lines.is_empty() and agree(scope.formulas, prices, values) {
          rules_hold(rules, prices) == all_met(file[..at], values)
        }
      }
    }

    invariant if bad_lines.is_empty() {
      every parsed in file[..at] { mixes_nothing(parsed.statement, scope.percentages) }
    }

    constraints = constraints_of(statement, scope) catch mistake {
      bad_lines.push(BadLine { line, message: mistake.message })
      continue
    }

    rules.append(constraints.map(constraint => Rule {
      line: line.number,
      text: line.text,
      constraint,
    }))
  }

  if not bad_lines.is_empty() { fail Refusal.bad_lines(bad_lines) }
  rules
}

fn constraints_of(statement: Statement, scope: Scope) -> List<Constraint> {
  claim every prices: List<Cents> {
    every values: Values {
      if succeeds and agree(scope.formulas, prices, values) {
        all_hold(result, prices) == statement.is_met(values)
      }
    }
  }

  claim if succeeds { mixes_nothing(statement, scope.percentages) }

  match statement {
    :rule(left, comparison, right) => {
      sides = (scope.evaluate(left), scope.evaluate(right))
      kind.check_comparable(left, right, scope.percentages)
      translate.rule(sides.0, comparison, sides.1, scope.products)
    }
    :margin(price, comparison, rate, cost) => {
      parts = (scope.evaluate(price), scope.evaluate(rate), scope.evaluate(cost))
      kind.check_margin(price, rate, cost, scope.percentages)
      translate.margin(parts.0, comparison, parts.1, parts.2, scope.products)
    }
    :ladder(_) | :value(..) | :products(..) => []
  }
}
