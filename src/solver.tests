import ./constraint { Constraint, Term }
import ./ladder { Ladder, Run }
import ./samples { Sample }
import ./sheet { Rule }

fn is_met(constraint: Constraint, prices: [Int]) -> Bool {
  left = if constraint.target is some(term) { term.weight * prices[term.product] } else { 0 }
  left >= constraint.base + constraint.inputs.sum(term => term.weight * prices[term.product])
}

// Tries every list of permitted prices, and keeps each product's lowest in any that meets the
// rules.
fn lowest_by_search(sample: Sample) -> List<Int>? {
  rules = sample.sheet().rules
  [a, b, c] = sample.rungs
  var lowest: List<Int>? = none
  for x in a.foot..=samples.top by a.step {
    for y in b.foot..=samples.top by b.step {
      for z in c.foot..=samples.top by c.step {
        if not rules.all(rule => is_met(rule.constraint, [x, y, z])) { continue }
        lowest = if lowest is some(best) {
          [min(best[0], x), min(best[1], y), min(best[2], z)]
        } else {
          [x, y, z]
        }
      }
    }
  }

  lowest
}

fn settled_prices(sheet: Sheet) -> List<Int>? {
  :settled(prices) = settle(sheet) else return none
  prices.map(price => Int(price))
}

test "the solver finds what an exhaustive search does" (sample: Sample, count: samples.Foot) {
  // Long lists of rules nearly always conflict, so a short one is tried too.
  expect settled_prices(sample.sheet()) == lowest_by_search(sample)
  short = Sample { ..sample, shapes: sample.shapes.first_items(count + 1) }
  expect settled_prices(short.sheet()) == lowest_by_search(short)
}

test "a need that's too large for any price is off the ladder" {
  top = Int.max_value()
  ladder = Frozen.of(Ladder { name: "tall", runs: [Run.single(top)] })
  constraint = Constraint {
    target: Term { product: 0, weight: 1 },
    base: 0,
    inputs: [Term { product: 1, weight: 2 }],
  }

  sheet = Sheet {
    products: [Product { name: "a", ladder }, Product { name: "b", ladder }],
    rules: [Rule { line: 1, text: "a >= 2 * b", constraint }],
  }

  expect settle(sheet) == :off_ladder(0, 0, i128(top) * 2)
}
