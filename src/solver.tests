import ./constraint { Constraint, Term }
import ./ladder { Ladder, Run }
import ./samples { Sample, Today }

fn is_met(constraint: Constraint, prices: [Int]) -> Bool {
  left = if constraint.target is some(term) { term.weight * prices[term.product] } else { 0 }
  left >= constraint.base + constraint.inputs.sum(term => term.weight * prices[term.product])
}

// Tries every list of permitted prices, and keeps each product's lowest in any that meets the
// rules.
fn lowest_by_search(sample: Sample, today: [Today?; 3] = [none; 3]) -> List<Int>? {
  rules = sample.sheet().rules
  [a, b, c] = sample.rungs
  var lowest: List<Int>? = none
  for x in a.foot..=samples.top by a.step {
    for y in b.foot..=samples.top by b.step {
      for z in c.foot..=samples.top by c.step {
        if x < (today[0] else 0) or y < (today[1] else 0) or z < (today[2] else 0) { continue }
        if not rules.all(rule => is_met(rule.constraint, [x, y, z])) { continue }
        lowest = if lowest is some(best) {
          [min(best[0], x), min(best[1], y), min(best[2], z)]
        } else {
          [x, y, z]
        }
      }
    }
  }

  lowest
}

fn settled_prices(sheet: Sheet) -> List<Int>? {
  outcome = settle(sheet, :ends_of_loops)
  if outcome.conflict is not none { return none }
  outcome.climb.prices.map(price => Int(price))
}

test "the solver finds what an exhaustive search does" (sample: Sample, count: samples.Foot) {
  // Long lists of rules nearly always conflict, so a short one is tried too.
  expect settled_prices(sample.sheet()) == lowest_by_search(sample)
  short = Sample { ..sample, shapes: sample.shapes.first_items(count + 1) }
  expect settled_prices(short.sheet()) == lowest_by_search(short)
}

test "from today's prices, the solver finds what a search does" (
  all: Sample,
  today: [Today?; 3],
  count: samples.Foot,
) {
  for sample in [all, Sample { ..all, shapes: all.shapes.first_items(count) }] {
    expect settled_prices(sample.sheet(today)) == lowest_by_search(sample, today)
  }
}

test "of the products that are above their ladders today, the first is the conflict" {
  sample = Sample { rungs: [samples.Rungs { foot: 0, step: 3 }; 3], shapes: [] }
  expect settled_prices(sample.sheet([18, 16, none])) == [18, 18, 0]
  expect settle(sample.sheet([18, 19, 22]), :ends_of_loops).conflict == :too_dear_today(1, 19)
}

test "a need that's too large for any price is off the ladder" {
  top = Int.max_value()
  ladder = Frozen.of(Ladder { name: "tall", runs: [Run.single(top)] })
  constraint = Constraint {
    target: Term { product: 0, weight: 1 },
    base: 0,
    inputs: [Term { product: 1, weight: 2 }],
  }

  sheet = Sheet {
    products: [Product { name: "a", ladder }, Product { name: "b", ladder }],
    rules: [Rule { line: 1, text: "a >= 2 * b", constraint }],
  }

  expect settle(sheet, :ends_of_loops).conflict == :off_ladder(0, 0, i128(top) * 2)
}
