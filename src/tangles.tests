// Generated sheets whose rules push each other round loops, so that their chains are long.
import random
import ./constraint { Constraint, Term }
import ./ladder { Ladder, Run }
import ./money { Cents }
import ./samples { Part, Sample }
import ./sheet { Product, Rule, Sheet }

// The first two products each have to be a cent above the other.
pub fn with_loop(sample: Sample) -> Sheet {
  (a, b) = (Part { product: 0, factor: 1 }, Part { product: 1, factor: 1 })
  Sample { ..sample, shapes: sample.shapes + [:gap(a, b, 1), :gap(b, a, 1)] }.sheet()
}

// Products that all push each other up a tall ladder, by gaps and by averages, from several floors.
pub fn tangle(seed: u64, top: Cents = 120) -> Sheet {
  var rng = random.new(seed)
  count = 2 + rng.below(4)
  products = List.filled_by(count, at => {
    run = Run { first: 0, step: 1 + rng.below(4), limit: top }
    Product { name: "product{at}", ladder: Frozen.of(Ladder { name: "tall", runs: [run] }) }
  })

  rules = List.filled_by(count * 6, line => {
    target = Size(rng.below(count))
    inputs = List.filled_by(rng.below(3), _ => {
      Term { product: Size((target + 1 + rng.below(count - 1)) % count), weight: 9 }
    })

    constraint = Constraint {
      target: Term { product: target, weight: max(1, inputs.size * (9 + rng.below(2))) },
      base: if inputs.is_empty() { rng.below(40) } else { rng.below(80) - 30 },
      inputs,
    }

    Rule { line, text: "rule {line}", constraint }
  })

  Sheet { products, rules }
}

// A few products that push each other by averages of many, most of which only have a floor or
// nothing at all. They're scattered through the sheet, and some rules read much the same ones.
pub fn wide_tangle(seed: u64) -> Sheet {
  var rng = random.new(seed)
  ladder = Frozen.of(Ladder { name: "tall", runs: [Run { first: 0, step: 1, limit: 60 }] })
  products = List.filled_by(20 + rng.below(150), at => Product { name: "product{at}", ladder })
  climbers = List.filled_by(2 + rng.below(10), _ => Size(rng.below(products.size)))
  others = List.filled_by(rng.below(40), _ => Size(rng.below(products.size)))

  var constraints = others.first_items(others.size / 2).map(product => Constraint {
    target: Term { product, weight: 1 },
    base: rng.below(20),
    inputs: [],
  })

  for target in climbers + climbers {
    share = [1, 5, 10][rng.below(3)]
    products_read = Set.of(climbers + others)
      .keys()
      .sorted()
      .filter(it => { it != target and rng.below(10) < share })

    inputs = products_read.map(product => Term {
      product,
      weight: if climbers.has(product) { 100 } else { 1 },
    })

    weight = 1 + inputs.sum(input => input.weight) * (100 + rng.below(5)) / 100
    constraints.push(Constraint {
      target: Term { product: target, weight },
      base: weight * rng.below(3),
      inputs,
    })
  }

  rules = List.filled_by(constraints.size, line => {
    Rule { line, text: "rule {rng.below(100)}", constraint: constraints[line] }
  })

  Sheet { products, rules }
}
