// A margin of 30% on the cost in product 1: 7 * price >= 10 * cost.
fn margin() -> Constraint {
  Constraint {
    target: Term { product: 0, weight: 7 },
    base: 0,
    inputs: [Term { product: 1, weight: 10 }],
  }
}

test "a need is rounded up to a whole cent, and only if it has to be" {
  expect margin().check([99, 70]) == :needs(0, 100)
  expect margin().check([100, 70]) == :met
  expect margin().check([100, 71]) == :needs(0, 102)
}

test "a price may touch its ceiling" {
  ceiling = Constraint { target: none, base: -199, inputs: [Term { product: 0, weight: 1 }] }
  expect ceiling.check([199]) == :met
  expect ceiling.check([200]) == :over_ceiling
}

test "the largest weights and prices don't overflow" {
  top = Int.max_value()
  steepest = Constraint {
    target: Term { product: 0, weight: 1 },
    base: top,
    inputs: [Term { product: 1, weight: top }],
  }

  expect steepest.check([top, top]) == :needs(0, i128(top) * top + top)
}
