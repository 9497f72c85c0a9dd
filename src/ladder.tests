type Small = Int where 0 <= it <= 60
type SmallStep = Int where 1 <= it <= 12
data Span { first: Small, step: SmallStep, length: Small }

test "a ladder agrees with a list of its prices" (span: Span, more: List<Span>, need: Small) {
  var runs = List<Run>(), prices = List<Int>()
  for Span { first, step, length } in more + [span] {
    runs.push(Run { first, step, limit: first + length })
    for price in first..=first + length by step { prices.push(price) }
  }

  ladder = Ladder { name: "shelf", runs }
  expect ladder.lowest() == prices.min()
  expect ladder.highest() == prices.max()
  expect ladder.lowest_from(need * 2) == prices.filter(price => price >= need * 2).min()
}

test "an ending picks out just the prices that end in it" (low: Small, high: Small) {
  digit = each(0..10)
  var found = List<Int>(), expected = List<Int>()
  if Run.with_ending(low, high, digit, 10) is some(run) {
    for price in run.first..=run.limit by run.step { found.push(price) }
  }

  for price in low..=high {
    if "{price}".ends_with("{digit}") { expected.push(price) }
  }

  expect found == expected
}

test "nothing overflows at the largest price" {
  top = Int.max_value()
  ladder = Ladder { name: "tall", runs: [Run { first: 0, step: top - 1, limit: top }] }
  expect ladder.lowest_from(1) == top - 1
  expect ladder.lowest_from(top) is none
  expect Run.with_ending(top, top, 99, 100) is none
}
