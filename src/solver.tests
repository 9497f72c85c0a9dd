import random
import ./constraint { Constraint, Term }
import ./history { Reading }
import ./ladder { Ladder, Run }
import ./samples { Part, Rise, Row, Sample, Today, rows }

fn is_met(constraint: Constraint, prices: [Int]) -> Bool {
  left = if constraint.target is some(term) { term.weight * prices[term.product] } else { 0 }
  left >= constraint.base + constraint.inputs.sum(term => term.weight * prices[term.product])
}

// Tries every list of permitted prices, and keeps each product's lowest in any that meets the
// rules.
fn lowest_by_search(sample: Sample, today: [Today?; 3] = [none; 3]) -> List<Int>? {
  rules = sample.sheet().rules
  [a, b, c] = sample.rungs
  var lowest: List<Int>? = none
  for x in a.foot..=samples.top by a.step {
    for y in b.foot..=samples.top by b.step {
      for z in c.foot..=samples.top by c.step {
        if x < (today[0] else 0) or y < (today[1] else 0) or z < (today[2] else 0) { continue }
        if not rules.all(rule => is_met(rule.constraint, [x, y, z])) { continue }
        lowest = if lowest is some(best) {
          [min(best[0], x), min(best[1], y), min(best[2], z)]
        } else {
          [x, y, z]
        }
      }
    }
  }

  lowest
}

fn settled_prices(sheet: Sheet) -> List<Int>? {
  outcome = settle(sheet, :ends_of_loops)
  if outcome.conflict is not none { return none }
  outcome.climb.prices.map(price => Int(price))
}

test "the solver finds what an exhaustive search does" (sample: Sample, count: samples.Foot) {
  // Long lists of rules nearly always conflict, so a short one is tried too.
  expect settled_prices(sample.sheet()) == lowest_by_search(sample)
  short = Sample { ..sample, shapes: sample.shapes.first_items(count + 1) }
  expect settled_prices(short.sheet()) == lowest_by_search(short)
}

test "so it does from today's prices" (all: Sample, today: [Today?; 3], count: samples.Foot) {
  for sample in [all, Sample { ..all, shapes: all.shapes.first_items(count) }] {
    expect settled_prices(sample.sheet(today)) == lowest_by_search(sample, today)
  }
}

test "of the products that are above their ladders today, the first is the conflict" {
  sample = Sample { rungs: [samples.Rungs { foot: 0, step: 3 }; 3], shapes: [] }
  expect settled_prices(sample.sheet([18, 16, none])) == [18, 18, 0]
  expect settle(sample.sheet([18, 19, 22]), :ends_of_loops).conflict == :off_ladder(none, 1, 19)
}

test "a need that's too large for any price is off the ladder" {
  top = Int.max_value()
  ladder = Frozen.of(Ladder { name: "tall", runs: [Run.single(top)] })
  constraint = Constraint {
    target: Term { product: 0, weight: 1 },
    base: 0,
    inputs: [Term { product: 1, weight: 2 }],
  }

  sheet = Sheet {
    products: [Product { name: "a", ladder }, Product { name: "b", ladder }],
    rules: [Rule { line: 1, text: "a >= 2 * b", constraint }],
  }

  expect settle(sheet, :ends_of_loops).conflict == :off_ladder(0, 0, i128(top) * 2)
}

// Follows a chain as a reader would, checks each link against the ones above it, and returns the
// prices that it ends with.
fn replay(sheet: Sheet, chain: [Link], detail: Detail) -> List<Int?> {
  var shown = List<Int?>.filled(sheet.products.size, none)
  for link in chain {
    match link {
      :start(reading) => {
        expect shown[reading.product] is none
        expect reading.price == sheet.products[reading.product].ladder.runs[0].first
        shown[reading.product] = reading.price
      }
      :skip(reading, count) => {
        expect detail == :ends_of_loops and count > 0
        expect shown[reading.product] is some(before) and before + count <= reading.price
        shown[reading.product] = reading.price
      }
      :push(push) => {
        constraint = sheet.rules[push.rule].constraint
        target = constraint.target else panic("a ceiling can't push")
        demand = demand_of(constraint, shown)
        expect push.raised.product == target.product
        expect push.need == demand.ceil_div(target.weight)

        rungs = sheet.products[target.product].ladder.runs[0]
        var price = rungs.first
        while price * target.weight < demand { price += rungs.step }
        expect push.raised.price == price and price > (shown[target.product] else rungs.first)
        shown[target.product] = price
      }
    }
  }

  shown
}

fn demand_of(constraint: Constraint, shown: [Int?]) -> Int {
  constraint.base + constraint.inputs.sum(input => {
    input.weight * (shown[input.product] else panic("the chain leaves out an input"))
  })
}

fn check_chains(sheet: Sheet, detail: Detail, room: Int = usual_room) {
  var outcome = settle(sheet, detail, room)
  for product, price in copy outcome.climb.prices {
    expect replay(sheet, outcome.climb.chain_behind(product), detail)[product] == price
  }

  conflict = outcome.conflict else return
  at = conflict.rule() else panic("these sheets have no prices for today")
  rule = sheet.rules[at]
  demand = demand_of(rule.constraint, replay(sheet, outcome.climb.chain_into(rule), detail))
  match rule.constraint.target {
    none => expect conflict is :over_ceiling(_) and demand > 0
    some(target) => {
      expect conflict == :off_ladder(at, target.product, demand.ceil_div(target.weight))
      expect demand > target.weight * sheet.products[target.product].ladder.highest()
    }
  }
}

test "each link of a chain follows from the ones above it" (sample: Sample) {
  check_chains(sample.sheet(), each(Detail.all))
}

// The first two products each have to be a cent above the other.
fn with_loop(sample: Sample) -> Sheet {
  (a, b) = (Part { product: 0, factor: 1 }, Part { product: 1, factor: 1 })
  Sample { ..sample, shapes: sample.shapes + [:gap(a, b, 1), :gap(b, a, 1)] }.sheet()
}

test "so does each link of a loop that runs away" (sample: Sample, count: samples.Which) {
  short = Sample { ..sample, shapes: sample.shapes.first_items(count) }
  check_chains(with_loop(short), each(Detail.all))
}

test "the middle of a long loop is skipped" {
  sheet = with_loop(Sample { rungs: [samples.Rungs { foot: 0, step: 1 }; 3], shapes: [] })
  var whole = settle(sheet, :every_push), short = settle(sheet, :ends_of_loops)
  expect whole.climb.chain_behind(1).size == 21
  expect short.climb.chain_behind(1).count(link => link is :skip(..)) == 1
  check_chains(sheet, :ends_of_loops)
}

// Products that all push each other up a tall ladder, by gaps and by averages, from several floors.
fn tangle(seed: u64, top: Cents = 120) -> Sheet {
  var rng = random.new(seed)
  count = 2 + rng.below(4)
  products = List.filled_by(count, at => {
    run = Run { first: 0, step: 1 + rng.below(4), limit: top }
    Product { name: "product{at}", ladder: Frozen.of(Ladder { name: "tall", runs: [run] }) }
  })

  rules = List.filled_by(count * 6, line => {
    target = Size(rng.below(count))
    inputs = List.filled_by(rng.below(3), _ => {
      Term { product: Size((target + 1 + rng.below(count - 1)) % count), weight: 9 }
    })

    constraint = Constraint {
      target: Term { product: target, weight: max(1, inputs.size * (9 + rng.below(2))) },
      base: if inputs.is_empty() { rng.below(40) } else { rng.below(80) - 30 },
      inputs,
    }

    Rule { line, text: "rule {line}", constraint }
  })

  Sheet { products, rules }
}

// Each product's chain, and then the chain into the rule that couldn't be met.
fn chains_of(sheet: Sheet, take outcome: Outcome) -> List<List<Row>> {
  var chains = List.filled_by(sheet.products.size, product => outcome.climb.chain_behind(product))
  if outcome.conflict is some(conflict) {
    chains.push(outcome.climb.chain_into(sheet.rules[conflict.rule() else panic("a rule broke")]))
  }

  chains.map(chain => rows(chain))
}

fn pushes_in(chain: [Row]) -> List<Rise> {
  chain.filter_map(link => if link is :push(push) { push } else { none })
}

test "a chain only skips between a product's first four and last four pushes in it" (seed: u64) {
  sheet = tangle(seed)
  check_chains(sheet, :ends_of_loops)
  short_chains = chains_of(sheet, settle(sheet, :ends_of_loops))
  for at, whole in chains_of(sheet, settle(sheet, :every_push)) {
    pushes = pushes_in(whole)
    expect pushes_in(short_chains[at]) == pushes.filter(push => {
      own = pushes.filter(other => other.raised.product == push.raised.product)
      own.first_items(4).has(push) or own.last_items(4).has(push)
    })

    if pushes_in(short_chains[at]) == pushes { expect short_chains[at] == whole }
  }
}

test "a history that runs out of room still blames only true causes" (seed: u64, room: u8) {
  sheet = tangle(seed)
  check_chains(sheet, each(Detail.all), room)
  whole_chains = chains_of(sheet, settle(sheet, :every_push))
  expect chains_of(sheet, settle(sheet, :every_push, room)) == whole_chains
  for at, short in chains_of(sheet, settle(sheet, :ends_of_loops, room)) {
    pushes = pushes_in(whole_chains[at])
    expect pushes_in(short).all(push => pushes.has(push))
    expect pushes_in(short).last() == pushes.last()
  }
}

// A few products that push each other by averages of many, most of which only have a floor or
// nothing at all. They're scattered through the sheet, and some rules read much the same ones.
fn wide_tangle(seed: u64) -> Sheet {
  var rng = random.new(seed)
  ladder = Frozen.of(Ladder { name: "tall", runs: [Run { first: 0, step: 1, limit: 60 }] })
  products = List.filled_by(20 + rng.below(150), at => Product { name: "product{at}", ladder })
  climbers = List.filled_by(2 + rng.below(10), _ => Size(rng.below(products.size)))
  others = List.filled_by(rng.below(40), _ => Size(rng.below(products.size)))

  var constraints = others.first_items(others.size / 2).map(product => Constraint {
    target: Term { product, weight: 1 },
    base: rng.below(20),
    inputs: [],
  })

  for target in climbers + climbers {
    share = [1, 5, 10][rng.below(3)]
    products_read = Set.of(climbers + others)
      .keys()
      .sorted()
      .filter(it => { it != target and rng.below(10) < share })

    inputs = products_read.map(product => Term {
      product,
      weight: if climbers.has(product) { 100 } else { 1 },
    })

    weight = 1 + inputs.sum(input => input.weight) * (100 + rng.below(5)) / 100
    constraints.push(Constraint {
      target: Term { product: target, weight },
      base: weight * rng.below(3),
      inputs,
    })
  }

  rules = List.filled_by(constraints.size, line => {
    Rule { line, text: "rule {rng.below(100)}", constraint: constraints[line] }
  })

  Sheet { products, rules }
}

// What README.md says a chain shows, given all of it: each product's first four pushes and last
// four, and whatever else it takes to show the prices that those read.
fn shortened(sheet: Sheet, whole: [Row], ends: [Size]) -> List<Row> {
  var totals = Map<Size, Int>(), seen = Map<Size, Int>(), summary = Summary {}
  for push in pushes_in(whole) { totals.increment(push.raised.product) }
  for link in whole {
    match link {
      :start(reading) => summary.actual[reading.product] = reading
      :skip(..) => panic("--every-push skips nothing")
      :push(push) => {
        product = push.raised.product
        seen.increment(product)
        if seen[product] <= 4 or totals[product] - seen[product] < 4 {
          summary.show(sheet, sheet.rules[push.rule].constraint.inputs.map(input => input.product))
          summary.links.push(link)
          summary.shown[product] = push.raised.pushes
        }

        summary.actual[product] = push.raised
      }
    }
  }

  summary.show(sheet, ends)
  summary.links
}

type Summary {
  links: List<Row> = [],
  actual: Map<Size, Reading> = Map(),
  shown: Map<Size, Int> = Map(),
}

fn Summary.show(edit self, sheet: Sheet, products: [Size]) {
  for product in products {
    foot = Reading { product, price: sheet.products[product].ladder.lowest(), pushes: 0 }
    if not @shown.has(product) { @links.push(:start(foot)) }
    actual = @actual[product]
    skipped = actual.pushes - (@shown.get(product) else 0)
    if skipped > 0 { @links.push(:skip(actual, skipped)) }
    @shown[product] = actual.pushes
  }
}

fn push_count(climb: Climb) -> Int {
  List.filled_by(climb.prices.size, at => climb.history.reading(at, climb.prices).pushes).sum()
}

// The room is as much for this run's pushes as the usual room is for a million.
test "however many products the rules read, a chain only skips its middle" (seed: u64) {
  for sheet in [tangle(seed), tangle(seed, top: 2000), wide_tangle(seed)] {
    whole = settle(sheet, :every_push)
    short = settle(sheet, :ends_of_loops, usual_room * push_count(whole.climb) / 1_000_000)
    whole_chains = chains_of(sheet, whole)
    for at, chain in chains_of(sheet, short) {
      ends: List<Size> = if at == sheet.products.size and whole.conflict?.rule() is some(rule) {
        sheet.rules[rule].constraint.inputs.map(input => input.product)
      } else {
        [at]
      }

      expect chain == shortened(sheet, whole_chains[at], ends)
    }
  }
}
