// The solver makes the pushes, and these tests check the chains that its history gives.
import ./chain_model { demand_of, pushes_in, replay, shortened }
import ./samples { Row, Sample, rows }
import ./solver { Climb, Outcome, settle }
import ./tangles { tangle, wide_tangle, with_loop }

fn check_chains(sheet: Sheet, detail: Detail, room: Int = usual_room) {
  var outcome = settle(sheet, detail, room)
  for product, price in copy outcome.climb.prices {
    expect replay(sheet, outcome.climb.chain_behind(product), detail)[product] == price
  }

  conflict = outcome.conflict else return
  at = conflict.rule() else panic("these sheets have no prices for today")
  rule = sheet.rules[at]
  demand = demand_of(rule.constraint, replay(sheet, outcome.climb.chain_into(rule), detail))
  match rule.constraint.target {
    none => expect conflict is :over_ceiling(_) and demand > 0
    some(target) => {
      expect conflict == :off_ladder(at, target.product, demand.ceil_div(target.weight))
      expect demand > target.weight * sheet.products[target.product].ladder.highest()
    }
  }
}

// Each product's chain, and then the chain into the rule that couldn't be met.
fn chains_of(sheet: Sheet, take outcome: Outcome) -> List<List<Row>> {
  var chains = List.filled_by(sheet.products.size, product => outcome.climb.chain_behind(product))
  if outcome.conflict is some(conflict) {
    chains.push(outcome.climb.chain_into(sheet.rules[conflict.rule() else panic("a rule broke")]))
  }

  chains.map(chain => rows(chain))
}

fn push_count(climb: Climb) -> Int {
  List.filled_by(climb.prices.size, at => climb.history.standing(at, climb.prices).pushes).sum()
}

fn check_skips(sheet: Sheet, whole: Outcome, room: Int) {
  whole_chains = chains_of(sheet, whole)
  for at, chain in chains_of(sheet, settle(sheet, :ends_of_loops, room)) {
    ends: List<Size> = if at == sheet.products.size and whole.conflict?.rule() is some(rule) {
      sheet.rules[rule].constraint.inputs.map(input => input.product)
    } else {
      [at]
    }

    expect chain == shortened(sheet, whole_chains[at], ends)
    if pushes_in(chain) == pushes_in(whole_chains[at]) { expect chain == whole_chains[at] }
  }
}

test "each link of a chain follows from the ones above it" (sample: Sample) {
  check_chains(sample.sheet(), each(Detail.all))
}

test "each link of a loop that runs away follows from the ones above it" (
  sample: Sample,
  count: samples.Which,
) {
  short = Sample { ..sample, shapes: sample.shapes.first_items(count) }
  check_chains(with_loop(short), each(Detail.all))
}

test "the middle of a long loop is skipped" {
  sheet = with_loop(Sample { rungs: [samples.Rungs { foot: 0, step: 1 }; 3], shapes: [] })
  var whole = settle(sheet, :every_push), short = settle(sheet, :ends_of_loops)
  expect whole.climb.chain_behind(1).size == 21
  expect short.climb.chain_behind(1).count(link => link is :skip(..)) == 1
  check_chains(sheet, :ends_of_loops)
}

test "a chain only skips between a product's first four pushes in it and its last four" (
  seed: u64,
) {
  check_chains(tangle(seed), :ends_of_loops)
  for sheet in [tangle(seed), tangle(seed, top: 2000), wide_tangle(seed)] {
    whole = settle(sheet, :every_push)
    check_skips(sheet, whole, usual_room)

    // However many products the rules read, the usual room has to last for a million pushes. So
    // that share of it has to last for these.
    check_skips(sheet, whole, usual_room * push_count(whole.climb) / 1_000_000)
  }
}

test "a history that runs out of room still blames only true causes" (seed: u64, room: u8) {
  sheet = tangle(seed)
  check_chains(sheet, each(Detail.all), room)
  whole_chains = chains_of(sheet, settle(sheet, :every_push))
  expect chains_of(sheet, settle(sheet, :every_push, room)) == whole_chains
  for at, short in chains_of(sheet, settle(sheet, :ends_of_loops, room)) {
    pushes = pushes_in(whole_chains[at])
    expect pushes_in(short).all(push => pushes.has(push))
    expect pushes_in(short).last() == pushes.last()
  }
}
