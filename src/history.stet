// The pushes that were made, and the chain of them that's behind a price.
//
// This file records each push: in the log while there's room, and after that on its product's
// trail. For a chain, causes.stet traces the pushes back, loops.stet drops the middles of long
// loops, and chain.stet lays out the rest.
part history/log, history/cursor, history/trail, history/causes, history/loops, history/chain
part proofs/history, proofs/log, proofs/chain

import ./bit_set { BitSet }
import ./constraint { Constraint }
import ./input_index { InputIndex }
import ./money { Cents }
import ./sheet { Sheet }

// Memory shouldn't grow with the height of a ladder. Any push may turn out to be a cause, so all
// are logged until they've used this much room, which lasts for a million at least. After that only
// the ends of each product's trail are kept.
pub const usual_room = 2_000_000

// All pushes take the same memory, but one that reads no price is charged half. Its rule can only
// push once, so such pushes can't run away. These rates fix the push at which the log is full, so
// changing them would change the chains of runs that get that far.
fn room_for_push(constraint: Constraint) -> Int {
  if constraint.inputs.is_empty() { 1 } else { 2 }
}

pub type Detail = ends_of_loops | every_push

// A product's price at some moment, and how many times it had been pushed by then.
pub data Standing { product: Size, price: Cents, pushes: Int }

// A rule needed a price of at least `need` for these inputs, and the ladder's next was `raised`.
pub data Push { rule: Size, inputs: ProofOnly<List<Standing>>, need: i128, raised: Standing }

// `past` has every push, including those that aren't kept. It's only there for the proofs.
pub type History {
  pub readonly detail: Detail,
  log: Log,
  trails: List<Trail>,
  room: Int,
  time: Int = 0,
  pub readonly past: ProofOnly<Past>,
}
  claim @time == @past.pushes.size and @past.is_in_order()
  claim @past.starts_with(@log.past) and @trails.size == @past.starts.size
  claim if @detail is :every_push or @room > 0 { @log.past == @past }
  claim every product, trail in @trails {
    trail.count == @past.now(product).pushes
      and trail.is_kept_from(@past, product, @log.pushes.size)
  }

pub fn History.new(sheet: Sheet, starts: [Cents], detail: Detail, room: Int) -> History {
  claim result.past == Past { starts, pushes: [] } and result.detail == detail
  claim result.rule_inputs() == input_index.products_in(sheet)

  History {
    detail,
    log: Log.new(sheet, starts),
    trails: List.filled(starts.size, Trail {}),
    room,
    past: proof_only(Past { starts, pushes: [] }),
  }
}

// `prices` has to be the prices as they stand now, here and below.
pub fn History.standing(self, product: Size, prices: [Cents]) -> Standing {
  claim result.product == product and result.price == prices[product]
  claim if @past.ends_at(prices) { @past.has_now(result) }

  Standing { product, price: prices[product], pushes: @trails[product].count }
}

pub fn History.inputs(self, constraint: Constraint, prices: [Cents]) -> List<Standing> {
  claim are_inputs_of(result, constraint)
  claim demand_at(result, constraint) == constraint.exact_demand(prices)
  claim if @past.ends_at(prices) {
    every standing in result { @past.has_now(standing) }
  }

  constraint.inputs.map(input => @standing(input.product, prices))
}

pub fn History.record(
  edit self,
  rule: Size,
  constraint: Constraint,
  prices: [Cents],
  need: i128,
  product: Size,
  price: Cents,
) {
  proved require @past.ends_at(prices), constraint.is_within(prices.size)
  proved require @past.now(product).price < price
  proved require @rule_inputs().get(rule) == constraint.inputs.map(input => input.product)

  claim @detail == old @detail and @rule_inputs() == old @rule_inputs()
  claim @past.pushes.last() is some(push)
    and @past == (old @past).then(push)
    and (push.rule, push.need) == (rule, need)
    and are_inputs_of(push.inputs, constraint)
    and demand_at(push.inputs, constraint) == constraint.exact_demand(prices)
    and (push.raised.product, push.raised.price) == (product, price)
  claim every other: Size {
    @past.now(other).price == if other == product { price } else { (old @past).now(other).price }
  }

  raised = Standing { product, price, pushes: @trails[product].count + 1 }
  spec inputs = constraint.inputs.map(input => @past.now(input.product))
  push = Push { rule, inputs: proof_only(inputs), need, raised }
  if @detail is :every_push or @room > 0 {
    @room -= room_for_push(constraint)
    @log.add(push)
  } else {
    unlogged = Unlogged { time: @time + 1, push, inputs: @inputs(constraint, prices) }
    prove @past.then(push).has_kept(unlogged, @log.pushes.size)
    @trails[product].keep(unlogged)
  }

  @trails[product].count += 1
  @past = proof_only(@past.then(push))
  @time += 1
}
