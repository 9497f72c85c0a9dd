// The pushes that were made, and the chain of them that's behind a price.
part log, proofs/history, proofs/log, proofs/chain

import ./constraint { Constraint }
import ./bit_set { BitSet }
import ./money { Cents }
import ./input_index { InputIndex }
import ./sheet { Sheet }

// Rules in a loop can push each other up every rung of a tall ladder. So that a chain doesn't grow
// with the ladder, it shows only this many of each product's first and last pushes in it.
const kept_at_each_end = 4

// Nor should memory. Any push may turn out to be a cause, so all are logged until they've used this
// much room. One that reads no price uses 1 and any other 2, so it lasts for a million at least.
// After that only the ends of each product's trail are kept.
pub const usual_room = 2_000_000

pub type Detail = ends_of_loops | every_push

// A product's price at some moment, and how many times it had been pushed by then.
pub data Standing { product: Size, price: Cents, pushes: Int }

// A rule needed a price of at least `need` for these inputs, and the ladder's next was `raised`.
pub data Push { rule: Size, inputs: ProofOnly<List<Standing>>, need: i128, raised: Standing }

pub type Link =
  | start(Standing)  // An input that hadn't been pushed yet.
  | push(Push)
  | skip(Standing, count: Int)  // An input that got here by pushes that aren't shown.

// A push that's in the log needs no copy of its inputs, since the log says where each one stood.
data Event { time: Int, push: Push, inputs: List<Standing> = [] }

// How often a product was pushed, and those of its first and last few pushes that aren't logged.
type Trail { count: Int = 0, early: List<Event> = [], late: Deque<Event> = Deque() }

// `past` has every push, including those that aren't kept. It's only there for the proofs.
pub type History {
  pub readonly detail: Detail,
  log: Log,
  trails: List<Trail>,
  room: Int,
  time: Int = 0,
  pub readonly past: ProofOnly<Past>,
}
  claim @time == @past.pushes.size and @past.is_in_order()
  claim @past.starts_with(@log.past) and @trails.size == @past.starts.size
  claim if @detail is :every_push or @room > 0 { @log.past == @past }
  claim every product, trail in @trails {
    trail.count == @past.now(product).pushes
      and trail.is_kept_from(@past, product, @log.pushes.size)
  }

pub fn History.new(sheet: Sheet, starts: [Cents], detail: Detail, room: Int) -> History {
  claim result.past == Past { starts, pushes: [] } and result.detail == detail
  claim result.rule_inputs() == input_index.products_in(sheet)

  History {
    detail,
    log: Log.new(sheet, starts),
    trails: List.filled(starts.size, Trail {}),
    room,
    past: proof_only(Past { starts, pushes: [] }),
  }
}

// `prices` has to be the prices as they stand now, here and below.
pub fn History.standing(self, product: Size, prices: [Cents]) -> Standing {
  claim result.product == product and result.price == prices[product]
  claim if @past.ends_at(prices) { @past.has_now(result) }

  Standing { product, price: prices[product], pushes: @trails[product].count }
}

pub fn History.inputs(self, constraint: Constraint, prices: [Cents]) -> List<Standing> {
  claim are_inputs_of(result, constraint)
  claim demand_at(result, constraint) == constraint.exact_demand(prices)
  claim if @past.ends_at(prices) {
    every standing in result { @past.has_now(standing) }
  }

  constraint.inputs.map(input => @standing(input.product, prices))
}

pub fn History.record(
  edit self,
  rule: Size,
  constraint: Constraint,
  prices: [Cents],
  need: i128,
  product: Size,
  price: Cents,
) {
  proved require @past.ends_at(prices), constraint.is_within(prices.size)
  proved require @past.now(product).price < price
  proved require @rule_inputs().get(rule) == constraint.inputs.map(input => input.product)

  claim @detail == old @detail and @rule_inputs() == old @rule_inputs()
  claim @past.pushes.last() is some(push)
    and @past == (old @past).then(push)
    and (push.rule, push.need) == (rule, need)
    and are_inputs_of(push.inputs, constraint)
    and demand_at(push.inputs, constraint) == constraint.exact_demand(prices)
    and (push.raised.product, push.raised.price) == (product, price)
  claim every other: Size {
    @past.now(other).price == if other == product { price } else { (old @past).now(other).price }
  }

  raised = Standing { product, price, pushes: @trails[product].count + 1 }
  spec inputs = constraint.inputs.map(input => @past.now(input.product))
  push = Push { rule, inputs: proof_only(inputs), need, raised }
  if @detail is :every_push or @room > 0 {
    @room -= if constraint.inputs.is_empty() { 1 } else { 2 }
    @log.add(push)
  } else {
    event = Event { time: @time + 1, push, inputs: @inputs(constraint, prices) }
    prove @past.then(push).has_kept(event, @log.pushes.size)
    @trails[product].keep(event)
  }

  @trails[product].count += 1
  @past = proof_only(@past.then(push))
  @time += 1
}

fn Trail.keep(edit self, take event: Event) {
  claim @count == old @count
  claim every kept in @events() { kept == old event or (old self).events().has(kept) }

  if @count < kept_at_each_end {
    @early.push(event)
    return
  }

  @late.push_back(event)
  if @late.size > kept_at_each_end { _ = @late.pop_front() }
}

// The pushes that led to these standings, in the order that they were made. Each input of a push is
// at the price that the chain last gave it.
pub fn History.chain(edit self, ends: [Standing]) -> List<Link> {
  proved require every end in ends { @past.has_now(end) }

  claim @past.is_chain(result, @detail) and every end in ends { shows(result, end) }
  claim @past.blames_fairly(result, ends)
  claim @past == old @past and @detail == old @detail

  var chain = Chain { past: @past, detail: proof_only(@detail) }, cursor = Cursor {}
  causes = @causes(ends)
  events = match @detail {
    :every_push => causes
    :ends_of_loops =>
      ends_of_loops(causes.map(event => event.push.raised.product)).map(at => causes[at])
  }

  for at, event in events {
    invariant @past.blames_fairly(chain.links, ends)

    // The chain never runs ahead of the events, so it shows no input above what the push read.
    invariant chain.is_behind(if at == 0 { 0 } else { events[at - 1].time })

    // Nor does it lag them, so an input that was pushed is never said to be at its start.
    invariant every done in events[..at] { chain.has_reached(done.push.raised) }

    invariant every standing: Standing {
      if @log.has_given(cursor, standing) { chain.has_reached(standing) }
    }

    spec time = event.time - 1
    proof chain.stays_behind(if at == 0 { 0 } else { events[at - 1].time }, time)
    prove every input in event.push.inputs { chain.is_ready_for(input) } by {
      chain.has_shown_cause(events, at, time, input)
    }

    prove every input in event.push.inputs { @past.rests_on(ends, input) } by {
      @past.rests_on_input(ends, event.push, input)
    }

    inputs = if event.time <= @log.pushes.size {
      @log.new_inputs(event.time, edit cursor)
    } else {
      event.inputs
    }

    chain.catch_up(inputs, @log.starts, proof_only(time))
    prove every input in event.push.inputs { shows(chain.links, input) }
    chain.add_push(event)
  }

  chain.catch_up(ends, @log.starts, proof_only(@time))
  chain.links
}

// The pushes that these standings rest on, as far back as they were kept.
fn History.causes(edit self, ends: [Standing]) -> List<Event> {
  proved require every end in ends { @past.has_now(end) }

  claim @past == old @past and @detail == old @detail and @log.past == old @log.past
  claim are_in_order(result) and every event in result { @past.has_event(event) }
  claim every event in result {
    event.time <= @log.pushes.size or event.inputs == event.push.inputs
  }

  claim every event in result { @past.rests_on(ends, event.push.raised) }
  claim every end in ends { has_cause(result, end, @detail) }
  claim every event in result {
    every input in event.push.inputs { has_cause(result, input, @detail) }
  }

  (times, later) = @back_to_log(ends)
  logged = @log.causes(times, @detail)
  prove every time in logged { @past.rests_on(ends, @log.past.push_at(time).raised) } by {
    @past.rests_through(@log.past, ends, @log.past.raised_at(times), @log.past.push_at(time).raised)
  }

  logged.map(time => Event { time, push: @log.pushes[time - 1] }) + later
}

// Follows these standings back through the pushes that came after the log was full. It returns the
// times at which that leads into the log, and those pushes.
fn History.back_to_log(self, ends: [Standing]) -> (List<Int>, List<Event>) {
  proved require every end in ends { @past.has_now(end) }

  claim every time in result.0 {
    @log.past.is_time(time) and @past.rests_on(ends, @log.past.push_at(time).raised)
  }

  claim are_in_order(result.1) and every event in result.1 {
    @past.has_kept(event, @log.pushes.size) and @past.rests_on(ends, event.push.raised)
  }

  claim if @detail is :every_push {
    every end in ends { @log.past.is_made_by(end, result.0) }
  }

  prove every end in ends { @past.rests_on(ends, end) } by { @past.rests_on_end(ends, end) }
  var found = Map<Int, Event>(), times = List<Int>(), unexplained = copy ends
  while unexplained.pop() is some(standing) {
    invariant every time, event in found {
      event.time == time and @past.has_kept(event, @log.pushes.size)
    }

    invariant every _, event in found { @past.rests_on(ends, event.push.raised) }
    invariant every each in unexplained { @past.ever_had(each) and @past.rests_on(ends, each) }
    invariant every time in times {
      @log.past.is_time(time) and @past.rests_on(ends, @log.past.push_at(time).raised)
    }

    invariant if @detail is :every_push {
      every end in ends { unexplained.has(end) or @log.past.is_made_by(end, times) }
    }

    if standing.pushes == 0 { continue }
    proof @past.is_not_ahead(standing)
    if @log.time_of(standing) is some(time) {
      proof @past.made_by(standing, time)
      times.push(time)
      continue
    }

    event = @trails[standing.product].get(standing.pushes) else continue
    prove @past.has_kept(event, @log.pushes.size)
    proof @past.made_by(standing, event.time)
    if found.has(event.time) { continue }
    prove every input in event.push.inputs {
      @past.ever_had(input) and @past.rests_on(ends, input)
    } by {
      prove @past.had(event.time - 1, input)
      @past.rests_on_input(ends, event.push, input)
    }

    found[event.time] = event
    unexplained.extend(event.inputs)
  }

  (times, found.values().sorted_by(event => event.time))
}

// The push with this number, counting from 1, if it was kept without being logged.
fn Trail.get(self, number: Int) -> read Event? {
  for event in @early {
    if event.push.raised.pushes == number { return event }
  }

  for event in @late {
    if event.push.raised.pushes == number { return event }
  }

  none
}

// The positions of each product's first few pushes and its last few, given the product of each.
fn ends_of_loops(products: [Size]) -> List<Size> {
  claim every later in 0..result.size {
    result[later] < products.size and every earlier in 0..later { result[earlier] < result[later] }
  }

  var totals = Map<Size, Int>(), seen = Map<Size, Int>(), kept = List<Size>()
  for product in products { totals.increment(product) }
  for at, product in products {
    seen.increment(product)
    if seen[product] <= kept_at_each_end or seen[product] > totals[product] - kept_at_each_end {
      kept.push(at)
    }
  }

  kept
}

type Chain {
  links: List<Link> = [],
  pushes_shown: Map<Size, Int> = Map(),
  past: ProofOnly<Past>,
  detail: ProofOnly<Detail>,
}
  claim @past.is_in_order() and @past.is_chain(@links, @detail)
  claim every product: Size {
    @pushes_shown.get(product) == last_shown(@links, product)?.pushes
  }

fn Chain.add(edit self, standing: Standing, take link: Link) {
  proved require link.standing() == standing, @past.may_follow(@links, link, @detail)

  claim @past == old @past and @detail == old @detail and @links == old @links + [old link]
  claim every product: Size {
    last_shown(@links, product)
      == if product == standing.product { standing } else { last_shown(old @links, product) }
  }

  @pushes_shown[standing.product] = standing.pushes
  @links.push(link)
}

fn Chain.add_push(edit self, event: Event) {
  proved require @past.has_event(event), @is_behind(event.time - 1)
  proved require every input in event.push.inputs { shows(@links, input) }

  claim @is_ahead_of(old self) and @is_behind(event.time) and @has_reached(event.push.raised)
  claim @only_adds(old self, [event.push.raised])

  proof @past.only_rises(0, event.time, event.push.raised.product)
  @add(event.push.raised, :push(event.push))
}

// Adds a link for each standing that the chain doesn't account for yet.
fn Chain.catch_up(edit self, standings: [Standing], starts: [Cents], time: ProofOnly<Int>) {
  proved require starts == @past.starts, 0 <= time <= @past.pushes.size, @is_behind(time)
  proved require every standing in standings {
    @past.had(time, standing) and @is_ready_for(standing)
  }

  claim @is_ahead_of(old self) and @is_behind(time) and @only_adds(old self, standings)
  claim every standing in standings { shows(@links, standing) }

  for at, standing in standings {
    invariant @is_ahead_of(old self) and @is_behind(time) and @only_adds(old self, standings)
    invariant every done in standings[..at] { shows(@links, done) }

    product = standing.product
    proof @past.only_rises(0, time, product)
    if not @pushes_shown.has(product) {
      start = Standing { product, price: starts[product], pushes: 0 }
      @add(start, :start(start))
    }

    skipped = standing.pushes - @pushes_shown[product]
    if skipped > 0 { @add(standing, :skip(standing, skipped)) }
  }
}
