// The pushes that were made, and the chain of them that's behind a price.
import ./constraint { Constraint }
import ./money { Cents }

// Rules in a loop can push each other up every rung of a tall ladder. So that neither memory nor a
// chain grows with the ladder, only this many of a product's first and last pushes are kept.
const kept_at_each_end = 4

pub type Detail = ends_of_loops | every_push

// A product's price at some moment, and how many times it had been pushed by then.
pub data Reading { product: Size, price: Cents, pushes: Int }

// A rule needed a price of at least `need` for these inputs, and the ladder's next was `raised`.
pub data Push { rule: Size, inputs: List<Reading>, need: i128, raised: Reading }

pub type Link =
  | start(Reading)  // An input that was still at the foot of its ladder.
  | push(Push)
  | skip(Reading, count: Int)  // An input that got here by pushes that weren't kept.

data Event { time: Int, push: Push }

type Trail { count: Int = 0, early: List<Event> = [], late: Deque<Event> = Deque() }

pub type History { detail: Detail, trails: List<Trail>, time: Int = 0 }

pub fn History.new(product_count: Size, detail: Detail) -> History {
  History { detail, trails: List.filled(product_count, Trail {}) }
}

// `prices` has to be the prices as they stand now, here and below.
pub fn History.reading(self, product: Size, prices: [Cents]) -> Reading {
  Reading { product, price: prices[product], pushes: @trails[product].count }
}

pub fn History.inputs(self, constraint: Constraint, prices: [Cents]) -> List<Reading> {
  constraint.inputs.map(input => @reading(input.product, prices))
}

pub fn History.record(
  edit self,
  rule: Size,
  take inputs: List<Reading>,
  need: i128,
  product: Size,
  price: Cents,
) {
  edit trail = @trails[product]
  trail.count += 1
  @time += 1
  raised = Reading { product, price, pushes: trail.count }
  event = Event { time: @time, push: Push { rule, inputs, need, raised } }
  if @detail is :every_push or trail.early.size < kept_at_each_end {
    trail.early.push(event)
    return
  }

  trail.late.push_back(event)
  if trail.late.size > kept_at_each_end { _ = trail.late.pop_front() }
}

// The pushes that led to these readings, in the order that they were made. Each input of a push is
// at the price that the chain last gave it.
pub fn History.chain(self, ends: [Reading]) -> List<Link> {
  var chain = Chain {}
  for event in @causes(ends) {
    chain.catch_up(event.push.inputs)
    chain.add(event.push.raised, :push(event.push))
  }

  chain.catch_up(ends)
  chain.links
}

fn History.causes(self, ends: [Reading]) -> List<Event> {
  var found = Map<Int, Event>(), unexplained = copy ends
  while unexplained.pop() is some(reading) {
    if reading.pushes == 0 { continue }
    event = @trails[reading.product].latest_kept(reading.pushes)
    if found.has(event.time) { continue }
    found[event.time] = event
    unexplained.extend(event.push.inputs)
  }

  found.values().sorted_by(event => event.time)
}

// The push with this number, counting from 1, or the last one before it that was kept.
fn Trail.latest_kept(self, number: Int) -> read Event {
  before_late = @count - @late.size
  if number > before_late { return @late[number - before_late - 1] }
  @early[min(number, @early.size) - 1]
}

type Chain { links: List<Link> = [], pushes_shown: Map<Size, Int> = Map() }

fn Chain.add(edit self, reading: Reading, take link: Link) {
  @pushes_shown[reading.product] = reading.pushes
  @links.push(link)
}

// Adds a link for each reading that the chain doesn't account for yet.
fn Chain.catch_up(edit self, readings: [Reading]) {
  for reading in readings {
    match @pushes_shown.get(reading.product) {
      none => @add(reading, :start(reading))
      some(shown) if shown < reading.pushes => @add(reading, :skip(reading, reading.pushes - shown))
      some(_) => {}
    }
  }
}
