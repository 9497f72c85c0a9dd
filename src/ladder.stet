// A ladder is the set of prices that a product is permitted to have. It's kept as runs of evenly
// spaced prices, so a tall ladder takes no more room than a short one.
import ./money { Cents }

pub type Step = Int where it > 0

// The prices first, first + step, first + 2 * step and so on, as far as they don't exceed limit.
pub data Run { first: Cents, step: Step, limit: Cents } where first <= limit

pub spec fn Run.has(self, price: Int) -> Bool {
  @first <= price <= @limit and (price - @first) % @step == 0
}

pub spec fn Run.ends_in(self, ending: Int, period: Int) -> Bool {
  opaque
  @step == period and @first % @step == ending
}

pub fn Run.single(price: Cents) -> Run { Run { first: price, step: 1, limit: price } }

// The prices from low to high that leave `ending` when they're divided by `period`. For example,
// those that end in .99 have an ending of 99 and a period of 100. It's none if there aren't any.
pub fn Run.with_ending(low: Cents, high: Cents, ending: Cents, period: Step) -> Run? {
  require ending < period

  claim if result is some(run) { run.ends_in(ending, period) }
  claim every price: Int {
    (result is some(run) and run.has(price)) == (low <= price <= high and price % period == ending)
  }

  distance = (ending - low).floor_mod(period)
  if distance > high - low { return none }
  Run { first: low + distance, step: period, limit: high }
}

fn Run.lowest_from(self, need: Cents) -> Cents? {
  claim if result is some(price) { @has(price) and price >= need }
  claim every other: Int {
    if @has(other) and other >= need { result is some(price) and price <= other }
  }

  if need <= @first { return @first }
  if need > @limit { return none }
  if @step == 1 { return need }  // Loops climb longest on these, and dividing is slow.
  steps = (need - @first).ceil_div(@step)
  if steps > (@limit - @first) / @step { return none }
  @first + steps * @step
}

fn Run.highest(self) -> Cents {
  claim @has(result)
  claim every other: Int {
    if @has(other) { other <= result }
  }

  @limit - (@limit - @first) % @step
}

// The runs may overlap, and come in any order.
pub data Ladder { name: Text, runs: List<Run> } where runs.size > 0

pub spec fn Ladder.permits(self, price: Int) -> Bool {
  any run in @runs { run.has(price) }
}

pub spec fn Ladder.is_lowest_from(self, need: Int, price: Int) -> Bool {
  @permits(price) and price >= need and every other: Int {
    if @permits(other) and other >= need { price <= other }
  }
}

// The lowest permitted price that's at least `need`, or none if the ladder doesn't reach that high.
pub fn Ladder.lowest_from(self, need: Cents) -> Cents? {
  claim if result is some(price) { @permits(price) and price >= need }
  claim every other: Int {
    if @permits(other) and other >= need { result is some(price) and price <= other }
  }

  var lowest: Cents? = none
  for run in @runs {
    price = run.lowest_from(need) else continue
    lowest = min(price, lowest else price)
  }

  lowest
}

pub fn Ladder.lowest(self) -> Cents {
  claim @permits(result)
  claim every other: Int {
    if @permits(other) { result <= other }
  }

  @lowest_from(0) else panic("a ladder has a run, and a run has a price")
}

pub fn Ladder.highest(self) -> Cents {
  claim @permits(result)
  claim every other: Int {
    if @permits(other) { other <= result }
  }

  @runs.map(run => run.highest()).max() else panic("a ladder has a run")
}
