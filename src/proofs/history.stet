// What really happened, for the claims about a history and its chains to refer to.
part of history

// The prices at the start, and every push since. A time is a number of pushes.
pub spec data Past { starts: List<Cents>, pushes: List<Push> }

pub spec fn Past.then(self, push: Push) -> Past { Past { ..self, pushes: @pushes + [push] } }

pub spec fn Past.at(self, time: Int, product: Size) -> Standing {
  claim result.product == product

  if not 0 < time <= @pushes.size {
    return Standing { product, price: @starts.get(product) else 0, pushes: 0 }
  }

  raised = @pushes[time - 1].raised
  if raised.product == product { raised } else { @at(time - 1, product) }
}

pub spec fn Past.now(self, product: Size) -> Standing {
  opaque
  @at(@pushes.size, product)
}

pub spec fn Past.had(self, time: Int, standing: Standing) -> Bool {
  standing.product < @starts.size and standing == @at(time, standing.product)
}

pub spec fn Past.has_now(self, standing: Standing) -> Bool { @had(@pushes.size, standing) }

spec fn Past.ever_had(self, standing: Standing) -> Bool {
  any time in 0..=@pushes.size { @had(time, standing) }
}

pub spec fn Past.ends_at(self, prices: [Cents]) -> Bool {
  prices.size == @starts.size and every product: Size {
    if product < prices.size { @now(product).price == prices[product] }
  }
}

// Each push read its inputs as they stood, and raised a price.
pub spec fn Past.is_in_order(self) -> Bool {
  opaque
  every time, push in @pushes { @could_make(time, push) }
}

spec fn Past.could_make(self, time: Int, push: Push) -> Bool {
  before = @at(time, push.raised.product)
  push.raised.product < @starts.size
    and push.raised.pushes == before.pushes + 1
    and push.raised.price > before.price
    and every input in push.inputs { @had(time, input) }
}

// Every product starts where it should, and every push is one that its rule called for.
pub spec fn Past.obeys(self, sheet: Sheet) -> Bool {
  @starts.size == sheet.products.size
    and (every at, product in sheet.products { product.starts_at(@starts[at]) })
    and every push in @pushes { push.is_called_for(sheet) }
}

// At the prices of its inputs the rule needs just `need`, and the ladder's next price is `raised`.
pub spec fn Push.is_called_for(self, sheet: Sheet) -> Bool {
  opaque
  if @rule >= sheet.rules.size or @raised.product >= sheet.products.size { return false }
  constraint = sheet.rules[@rule].constraint
  are_inputs_of(@inputs, constraint)
    and constraint.asks(demand_at(@inputs, constraint), @raised.product, @need)
    and sheet.products[@raised.product].ladder.is_lowest_from(@need, @raised.price)
}

pub spec fn are_inputs_of(standings: [Standing], constraint: Constraint) -> Bool {
  standings.size == constraint.inputs.size
    and every at, input in constraint.inputs { standings[at].product == input.product }
}

pub spec fn demand_at(standings: [Standing], constraint: Constraint) -> Int {
  constraint.base + range_list(0, min(standings.size, constraint.inputs.size))
    .sum(at => constraint.inputs[at].weight * standings[at].price)
}

spec fn Event.time(self) -> Int {
  match self {
    :logged(time, _) => time
    :unlogged(unlogged) => unlogged.time
  }
}

spec fn Past.has_push(self, time: Int, push: Push) -> Bool {
  0 < time <= @pushes.size and @pushes[time - 1] == push
}

spec fn Past.has_event(self, event: Event) -> Bool { @has_push(event.time(), event.push()) }

// Its inputs are where its case says that they are.
spec fn Event.has_inputs(self, logged: Int) -> Bool {
  match self {
    :logged(time, _) => time <= logged
    :unlogged(unlogged) => unlogged.inputs == unlogged.push.inputs
  }
}

spec fn Past.starts_with(self, start: Past) -> Bool {
  @starts == start.starts
    and start.pushes.size <= @pushes.size
    and @pushes[..start.pushes.size] == start.pushes
}

// It came after the pushes that were logged, and has its own copy of its inputs.
spec fn Past.has_kept(self, unlogged: Unlogged, logged: Int) -> Bool {
  @has_push(unlogged.time, unlogged.push)
    and unlogged.time > logged
    and unlogged.inputs == unlogged.push.inputs
}

spec fn Trail.kept(self) -> List<Unlogged> { @early + @late.items() }

spec fn Trail.is_kept_from(self, past: Past, product: Size, logged: Int) -> Bool {
  every unlogged in @kept() {
    past.has_kept(unlogged, logged) and unlogged.push.raised.product == product
  }
}

// The products that the history takes each rule to read.
pub spec fn History.rule_inputs(self) -> List<List<Size>> { @log.index.products }

proof fn past_is_unchanged(past: Past, push: Push, time: Int, product: Size) {
  require time <= past.pushes.size

  about past.then(push).at(time, product)
  claim past.then(push).at(time, product) == past.at(time, product)
}
