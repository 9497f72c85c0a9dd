// What it means for a chain to be true, and why the one that's built is.
part of history

pub spec fn Link.standing(self) -> Standing {
  match self {
    :start(standing) | :skip(standing, _) => standing
    :push(push) => push.raised
  }
}

// Where someone who has read these links would take the product to stand.
pub spec fn last_shown(links: [Link], product: Size) -> Standing? {
  last = links.last() else return none
  if last.standing().product == product { return last.standing() }
  last_shown(links[..links.size - 1], product)
}

pub spec fn shows(links: [Link], standing: Standing) -> Bool {
  last_shown(links, standing.product) == standing
}

pub spec fn Past.is_chain(self, links: [Link], detail: Detail) -> Bool {
  last = links.last() else return true
  above = links[..links.size - 1]
  @is_chain(above, detail) and @may_follow(above, last, detail)
}

pub spec fn Past.may_follow(self, above: [Link], link: Link, detail: Detail) -> Bool {
  shown = last_shown(above, link.standing().product)
  match link {
    :start(standing) => shown is none and @had(0, standing)
    :push(push) => @pushes.has(push)
      and (every input in push.inputs { shows(above, input) })
      and (shown is none or (shown is some(before) and before.price < push.raised.price))
    :skip(standing, count) => detail is :ends_of_loops
      and @ever_had(standing)
      and shown is some(before)
      and before.price < standing.price
      and count == standing.pushes - before.pushes
  }
}

// It's one of the ends, or it was read by the push that made a standing which they rest on.
pub spec fn Past.rests_on(self, ends: [Standing], standing: Standing) -> Bool {
  any steps: Steps { @leads_to(ends, standing, steps.count) }
}

spec data Steps { count: Int }

spec fn Past.leads_to(self, ends: [Standing], standing: Standing, steps: Int) -> Bool {
  if steps <= 0 { return ends.has(standing) }
  any push in @pushes {
    push.inputs.has(standing) and @leads_to(ends, push.raised, steps - 1)
  }
}

// No push gets the blame for a price that doesn't rest on it.
pub spec fn Past.blames_fairly(self, links: [Link], ends: [Standing]) -> Bool {
  every link in links { link is :start(_) or @rests_on(ends, link.standing()) }
}

spec fn Standing.is_at_or_before(self, later: Standing) -> Bool {
  self == later or (@pushes < later.pushes and @price < later.price)
}

proof fn Past.only_rises(self, earlier: Int, later: Int, product: Size) {
  require @is_in_order(), 0 <= earlier <= later <= @pushes.size
  decreases later
  claim @at(earlier, product).is_at_or_before(@at(later, product))

  if earlier < later { @only_rises(earlier, later - 1, product) }
}

spec fn are_in_order(events: [Event]) -> Bool {
  every later in 0..events.size {
    every earlier in 0..later { events[earlier].time() < events[later].time() }
  }
}

proof fn Past.rests_on_end(self, ends: [Standing], end: Standing) {
  require ends.has(end)
  claim @rests_on(ends, end)
}

proof fn Past.rests_on_input(self, ends: [Standing], push: Push, input: Standing) {
  require @pushes.has(push), push.inputs.has(input), @rests_on(ends, push.raised)
  claim @rests_on(ends, input)

  prove every steps: Steps {
    if @leads_to(ends, push.raised, steps.count) { @rests_on(ends, input) }
  } by {
    @rests_after(ends, input, Steps { count: max(steps.count, 0) + 1 })
  }
}

proof fn Past.rests_after(self, ends: [Standing], standing: Standing, steps: Steps) {
  require @leads_to(ends, standing, steps.count)
  claim @rests_on(ends, standing)
}

proof fn Past.is_not_ahead(self, standing: Standing) {
  require @is_in_order(), @ever_had(standing)
  claim 0 <= standing.pushes <= @now(standing.product).pushes

  prove every time in 0..=@pushes.size {
    if @had(time, standing) { 0 <= standing.pushes <= @now(standing.product).pushes }
  } by {
    @only_rises(0, time, standing.product)
    @only_rises(time, @pushes.size, standing.product)
  }
}

// A product's price is fixed by how many times it has been pushed.
proof fn Past.made_by(self, standing: Standing, made: Int) {
  require @is_in_order(), @ever_had(standing), @numbers(made, standing.product, standing.pushes)
  claim @push_at(made).raised == standing

  prove every time in 0..=@pushes.size {
    if @had(time, standing) { @push_at(made).raised == standing }
  } by {
    @only_rises(min(time, made), max(time, made), standing.product)
  }
}

// The push that made this standing is among the events, unless the chain is allowed to skip it.
spec fn has_cause(events: [Event], standing: Standing, detail: Detail) -> Bool {
  standing.pushes == 0
    or detail is :ends_of_loops
    or any event in events { event.push().raised == standing }
}

// Apart from starts, its new links are all for these standings.
spec fn Chain.only_adds(self, before: Chain, standings: [Standing]) -> Bool {
  every link in @links {
    before.links.has(link) or link is :start(_) or standings.has(link.standing())
  }
}

// It shows nothing that happened after this time.
spec fn Chain.is_behind(self, time: Int) -> Bool {
  every product: Size {
    if last_shown(@links, product) is some(shown) {
      shown.pushes >= 0 and shown.is_at_or_before(@past.at(time, product))
    }
  }
}

spec fn Chain.has_reached(self, standing: Standing) -> Bool {
  last_shown(@links, standing.product) is some(shown) and shown.pushes >= standing.pushes
}

spec fn Chain.is_ahead_of(self, before: Chain) -> Bool {
  @past == before.past and @detail == before.detail and every product: Size {
    if last_shown(before.links, product) is some(shown) {
      last_shown(@links, product) is some(later) and later.pushes >= shown.pushes
    }
  }
}

// A start would be true of this standing, or a skip would, or neither is needed.
spec fn Chain.is_ready_for(self, standing: Standing) -> Bool {
  standing.pushes == 0 or @has_reached(standing) or @detail is :ends_of_loops
}

proof fn Chain.stays_behind(self, earlier: Int, later: Int) {
  require 0 <= earlier <= later <= @past.pushes.size, @is_behind(earlier)
  claim @is_behind(later)

  prove every product: Size {
    @past.at(earlier, product).is_at_or_before(@past.at(later, product))
  } by {
    @past.only_rises(earlier, later, product)
  }
}

// What led to a standing came before it, so it's among the events that are done.
proof fn Chain.has_shown_cause(self, events: [Event], done: Int, time: Int, standing: Standing) {
  require 0 <= done <= events.size, 0 <= time <= @past.pushes.size
  require every event in events { @past.has_event(event) }
  require every event in events[..done] { @has_reached(event.push().raised) }
  require every at in done..events.size { events[at].time() > time }
  require @past.had(time, standing), has_cause(events, standing, @detail)
  claim @is_ready_for(standing)

  if events.find_where(event => event.push().raised == standing) is some(at) {
    cause = events[at]
    if at >= done { @past.only_rises(time, cause.time() - 1, standing.product) }
  }
}
