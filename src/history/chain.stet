// Builds a chain from the pushes that a price rests on.
part of history

pub type Link =
  | start(Standing)  // An input that hadn't been pushed yet.
  | push(Push)
  | skip(Standing, count: Int)  // An input that got here by pushes that aren't shown.

// The pushes that led to these standings, in the order that they were made. Each input of a push is
// at the price that the chain last gave it.
pub fn History.chain(edit self, ends: [Standing]) -> List<Link> {
  proved require every end in ends { @past.has_now(end) }

  claim @past.is_chain(result, @detail) and every end in ends { shows(result, end) }
  claim @past.blames_fairly(result, ends)
  claim @past == old @past and @detail == old @detail

  var chain = Chain { past: @past, detail: proof_only(@detail) }, cursor = Cursor {}
  causes = @causes(ends)
  events = match @detail {
    :every_push => causes
    :ends_of_loops =>
      ends_of_loops(causes.map(event => event.push().raised.product)).map(at => causes[at])
  }

  for at, event in events {
    invariant @past.blames_fairly(chain.links, ends)

    // The chain never runs ahead of the events, so it shows no input above what the push read.
    invariant chain.is_behind(if at == 0 { 0 } else { events[at - 1].time() })

    // Nor does it lag them, so an input that was pushed is never said to be at its start.
    invariant every done in events[..at] { chain.has_reached(done.push().raised) }

    invariant every standing: Standing {
      if @log.has_given(cursor, standing) { chain.has_reached(standing) }
    }

    spec time = event.time() - 1
    proof chain.stays_behind(if at == 0 { 0 } else { events[at - 1].time() }, time)
    prove every input in event.push().inputs { chain.is_ready_for(input) } by {
      chain.has_shown_cause(events, at, time, input)
    }

    prove every input in event.push().inputs { @past.rests_on(ends, input) } by {
      @past.rests_on_input(ends, event.push(), input)
    }

    inputs = match event {
      :logged(made_at, _) => @log.new_inputs(made_at, edit cursor)
      :unlogged(unlogged) => unlogged.inputs
    }

    chain.catch_up(inputs, @log.starts, proof_only(time))
    prove every input in event.push().inputs { shows(chain.links, input) }
    chain.add_push(event)
  }

  chain.catch_up(ends, @log.starts, proof_only(@time))
  chain.links
}

type Chain {
  links: List<Link> = [],
  pushes_shown: Map<Size, Int> = Map(),
  past: ProofOnly<Past>,
  detail: ProofOnly<Detail>,
}
  claim @past.is_in_order() and @past.is_chain(@links, @detail)
  claim every product: Size {
    @pushes_shown.get(product) == last_shown(@links, product)?.pushes
  }

fn Chain.add(edit self, standing: Standing, take link: Link) {
  proved require link.standing() == standing, @past.may_follow(@links, link, @detail)

  claim @past == old @past and @detail == old @detail and @links == old @links + [old link]
  claim every product: Size {
    last_shown(@links, product)
      == if product == standing.product { standing } else { last_shown(old @links, product) }
  }

  @pushes_shown[standing.product] = standing.pushes
  @links.push(link)
}

fn Chain.add_push(edit self, event: Event) {
  proved require @past.has_event(event), @is_behind(event.time() - 1)
  proved require every input in event.push().inputs { shows(@links, input) }

  claim @is_ahead_of(old self) and @is_behind(event.time()) and @has_reached(event.push().raised)
  claim @only_adds(old self, [event.push().raised])

  proof @past.only_rises(0, event.time(), event.push().raised.product)
  @add(event.push().raised, :push(event.push()))
}

// Adds a link for each standing that the chain doesn't account for yet.
fn Chain.catch_up(edit self, standings: [Standing], starts: [Cents], time: ProofOnly<Int>) {
  proved require starts == @past.starts, 0 <= time <= @past.pushes.size, @is_behind(time)
  proved require every standing in standings {
    @past.had(time, standing) and @is_ready_for(standing)
  }

  claim @is_ahead_of(old self) and @is_behind(time) and @only_adds(old self, standings)
  claim every standing in standings { shows(@links, standing) }

  for at, standing in standings {
    invariant @is_ahead_of(old self) and @is_behind(time) and @only_adds(old self, standings)
    invariant every done in standings[..at] { shows(@links, done) }

    product = standing.product
    proof @past.only_rises(0, time, product)
    if not @pushes_shown.has(product) {
      start = Standing { product, price: starts[product], pushes: 0 }
      @add(start, :start(start))
    }

    skipped = standing.pushes - @pushes_shown[product]
    if skipped > 0 { @add(standing, :skip(standing, skipped)) }
  }
}
