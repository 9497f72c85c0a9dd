// Every push from the start, in a form that takes the same room however many prices the push read.
// A push goes by its time, which counts from 1.
part of history

type Log {
  starts: List<Cents>,  // Each product's price before any push.
  index: InputIndex,
  pushes: List<Push> = [],
  times: List<List<Int>>,  // Those of each product's pushes.
  shortcuts: Shortcuts = Shortcuts {},
  past: ProofOnly<Past>,
}
  claim @past.is_in_order() and @starts == @past.starts and @pushes == @past.pushes
  claim every push in @pushes { push.has_inputs_in(@index.products) }
  claim @times.size == @starts.size
    and every product, times in @times { @past.has_times(product, times) }
  claim every ends, times in @shortcuts.by_ends {
    @past.are_times(ends) and @past.are_causes(times, ends)
  }

fn Log.new(sheet: Sheet, starts: [Cents]) -> Log {
  claim result.past == Past { starts, pushes: [] }
    and result.index.products == input_index.products_in(sheet)

  Log {
    starts,
    index: InputIndex.of(sheet),
    times: List.filled(starts.size, List<Int>()),
    past: proof_only(Past { starts, pushes: [] }),
  }
}

fn Log.add(edit self, push: Push) {
  proved require @past.then(push).is_in_order(), push.has_inputs_in(@index.products)

  claim @past == (old @past).then(push) and identical(@index, old @index)

  prove every ends, times in @shortcuts.by_ends { @past.then(push).are_causes(times, ends) } by {
    @past.keeps_causes(push, times, ends)
  }

  @pushes.push(push)
  @times[push.raised.product].push(@pushes.size)
  @past = proof_only(@past.then(push))
}

// The time of the push that made this standing, if it's in the log.
fn Log.time_of(self, standing: Standing) -> Int? {
  claim (result is not none) == (0 < standing.pushes <= @past.now(standing.product).pushes)
  claim if result is some(time) { @past.numbers(time, standing.product, standing.pushes) }

  @times[standing.product].get(standing.pushes - 1)
}

// Where a product stood after this many pushes.
fn Log.standing_at(self, time: Int, product: Size) -> Standing {
  proved require 0 <= time <= @pushes.size

  claim result == @past.at(time, product)

  times = @times[product]
  pushes = times.partition_point(each => each <= time)
  proof @past.only_rises(0, time, product)
  proof @past.only_rises(time, @pushes.size, product)
  proof if pushes < times.size { @past.only_rises(time, times[pushes] - 1, product) }
  if pushes == 0 { return Standing { product, price: @starts[product], pushes } }
  proof @past.only_rises(times[pushes - 1], time, product)
  @pushes[times[pushes - 1] - 1].raised
}
