// Every push from the start, in a form that takes the same room however many prices the push read.
// A push goes by its time, which counts from 1.
part of history

// A product that has been pushed this often is taken to be in a long loop.
const long_trail = 32

// The shortcuts are dropped whenever they hold more times than this, which is 8 MB.
const shortcut_room = 1_000_000

type Log {
  starts: List<Cents>,  // Each product's price before any push.
  index: InputIndex,
  pushes: List<Push> = [],
  times: List<List<Int>>,                        // Those of each product's pushes.
  shortcuts: Map<List<Int>, List<Int>> = Map(),  // What earlier chains found in long loops.
  shortcuts_size: Int = 0,
  past: ProofOnly<Past>,
}
  claim @past.is_in_order() and @starts == @past.starts and @pushes == @past.pushes
  claim every push in @pushes { push.has_inputs_in(@index.products) }
  claim @times.size == @starts.size
    and every product, times in @times { @past.has_times(product, times) }
  claim every ends, times in @shortcuts { @past.are_causes(times, ends) }

fn Log.new(sheet: Sheet, starts: [Cents]) -> Log {
  claim result.past == Past { starts, pushes: [] }
    and result.index.products == input_index.products_in(sheet)

  Log {
    starts,
    index: InputIndex.of(sheet),
    times: List.filled(starts.size, List<Int>()),
    past: proof_only(Past { starts, pushes: [] }),
  }
}

fn Log.add(edit self, push: Push) {
  proved require @past.then(push).is_in_order(), push.has_inputs_in(@index.products)

  claim @past == (old @past).then(push) and identical(@index, old @index)

  @pushes.push(push)
  @times[push.raised.product].push(@pushes.size)
  @shortcuts.clear()
  @past = proof_only(@past.then(push))
}

// The time of the push that made this standing, if it's in the log.
fn Log.time_of(self, standing: Standing) -> Int? {
  claim (result is not none) == (0 < standing.pushes <= @past.now(standing.product).pushes)
  claim if result is some(time) { @past.numbers(time, standing.product, standing.pushes) }

  @times[standing.product].get(standing.pushes - 1)
}

// The pushes that these rest on, themselves included, in order. With `:ends_of_loops`, it may leave
// out any that lie between a product's first few and its last few.
//
// Many chains can lead into one long loop, and soon run together there. So this only goes back
// through such a loop as far as a multiple of `stride`, and takes a shortcut from there.
fn Log.causes(edit self, ends: [Int], detail: Detail, stride: Int = 1) -> List<Int> {
  proved require @past.are_times(ends)

  claim @past == old @past and identical(@index, old @index)
  claim are_rising(result) and @past.are_causes(result, ends)
  claim if detail is :every_push {
    (every end in ends { result.has(end) }) and every time in result {
      every input in @past.push_at(time).inputs { @past.is_made_by(input, result) }
    }
  }

  stop = (ends.max() else 0) / stride * stride
  var pending = Pending {}, cursor = Cursor {}
  var found = List<Int>(), stopped = List<Int>()
  pending.add(ends)
  spec var met = copy ends
  prove every end in ends { @past.is_cause(end, ends) } by { @past.is_own_cause(end, ends) }
  while pending.pop() is some(time) {
    invariant @past.are_causes(pending.times.items(), ends)
    invariant @past.are_causes(found, ends) and @past.are_causes(stopped, ends)
    invariant if detail is :every_push {
      stopped.is_empty()
        and every each in met { found.has(each) or pending.times.items().has(each) }
    }

    invariant every end in ends { met.has(end) }
    invariant every standing: Standing {
      if detail is :every_push and @has_given(cursor, standing) { @past.is_made_by(standing, met) }
    }

    invariant if detail is :every_push {
      every done in found {
        every input in @past.push_at(done).inputs { @past.is_made_by(input, met) }
      }
    }

    if found.last() == time or stopped.last() == time { continue }
    if detail is :ends_of_loops and time <= stop and @pushes[time - 1].raised.pushes > long_trail {
      stopped.push(time)
      continue
    }

    found.push(time)
    causes = @new_causes(time, edit cursor, proof_only(copy ends))
    spec met = met + causes
    pending.add(causes)
  }

  if stopped.first() is some(latest) {
    // The latest loop gets its own shortcut, since chains that share it may not share the others.
    start = @times[@pushes[latest - 1].raised.product][0]
    count = stopped.count(time => time >= start)
    found.append(@shortcut(stopped[..count], stride * 16, proof_only(copy ends)))
    found.append(@shortcut(stopped[count..], stride * 16, proof_only(copy ends)))
  }

  spec unsorted = found
  found.sort()
  found.dedup()
  prove every time in unsorted { found.has(time) }
  prove every standing: Standing {
    if @past.is_made_by(standing, met) and detail is :every_push {
      @past.is_made_by(standing, found)
    }
  }

  found
}

// The pushes that are still to be looked at, which come out latest first.
type Pending { times: Heap<Int> = Heap() }

fn Pending.add(edit self, times: [Int]) {
  claim every time: Int {
    @times.items().has(time) == ((old @times).items().has(time) or times.has(time))
  }

  for time in times { @times.push(time, is_later) }
}

fn Pending.pop(edit self) -> Int? {
  claim every time: Int {
    (old @times).items().has(time) == (@times.items().has(time) or result == time)
  }

  claim result is not none or @times.items().size == 0

  @times.pop(is_later)
}

fn is_later(a: Int, b: Int) -> Bool { a > b }

// The pushes that made this one's new inputs.
fn Log.new_causes(self, time: Int, edit cursor: Cursor, ends: ProofOnly<List<Int>>) -> List<Int> {
  proved require @past.is_cause(time, ends)

  claim @past.are_causes(result, ends)
  claim every standing: Standing {
    if @past.push_at(time).inputs.has(standing) or @has_given(cursor, standing) {
      @has_given(old cursor, standing) or @past.is_made_by(standing, result)
    }
  }

  var causes = List<Int>()
  inputs = @new_inputs(time, edit cursor)
  for at, input in inputs {
    invariant every done in inputs[..at] { @past.is_made_by(done, causes) }

    proof @past.is_not_ahead(input)
    cause = @time_of(input) else continue
    proof @past.made_by(input, cause)
    proof @past.rests_on_input(@past.raised_at(ends), @past.push_at(time), input)
    causes.push(cause)
  }

  causes
}

// Each product's first and last few of the pushes that these rest on. The first few of a larger
// chain are among the first few of its parts, and so are the last.
fn Log.shortcut(edit self, stopped: [Int], stride: Int, ends: ProofOnly<List<Int>>) -> List<Int> {
  proved require @past.are_causes(stopped, ends)

  claim @past == old @past and identical(@index, old @index)
  claim every time in result { @past.is_cause(time, ends) } by {
    @past.rests_through(
      @past,
      @past.raised_at(ends),
      @past.raised_at(stopped),
      @past.push_at(time).raised,
    )
  }

  if @shortcuts.get(stopped) is some(times) { return times }
  causes = @causes(stopped, :ends_of_loops, stride)
  times = ends_of_loops(causes.map(time => @pushes[time - 1].raised.product)).map(at => causes[at])
  if @shortcuts_size > shortcut_room {
    @shortcuts.clear()
    @shortcuts_size = 0
  }

  @shortcuts[stopped] = times
  @shortcuts_size += stopped.size + times.size
  times
}

// Where many rules read much the same products, one push's inputs are nearly all the last one's. So
// this remembers which products' standings at `time` have been given out.
type Cursor { time: Int = 0, given: BitSet = BitSet.new(), widest_rule: Size = 0 }

// A push's inputs, but for any that the cursor knows it has been given. It's quickest if the pushes
// are taken in order, either forward or backward.
fn Log.new_inputs(self, time: Int, edit cursor: Cursor) -> List<Standing> {
  proved require 0 < time <= @pushes.size

  claim every input in result { @past.push_at(time).inputs.has(input) }
  claim every standing: Standing {
    if @past.push_at(time).inputs.has(standing) or @has_given(cursor, standing) {
      @has_given(old cursor, standing) or result.has(standing)
    }
  }

  rule = @pushes[time - 1].rule
  prove @past.could_make(time - 1, @pushes[time - 1])
  @move(edit cursor, time - 1)
  cursor.widest_rule = max(cursor.widest_rule, @index.products[rule].size)
  @index.give(rule, edit cursor.given).map(product => @standing_at(time - 1, product))
}

// Forgets the products that were pushed in between, or all of them if that's less work.
fn Log.move(self, edit cursor: Cursor, time: Int) {
  claim cursor.time == time
  claim every standing: Standing {
    if @has_given(cursor, standing) { @has_given(old cursor, standing) }
  }

  (earlier, later) = (min(cursor.time, time), max(cursor.time, time))
  if later - earlier > cursor.widest_rule {
    cursor = Cursor { time }
    return
  }

  for at in earlier..later {
    invariant every product: Size {
      if @index.is_given(product, cursor.given) {
        @index.is_given(product, (old cursor).given)
          and @past.at(at, product) == @past.at(earlier, product)
      }
    }

    @index.take_back(@pushes[at].raised.product, edit cursor.given)
  }

  cursor.time = time
}

// Where a product stood after this many pushes.
fn Log.standing_at(self, time: Int, product: Size) -> Standing {
  proved require 0 <= time <= @pushes.size

  claim result == @past.at(time, product)

  times = @times[product]
  pushes = times.partition_point(each => each <= time)
  proof @past.only_rises(0, time, product)
  proof @past.only_rises(time, @pushes.size, product)
  proof if pushes < times.size { @past.only_rises(time, times[pushes] - 1, product) }
  if pushes == 0 { return Standing { product, price: @starts[product], pushes } }
  proof @past.only_rises(times[pushes - 1], time, product)
  @pushes[times[pushes - 1] - 1].raised
}
