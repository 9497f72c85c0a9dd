// Every push from the start, in a form that takes the same room however many prices the push read.
// A push goes by its time, which counts from 1.
part of history

// A product that has been pushed this often is taken to be in a long loop.
const long_trail = 32

// The shortcuts are dropped whenever they hold more times than this, which is 8 MB.
const shortcut_room = 1_000_000

type Log {
  feet: List<Cents>,
  reads: Reads,
  pushes: List<Push> = [],
  times: List<List<Int>>,                        // Those of each product's pushes.
  shortcuts: Map<List<Int>, List<Int>> = Map(),  // What earlier chains found in long loops.
  shortcuts_size: Int = 0,
  past: ProofOnly<Past>,
}
  claim @past.is_in_order() and @feet == @past.feet and @pushes == @past.pushes
  claim every push in @pushes { push.has_inputs_in(@reads.products) }
  claim @times.size == @feet.size
    and every product, times in @times { @past.has_times(product, times) }
  claim every ends, times in @shortcuts { @past.are_causes(times, ends) }

fn Log.new(sheet: Sheet, feet: [Cents]) -> Log {
  claim result.past == Past { feet, pushes: [] }
    and result.reads.products == reads.products_in(sheet)

  Log {
    feet,
    reads: Reads.of(sheet),
    times: List.filled(feet.size, List<Int>()),
    past: proof_only(Past { feet, pushes: [] }),
  }
}

fn Log.add(edit self, push: Push) {
  proved require @past.then(push).is_in_order(), push.has_inputs_in(@reads.products)

  claim @past == (old @past).then(push) and identical(@reads, old @reads)

  @pushes.push(push)
  @times[push.raised.product].push(@pushes.size)
  @shortcuts.clear()
  @past = proof_only(@past.then(push))
}

// The time of the push that made this reading, if it's in the log.
fn Log.time_of(self, reading: Reading) -> Int? {
  claim (result is not none) == (0 < reading.pushes <= @past.now(reading.product).pushes)
  claim if result is some(time) { @past.numbers(time, reading.product, reading.pushes) }

  @times[reading.product].get(reading.pushes - 1)
}

// The pushes that these rest on, themselves included, in order. With `:ends_of_loops`, it may leave
// out any that lie between a product's first few and its last few.
//
// Many chains can lead into one long loop, and soon run together there. So this only goes back
// through such a loop as far as a multiple of `stride`, and takes a shortcut from there.
fn Log.causes(edit self, ends: [Int], detail: Detail, stride: Int = 1) -> List<Int> {
  proved require @past.are_times(ends)

  claim @past == old @past and identical(@reads, old @reads)
  claim are_rising(result) and @past.are_causes(result, ends)
  claim if detail is :every_push {
    (every end in ends { result.has(end) }) and every time in result {
      every input in @past.push_at(time).inputs { @past.is_made_by(input, result) }
    }
  }

  stop = (ends.max() else 0) / stride * stride
  var pending = Pending {}, reader = Reader {}
  var found = List<Int>(), stopped = List<Int>()
  pending.add(ends)
  spec var met = copy ends
  prove every end in ends { @past.is_cause(end, ends) } by { @past.is_own_cause(end, ends) }
  while pending.pop() is some(time) {
    invariant @past.are_causes(pending.times.items(), ends)
    invariant @past.are_causes(found, ends) and @past.are_causes(stopped, ends)
    invariant if detail is :every_push {
      stopped.is_empty()
        and every each in met { found.has(each) or pending.times.items().has(each) }
    }

    invariant every end in ends { met.has(end) }
    invariant every reading: Reading {
      if detail is :every_push and @has_given(reader, reading) { @past.is_made_by(reading, met) }
    }

    invariant if detail is :every_push {
      every done in found {
        every input in @past.push_at(done).inputs { @past.is_made_by(input, met) }
      }
    }

    if found.last() == time or stopped.last() == time { continue }
    if detail is :ends_of_loops and time <= stop and @pushes[time - 1].raised.pushes > long_trail {
      stopped.push(time)
      continue
    }

    found.push(time)
    causes = @new_causes(time, edit reader, proof_only(copy ends))
    spec met = met + causes
    pending.add(causes)
  }

  if stopped.first() is some(latest) {
    // The latest loop gets its own shortcut, since chains that share it may not share the others.
    start = @times[@pushes[latest - 1].raised.product][0]
    count = stopped.count(time => time >= start)
    found.append(@shortcut(stopped[..count], stride * 16, proof_only(copy ends)))
    found.append(@shortcut(stopped[count..], stride * 16, proof_only(copy ends)))
  }

  spec unsorted = found
  found.sort()
  found.dedup()
  prove every time in unsorted { found.has(time) }
  prove every reading: Reading {
    if @past.is_made_by(reading, met) and detail is :every_push { @past.is_made_by(reading, found) }
  }

  found
}

// The pushes that are still to be looked at, which come out latest first.
type Pending { times: Heap<Int> = Heap() }

fn Pending.add(edit self, times: [Int]) {
  claim every time: Int {
    @times.items().has(time) == ((old @times).items().has(time) or times.has(time))
  }

  for time in times { @times.push(time, is_later) }
}

fn Pending.pop(edit self) -> Int? {
  claim every time: Int {
    (old @times).items().has(time) == (@times.items().has(time) or result == time)
  }

  claim result is not none or @times.items().size == 0

  @times.pop(is_later)
}

fn is_later(a: Int, b: Int) -> Bool { a > b }

// The pushes that made this one's new inputs.
fn Log.new_causes(self, time: Int, edit reader: Reader, ends: ProofOnly<List<Int>>) -> List<Int> {
  proved require @past.is_cause(time, ends)

  claim @past.are_causes(result, ends)
  claim every reading: Reading {
    if @past.push_at(time).inputs.has(reading) or @has_given(reader, reading) {
      @has_given(old reader, reading) or @past.is_made_by(reading, result)
    }
  }

  var causes = List<Int>()
  inputs = @new_inputs(time, edit reader)
  for at, input in inputs {
    invariant every done in inputs[..at] { @past.is_made_by(done, causes) }

    proof @past.is_not_ahead(input)
    cause = @time_of(input) else continue
    proof @past.made_by(input, cause)
    proof @past.rests_on_input(@past.raised_at(ends), @past.push_at(time), input)
    causes.push(cause)
  }

  causes
}

// Each product's first and last few of the pushes that these rest on. The first few of a larger
// chain are among the first few of its parts, and so are the last.
fn Log.shortcut(edit self, stopped: [Int], stride: Int, ends: ProofOnly<List<Int>>) -> List<Int> {
  proved require @past.are_causes(stopped, ends)

  claim @past == old @past and identical(@reads, old @reads)
  claim every time in result { @past.is_cause(time, ends) } by {
    @past.rests_through(
      @past,
      @past.raised_at(ends),
      @past.raised_at(stopped),
      @past.push_at(time).raised,
    )
  }

  if @shortcuts.get(stopped) is some(times) { return times }
  causes = @causes(stopped, :ends_of_loops, stride)
  times = ends_of_loops(causes.map(time => @pushes[time - 1].raised.product)).map(at => causes[at])
  if @shortcuts_size > shortcut_room {
    @shortcuts.clear()
    @shortcuts_size = 0
  }

  @shortcuts[stopped] = times
  @shortcuts_size += stopped.size + times.size
  times
}

// Where many rules read much the same products, one push's inputs are nearly all the last one's. So
// this remembers which products' readings at `time` have been given out.
type Reader { time: Int = 0, given: Marks = Marks.new(), widest_rule: Size = 0 }

// A push's inputs, but for any that the reader knows it has been given. It's quickest if the pushes
// are taken in order, either forward or backward.
fn Log.new_inputs(self, time: Int, edit reader: Reader) -> List<Reading> {
  proved require 0 < time <= @pushes.size

  claim every input in result { @past.push_at(time).inputs.has(input) }
  claim every reading: Reading {
    if @past.push_at(time).inputs.has(reading) or @has_given(reader, reading) {
      @has_given(old reader, reading) or result.has(reading)
    }
  }

  rule = @pushes[time - 1].rule
  prove @past.could_make(time - 1, @pushes[time - 1])
  @move(edit reader, time - 1)
  reader.widest_rule = max(reader.widest_rule, @reads.products[rule].size)
  @reads.unmarked(rule, edit reader.given).map(product => @reading_at(time - 1, product))
}

// Forgets the products that were pushed in between, or all of them if that's less work.
fn Log.move(self, edit reader: Reader, time: Int) {
  claim reader.time == time
  claim every reading: Reading {
    if @has_given(reader, reading) { @has_given(old reader, reading) }
  }

  (earlier, later) = (min(reader.time, time), max(reader.time, time))
  if later - earlier > reader.widest_rule {
    reader = Reader { time }
    return
  }

  for at in earlier..later {
    invariant every product: Size {
      if @reads.is_marked(product, reader.given) {
        @reads.is_marked(product, (old reader).given)
          and @past.at(at, product) == @past.at(earlier, product)
      }
    }

    @reads.unmark(@pushes[at].raised.product, edit reader.given)
  }

  reader.time = time
}

// Where a product stood after this many pushes.
fn Log.reading_at(self, time: Int, product: Size) -> Reading {
  proved require 0 <= time <= @pushes.size

  claim result == @past.at(time, product)

  times = @times[product]
  pushes = times.partition_point(each => each <= time)
  proof @past.only_rises(0, time, product)
  proof @past.only_rises(time, @pushes.size, product)
  proof if pushes < times.size { @past.only_rises(time, times[pushes] - 1, product) }
  if pushes == 0 { return Reading { product, price: @feet[product], pushes } }
  proof @past.only_rises(times[pushes - 1], time, product)
  @pushes[times[pushes - 1] - 1].raised
}
