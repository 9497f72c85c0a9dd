// Traces prices back to the pushes that they rest on.
part of history

// A push that a price rests on, in the form that it was kept in.
type Event = logged(time: Int, Push) | unlogged(Unlogged)

fn Event.push(self) -> Push {
  match self {
    :logged(_, push) => push
    :unlogged(unlogged) => unlogged.push
  }
}

// The pushes that these standings rest on, as far back as they were kept.
fn History.causes(edit self, ends: [Standing]) -> List<Event> {
  proved require every end in ends { @past.has_now(end) }

  claim @past == old @past and @detail == old @detail and @log.past == old @log.past
  claim are_in_order(result) and every event in result { @past.has_event(event) }
  claim every event in result { event.has_inputs(@log.pushes.size) }
  claim every event in result { @past.rests_on(ends, event.push().raised) }
  claim every end in ends { has_cause(result, end, @detail) }
  claim every event in result {
    every input in event.push().inputs { has_cause(result, input, @detail) }
  }

  (times, later) = @back_to_log(ends)
  logged = @log.causes(times, @detail)
  prove every time in logged { @past.rests_on(ends, @log.past.push_at(time).raised) } by {
    @past.rests_through(@log.past, ends, @log.past.raised_at(times), @log.past.push_at(time).raised)
  }

  logged.map(time => Event.logged(time, @log.pushes[time - 1]))
    + later.map(each => Event.unlogged(each))
}

// Follows these standings back through the pushes that came after the log was full. It returns the
// times at which that leads into the log, and those pushes.
fn History.back_to_log(self, ends: [Standing]) -> (List<Int>, List<Unlogged>) {
  proved require every end in ends { @past.has_now(end) }

  claim every time in result.0 {
    @log.past.is_time(time) and @past.rests_on(ends, @log.past.push_at(time).raised)
  }

  claim are_rising(result.1.map(unlogged => unlogged.time))
  claim every unlogged in result.1 {
    @past.has_kept(unlogged, @log.pushes.size) and @past.rests_on(ends, unlogged.push.raised)
  }

  claim if @detail is :every_push {
    every end in ends { @log.past.is_made_by(end, result.0) }
  }

  prove every end in ends { @past.rests_on(ends, end) } by { @past.rests_on_end(ends, end) }
  var found = Map<Int, Unlogged>(), times = List<Int>(), unexplained = copy ends
  while unexplained.pop() is some(standing) {
    invariant every time, unlogged in found {
      unlogged.time == time and @past.has_kept(unlogged, @log.pushes.size)
    }

    invariant every _, unlogged in found { @past.rests_on(ends, unlogged.push.raised) }
    invariant every each in unexplained { @past.ever_had(each) and @past.rests_on(ends, each) }
    invariant every time in times {
      @log.past.is_time(time) and @past.rests_on(ends, @log.past.push_at(time).raised)
    }

    invariant if @detail is :every_push {
      every end in ends { unexplained.has(end) or @log.past.is_made_by(end, times) }
    }

    if standing.pushes == 0 { continue }
    proof @past.is_not_ahead(standing)
    if @log.time_of(standing) is some(time) {
      proof @past.made_by(standing, time)
      times.push(time)
      continue
    }

    unlogged = @trails[standing.product].get(standing.pushes) else continue
    prove @past.has_kept(unlogged, @log.pushes.size)
    proof @past.made_by(standing, unlogged.time)
    if found.has(unlogged.time) { continue }
    prove every input in unlogged.push.inputs {
      @past.ever_had(input) and @past.rests_on(ends, input)
    } by {
      prove @past.had(unlogged.time - 1, input)
      @past.rests_on_input(ends, unlogged.push, input)
    }

    found[unlogged.time] = unlogged
    unexplained.extend(unlogged.inputs)
  }

  (times, found.values().sorted_by(unlogged => unlogged.time))
}

// The logged pushes that these rest on, themselves included, in order. With `:ends_of_loops`, it
// may leave out any that lie between a product's first few and its last few.
fn Log.causes(edit self, ends: [Int], detail: Detail) -> List<Int> {
  proved require @past.are_times(ends)

  claim @past == old @past and identical(@index, old @index)
  claim are_rising(result) and @past.are_causes(result, ends)
  claim if detail is :every_push { @past.has_every_cause(result, ends) }

  match detail {
    :every_push => {
      found = @search(ends, stop: 0).found
      times = in_order(found)
      prove every standing: Standing {
        if @past.is_made_by(standing, found) { @past.is_made_by(standing, times) }
      }

      times
    }
    :ends_of_loops => @causes_by_shortcuts(ends, stride: 1)
  }
}

fn in_order(take times: List<Int>) -> List<Int> {
  claim are_rising(result)
  claim every time: Int { result.has(time) == (old times).has(time) }

  times.sort()
  times.dedup()
  times
}

// The pushes that a search went through, and those that it stopped at. Each list has the latest
// first.
data Search { found: List<Int>, stopped: List<Int> }

// Goes back from these pushes through all that they rest on. It stops at any push of a long loop
// that was made at or before the time `stop`, so with 0 it stops at none.
fn Log.search(self, ends: [Int], stop: Int) -> Search {
  proved require @past.are_times(ends)

  claim @past.are_causes(result.found, ends) and @past.are_causes(result.stopped, ends)
  claim if stop == 0 { @past.has_every_cause(result.found, ends) }

  var pending = Pending {}, cursor = Cursor {}
  var found = List<Int>(), stopped = List<Int>()
  pending.add(ends)
  spec var met = copy ends
  prove every end in ends { @past.is_cause(end, ends) } by { @past.is_own_cause(end, ends) }
  while pending.pop() is some(time) {
    invariant @past.are_causes(pending.times.items(), ends)
    invariant @past.are_causes(found, ends) and @past.are_causes(stopped, ends)
    invariant if stop == 0 {
      stopped.is_empty()
        and every each in met { found.has(each) or pending.times.items().has(each) }
    }

    invariant every end in ends { met.has(end) }
    invariant every standing: Standing {
      if stop == 0 and @has_given(cursor, standing) { @past.is_made_by(standing, met) }
    }

    invariant if stop == 0 {
      every done in found {
        every input in @past.push_at(done).inputs { @past.is_made_by(input, met) }
      }
    }

    if found.last() == time or stopped.last() == time { continue }
    if time <= stop and @is_in_long_loop(time) {
      stopped.push(time)
      continue
    }

    found.push(time)
    causes = @new_causes(time, edit cursor, proof_only(copy ends))
    spec met = met + causes
    pending.add(causes)
  }

  prove every standing: Standing {
    if @past.is_made_by(standing, met) and stop == 0 { @past.is_made_by(standing, found) }
  }

  Search { found, stopped }
}

// The pushes that made this one's new inputs.
fn Log.new_causes(self, time: Int, edit cursor: Cursor, ends: ProofOnly<List<Int>>) -> List<Int> {
  proved require @past.is_cause(time, ends)

  claim @past.are_causes(result, ends)
  claim every standing: Standing {
    if @past.push_at(time).inputs.has(standing) or @has_given(cursor, standing) {
      @has_given(old cursor, standing) or @past.is_made_by(standing, result)
    }
  }

  var causes = List<Int>()
  inputs = @new_inputs(time, edit cursor)
  for at, input in inputs {
    invariant every done in inputs[..at] { @past.is_made_by(done, causes) }

    proof @past.is_not_ahead(input)
    cause = @time_of(input) else continue
    proof @past.made_by(input, cause)
    proof @past.rests_on_input(@past.raised_at(ends), @past.push_at(time), input)
    causes.push(cause)
  }

  causes
}

// The pushes that are still to be looked at, which come out latest first.
type Pending { times: Heap<Int> = Heap() }

fn Pending.add(edit self, times: [Int]) {
  claim every time: Int {
    @times.items().has(time) == ((old @times).items().has(time) or times.has(time))
  }

  for time in times { @times.push(time, is_later) }
}

fn Pending.pop(edit self) -> Int? {
  claim every time: Int {
    (old @times).items().has(time) == (@times.items().has(time) or result == time)
  }

  claim result is not none or @times.items().size == 0

  @times.pop(is_later)
}

fn is_later(a: Int, b: Int) -> Bool { a > b }
