// The words that the log's claims use, in which a push goes by its time.
part of history

spec fn Past.is_time(self, time: Int) -> Bool { 0 < time <= @pushes.size }

spec fn Past.are_times(self, times: [Int]) -> Bool {
  every time in times { @is_time(time) }
}

spec fn Past.push_at(self, time: Int) -> Push {
  @pushes.get(time - 1)
    else Push { rule: 0, inputs: [], need: 0, raised: Standing { product: 0, price: 0, pushes: 0 } }
}

spec fn Past.raised_at(self, times: [Int]) -> List<Standing> {
  times.map(time => @push_at(time).raised)
}

// The push at this time is this product's with this number.
spec fn Past.numbers(self, time: Int, product: Int, number: Int) -> Bool {
  @is_time(time)
    and @push_at(time).raised.product == product
    and @push_at(time).raised.pushes == number
}

spec fn Past.has_times(self, product: Size, times: [Int]) -> Bool {
  opaque
  times.size == @now(product).pushes and every at, time in times { @numbers(time, product, at + 1) }
}

spec fn Push.has_inputs_in(self, rule_inputs: [List<Size>]) -> Bool {
  opaque
  @rule < rule_inputs.size and rule_inputs[@rule] == @inputs.map(input => input.product)
}

spec fn Past.is_cause(self, time: Int, ends: [Int]) -> Bool {
  @is_time(time) and @rests_on(@raised_at(ends), @push_at(time).raised)
}

spec fn Past.are_causes(self, times: [Int], ends: [Int]) -> Bool {
  every time in times { @is_cause(time, ends) }
}

// One of these pushes made the standing, unless it's a start.
spec fn Past.is_made_by(self, standing: Standing, times: [Int]) -> Bool {
  standing.pushes == 0 or any time in times { @push_at(time).raised == standing }
}

// The ends are among these pushes, and so is whatever made an input of any of them.
spec fn Past.has_every_cause(self, times: [Int], ends: [Int]) -> Bool {
  (every end in ends { times.has(end) }) and every time in times {
    every input in @push_at(time).inputs { @is_made_by(input, times) }
  }
}

spec fn are_rising(numbers: [Int]) -> Bool {
  every later in 0..numbers.size {
    every earlier in 0..later { numbers[earlier] < numbers[later] }
  }
}

spec fn Log.has_given(self, cursor: Cursor, standing: Standing) -> Bool {
  @index.is_given(standing.product, cursor.given)
    and standing == @past.at(cursor.time, standing.product)
}

proof fn Past.is_own_cause(self, end: Int, ends: [Int]) {
  require @is_time(end), ends.has(end)
  claim @is_cause(end, ends)
}

// Another push changes nothing that earlier ones rest on, so a shortcut stays true.
proof fn Past.keeps_causes(self, push: Push, times: [Int], ends: [Int]) {
  require @are_times(ends), @are_causes(times, ends)
  claim @then(push).are_causes(times, ends)

  spec raised = @raised_at(ends)
  prove every end in raised { @then(push).rests_on(raised, end) }

  prove every time in times { @then(push).rests_on(raised, @push_at(time).raised) } by {
    @then(push).rests_through(self, raised, raised, @push_at(time).raised)
  }
}

// If the ends rest on the middle, they rest on all that it does, in any part of the past.
proof fn Past.rests_through(
  self,
  piece: Past,
  ends: [Standing],
  middle: [Standing],
  standing: Standing,
) {
  require every push in piece.pushes { @pushes.has(push) }
  require every each in middle { @rests_on(ends, each) }
  require piece.rests_on(middle, standing)
  claim @rests_on(ends, standing)

  prove every steps: Steps {
    if piece.leads_to(middle, standing, steps.count) { @rests_on(ends, standing) }
  } by {
    @leads_through(piece, ends, middle, standing, steps.count)
  }
}

proof fn Past.leads_through(
  self,
  piece: Past,
  ends: [Standing],
  middle: [Standing],
  standing: Standing,
  steps: Int,
) {
  require every push in piece.pushes { @pushes.has(push) }
  require every each in middle { @rests_on(ends, each) }
  require piece.leads_to(middle, standing, steps)
  decreases steps
  claim @rests_on(ends, standing)

  if steps <= 0 { return }
  prove every push in piece.pushes {
    if push.inputs.has(standing) and piece.leads_to(middle, push.raised, steps - 1) {
      @rests_on(ends, standing)
    }
  } by {
    @leads_through(piece, ends, middle, push.raised, steps - 1)
    @rests_on_input(ends, push, standing)
  }
}
