// Looks back through the log, in which a push takes the same room however many prices it read. A
// push goes by its time, which counts from 1.
part of history

// The logged pushes that these rest on, themselves included, in order.
fn History.logged_causes(self, ends: [Int]) -> List<Int> {
  var pending = Heap.of(copy ends, is_later), found = List<Int>()
  while pending.pop(is_later) is some(time) {
    if found.last() == time { continue }
    found.push(time)
    for input in @logged_inputs(time) {
      if input.pushes == 0 { continue }
      pending.push(@trails[input.product].logged[input.pushes - 1], is_later)
    }
  }

  found.reversed()
}

fn is_later(a: Int, b: Int) -> Bool { a > b }

fn History.logged_inputs(self, time: Int) -> List<Reading> {
  @reads[@log[time - 1].rule].map(product => @reading_at(time - 1, product))
}

// Where a product stood after this many pushes, all of which have to be in the log.
fn History.reading_at(self, time: Int, product: Size) -> Reading {
  times = @trails[product].logged
  pushes = times.partition_point(each => each <= time)
  if pushes == 0 { return Reading { product, price: @feet[product], pushes } }
  @log[times[pushes - 1] - 1].raised
}
