// Looks back through the log, in which a push takes the same room however many prices it read. A
// push goes by its time, which counts from 1.
part of history

// The logged pushes that these rest on, themselves included, in order.
fn History.logged_causes(self, ends: [Int]) -> List<Int> {
  var pending = Heap.of(copy ends, is_later), found = List<Int>(), reader = Reader {}
  while pending.pop(is_later) is some(time) {
    if found.last() == time { continue }
    found.push(time)
    for input in @new_inputs(time, edit reader) {
      if input.pushes == 0 { continue }
      pending.push(@trails[input.product].logged[input.pushes - 1], is_later)
    }
  }

  found.reversed()
}

fn is_later(a: Int, b: Int) -> Bool { a > b }

// Where many rules read much the same products, one push's inputs are nearly all the last one's. So
// this remembers which products' readings at `time` have been given out.
type Reader { time: Int = 0, given: Marks = Marks.new(), widest_rule: Size = 0 }

// A logged push's inputs, but for any that the reader knows it has been given. It's quickest if the
// pushes are taken in order, either forward or backward.
fn History.new_inputs(self, time: Int, edit reader: Reader) -> List<Reading> {
  rule = @log[time - 1].rule
  @move(edit reader, time - 1)
  reader.widest_rule = max(reader.widest_rule, @reads.products[rule].size)
  @reads.unmarked(rule, edit reader.given).map(product => @reading_at(time - 1, product))
}

// Forgets the products that were pushed in between, or all of them if that's less work.
fn History.move(self, edit reader: Reader, time: Int) {
  between = @log[min(reader.time, time)..max(reader.time, time)]
  if between.size > reader.widest_rule {
    reader = Reader { time }
    return
  }

  for push in between { @reads.unmark(push.raised.product, edit reader.given) }
  reader.time = time
}

// Where a product stood after this many pushes, all of which have to be in the log.
fn History.reading_at(self, time: Int, product: Size) -> Reading {
  times = @trails[product].logged
  pushes = times.partition_point(each => each <= time)
  if pushes == 0 { return Reading { product, price: @feet[product], pushes } }
  @log[times[pushes - 1] - 1].raised
}
