// Looks back through the log, in which a push takes the same room however many prices it read. A
// push goes by its time, which counts from 1.
part of history

// A product that has been pushed this often is taken to be in a long loop.
const long_trail = 32

// The shortcuts are dropped whenever they hold more times than this, which is 8 MB.
const shortcut_room = 1_000_000

// The logged pushes that these rest on, themselves included, in order. With `:ends_of_loops`, it
// may leave out any that lie between a product's first few and its last few.
//
// Many chains can lead into one long loop, and soon run together there. So this only goes back
// through such a loop as far as a multiple of `stride`, and takes a shortcut from there.
fn History.logged_causes(edit self, ends: [Int], stride: Int = 1) -> List<Int> {
  stop = (ends.max() else 0) / stride * stride
  var pending = Heap.of(copy ends, is_later), reader = Reader {}
  var found = List<Int>(), stopped = List<Int>()
  while pending.pop(is_later) is some(time) {
    if found.last() == time or stopped.last() == time { continue }
    if @detail is :ends_of_loops and time <= stop and @log[time - 1].raised.pushes > long_trail {
      stopped.push(time)
      continue
    }

    found.push(time)
    for input in @new_inputs(time, edit reader) {
      if input.pushes == 0 { continue }
      pending.push(@trails[input.product].logged[input.pushes - 1], is_later)
    }
  }

  if not stopped.is_empty() { found.append(@shortcut(stopped, stride * 16)) }
  found.sort()
  found.dedup()
  found
}

// Each product's first and last few of the pushes that these rest on. The first few of a larger
// chain are among the first few of its parts, and so are the last.
fn History.shortcut(edit self, ends: [Int], stride: Int) -> List<Int> {
  if @shortcuts.get(ends) is some(times) { return times }
  causes = @logged_causes(ends, stride)
  times = ends_of_loops(causes.map(time => @log[time - 1].raised.product)).map(at => causes[at])
  if @shortcuts_size > shortcut_room { @drop_shortcuts() }
  @shortcuts[ends] = times
  @shortcuts_size += ends.size + times.size
  times
}

fn History.drop_shortcuts(edit self) {
  @shortcuts.clear()
  @shortcuts_size = 0
}

fn is_later(a: Int, b: Int) -> Bool { a > b }

// Where many rules read much the same products, one push's inputs are nearly all the last one's. So
// this remembers which products' readings at `time` have been given out.
type Reader { time: Int = 0, given: Marks = Marks.new(), widest_rule: Size = 0 }

// A logged push's inputs, but for any that the reader knows it has been given. It's quickest if the
// pushes are taken in order, either forward or backward.
fn History.new_inputs(self, time: Int, edit reader: Reader) -> List<Reading> {
  rule = @log[time - 1].rule
  @move(edit reader, time - 1)
  reader.widest_rule = max(reader.widest_rule, @reads.products[rule].size)
  @reads.unmarked(rule, edit reader.given).map(product => @reading_at(time - 1, product))
}

// Forgets the products that were pushed in between, or all of them if that's less work.
fn History.move(self, edit reader: Reader, time: Int) {
  between = @log[min(reader.time, time)..max(reader.time, time)]
  if between.size > reader.widest_rule {
    reader = Reader { time }
    return
  }

  for push in between { @reads.unmark(push.raised.product, edit reader.given) }
  reader.time = time
}

// Where a product stood after this many pushes, all of which have to be in the log.
fn History.reading_at(self, time: Int, product: Size) -> Reading {
  times = @trails[product].logged
  pushes = times.partition_point(each => each <= time)
  if pushes == 0 { return Reading { product, price: @feet[product], pushes } }
  @log[times[pushes - 1] - 1].raised
}
