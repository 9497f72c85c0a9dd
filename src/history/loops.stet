// Shortens long loops to their ends, and remembers those for the next chain.
part of history

// Rules in a loop can push each other up every rung of a tall ladder. So that a chain doesn't grow
// with the ladder, it shows only this many of each product's first and last pushes in it.
const kept_at_each_end = 4

// A product that has been pushed this often is taken to be in a long loop.
const long_loop_pushes = 32

// Each shortcut's stride is this many times the last one's. So a million pushes are only five
// shortcuts deep, and yet a chain soon comes to one that others share. Like `long_loop_pushes`, it
// only affects the speed.
const stride_growth = 16

// The shortcuts are dropped whenever they hold more times than this, which is 8 MB.
const shortcut_room = 1_000_000

// The positions of each product's first few pushes and its last few, given the product of each.
fn ends_of_loops(products: [Size]) -> List<Size> {
  claim every later in 0..result.size {
    result[later] < products.size and every earlier in 0..later { result[earlier] < result[later] }
  }

  var totals = Map<Size, Int>(), seen = Map<Size, Int>(), kept = List<Size>()
  for product in products { totals.increment(product) }
  for at, product in products {
    seen.increment(product)
    if seen[product] <= kept_at_each_end or seen[product] > totals[product] - kept_at_each_end {
      kept.push(at)
    }
  }

  kept
}

fn Log.is_in_long_loop(self, time: Int) -> Bool {
  @pushes[time - 1].raised.pushes > long_loop_pushes
}

// The pushes that these rest on, in order, though some in the middles of long loops may be missing.
//
// Many chains can lead into one long loop, each at a push of its own. So this only searches such a
// loop back to a time that's a multiple of `stride`, where other chains stop too, and takes a
// shortcut from there.
fn Log.causes_by_shortcuts(edit self, ends: [Int], stride: Int) -> List<Int> {
  proved require @past.are_times(ends)

  claim @past == old @past and identical(@index, old @index)
  claim are_rising(result) and @past.are_causes(result, ends)

  var search = @search(ends, stop: (ends.max() else 0) / stride * stride)
  if not search.stopped.is_empty() {
    // The latest loop gets its own shortcut, since chains that share it may not share the others.
    count = @count_in_latest_loop(search.stopped)
    longer = stride * stride_growth
    search.found.append(@shortcut(search.stopped[..count], longer, proof_only(copy ends)))
    search.found.append(@shortcut(search.stopped[count..], longer, proof_only(copy ends)))
  }

  in_order(take search.found)
}

// These times have the latest first. Its loop is taken to have begun with its product's first push.
fn Log.count_in_latest_loop(self, times: [Int]) -> Size {
  began = @times[@pushes[times[0] - 1].raised.product][0]
  times.count(time => time >= began)
}

// Each product's first and last few of the pushes that these rest on. The first few of a larger
// chain are among the first few of its parts, and so are the last.
fn Log.shortcut(edit self, stopped: [Int], stride: Int, ends: ProofOnly<List<Int>>) -> List<Int> {
  proved require @past.are_causes(stopped, ends)

  claim @past == old @past and identical(@index, old @index)
  claim every time in result { @past.is_cause(time, ends) } by {
    @past.rests_through(
      @past,
      @past.raised_at(ends),
      @past.raised_at(stopped),
      @past.push_at(time).raised,
    )
  }

  if @shortcuts.by_ends.get(stopped) is some(times) { return times }
  causes = @causes_by_shortcuts(stopped, stride)
  times = ends_of_loops(causes.map(time => @pushes[time - 1].raised.product)).map(at => causes[at])
  @shortcuts.add(stopped, times)
  times
}

// What earlier chains found in long loops, by the pushes that they stopped at.
type Shortcuts {
  by_ends: Map<List<Int>, List<Int>> = Map(),
  size: Int = 0,  // How many times that holds, in its keys and values.
}

fn Shortcuts.add(edit self, ends: [Int], times: [Int]) {
  if @size > shortcut_room { self = Shortcuts {} }
  @by_ends[ends] = times
  @size += ends.size + times.size
}
