// Shortens long loops to their ends, and remembers those for the next chain.
part of history

// Rules in a loop can push each other up every rung of a tall ladder. So that a chain doesn't grow
// with the ladder, it shows only this many of each product's first and last pushes in it.
const kept_at_each_end = 4

// A product that has been pushed this often is taken to be in a long loop.
const long_trail = 32

// The shortcuts are dropped whenever they hold more times than this, which is 8 MB.
const shortcut_room = 1_000_000

// The positions of each product's first few pushes and its last few, given the product of each.
fn ends_of_loops(products: [Size]) -> List<Size> {
  claim every later in 0..result.size {
    result[later] < products.size and every earlier in 0..later { result[earlier] < result[later] }
  }

  var totals = Map<Size, Int>(), seen = Map<Size, Int>(), kept = List<Size>()
  for product in products { totals.increment(product) }
  for at, product in products {
    seen.increment(product)
    if seen[product] <= kept_at_each_end or seen[product] > totals[product] - kept_at_each_end {
      kept.push(at)
    }
  }

  kept
}

// Each product's first and last few of the pushes that these rest on. The first few of a larger
// chain are among the first few of its parts, and so are the last.
fn Log.shortcut(edit self, stopped: [Int], stride: Int, ends: ProofOnly<List<Int>>) -> List<Int> {
  proved require @past.are_causes(stopped, ends)

  claim @past == old @past and identical(@index, old @index)
  claim every time in result { @past.is_cause(time, ends) } by {
    @past.rests_through(
      @past,
      @past.raised_at(ends),
      @past.raised_at(stopped),
      @past.push_at(time).raised,
    )
  }

  if @shortcuts.get(stopped) is some(times) { return times }
  causes = @causes(stopped, :ends_of_loops, stride)
  times = ends_of_loops(causes.map(time => @pushes[time - 1].raised.product)).map(at => causes[at])
  if @shortcuts_size > shortcut_room {
    @shortcuts.clear()
    @shortcuts_size = 0
  }

  @shortcuts[stopped] = times
  @shortcuts_size += stopped.size + times.size
  times
}
