// Links from one product to another, along which a mark spreads, such as having no price.
import graph { Graph }
import ./sheet { Sheet }

pub type Links { graph: Graph, pub readonly pairs: ProofOnly<List<(Int, Int)>> }
  claim @graph.has_edges_among(@pairs)
  claim every pair in @pairs {
    0 <= pair.1 < @graph.node_count and @graph.has_edge(pair.0, u32.wrap(pair.1))
  }

pub spec fn is_marked(marks: [Bool], product: Int) -> Bool { marks.get(product) else false }

// No link leads from a product that's marked to one that isn't.
pub spec fn is_closed(marks: [Bool], pairs: [(Int, Int)]) -> Bool {
  every pair in pairs { is_marked(marks, pair.1) or not is_marked(marks, pair.0) }
}

pub spec fn is_within(marks: [Bool], bound: [Bool]) -> Bool {
  marks.size == bound.size and every at in 0..marks.size { bound[at] or not marks[at] }
}

pub fn Links.new(product_count: Size, pairs: [(Int, Int)]) -> Links {
  claim result.pairs == pairs

  Links {
    graph: Graph.from_edges(product_count, pairs) else panic("a link is between two products"),
    pairs: proof_only(copy pairs),
  }
}

// The graph of pushes, with a link from each input of a rule to the product that the rule pushes.
pub fn of_pushes(sheet: Sheet) -> Links { Links.new(sheet.products.size, sheet.pushes()) }

// Marks this product and all that it leads to. It only takes time for those that weren't marked.
pub fn Links.spread(self, edit marks: [Bool], start: Size) {
  require start < marks.size, marks.size == @graph.node_count

  claim is_marked(marks, start) and is_within(old marks, marks)
  claim if is_closed(old marks, @pairs) { is_closed(marks, @pairs) }

  // It marks no more than it has to.
  claim every bound: List<Bool> {
    if is_closed(bound, @pairs) and is_within(old marks, bound) and is_marked(bound, start) {
      is_within(marks, bound)
    }
  }

  reached = @graph.mark_reached(edit marks, [start], (_, _) => true)
  prove every bound: List<Bool> {
    if is_closed(bound, @pairs) and is_marked(bound, start) {
      every product in reached { is_marked(bound, product) }
    }
  } by {
    @stays_within(bound, reached, reached.size)
  }
}

// Each product that a search reaches is linked from one that it reached before.
proof fn Links.stays_within(self, bound: [Bool], reached: [u32], count: Int) {
  require is_closed(bound, @pairs), 0 <= count <= reached.size
  require every at in 0..reached.size {
    is_marked(bound, reached[at]) or @graph.has_predecessor_in(reached[at], reached, at)
  }

  decreases count
  claim every at in 0..count { is_marked(bound, reached[at]) }

  if count > 0 { @stays_within(bound, reached, count - 1) }
}

// A number for each product. Those in a loop share one, and otherwise a link leads to a higher one.
//
// The stages decide which of several ceilings is named, so they mustn't follow the order of the
// links. They're numbered by a search that takes the products in order, and finishes all that leads
// to one before the product itself. Reversing the graph also sorts each product's links for that.
pub fn Links.stages(self) -> List<Int> {
  @graph.reversed().strongly_connected_components().labels.map(label => Int(label))
}

// For each product that leads back to itself, a number for its loop.
pub fn Links.loops(self) -> List<Int?> { @graph.cycles() }
