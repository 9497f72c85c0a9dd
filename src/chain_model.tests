// What a chain should say, worked out from the sheet with no code shared with the history.
import ./constraint { Constraint }
import ./history { Detail, Link, Standing }
import ./samples { Rise, Row }
import ./sheet { Sheet }

// Follows a chain as a reader would, checks each link against the ones above it, and returns the
// prices that it ends with.
pub fn replay(sheet: Sheet, chain: [Link], detail: Detail) -> List<Int?> {
  var shown = List<Int?>.filled(sheet.products.size, none)
  for link in chain {
    match link {
      :start(standing) => {
        expect shown[standing.product] is none
        expect standing.price == sheet.products[standing.product].ladder.runs[0].first
        shown[standing.product] = standing.price
      }
      :skip(standing, count) => {
        expect detail == :ends_of_loops and count > 0
        expect shown[standing.product] is some(before) and before + count <= standing.price
        shown[standing.product] = standing.price
      }
      :push(push) => {
        constraint = sheet.rules[push.rule].constraint
        target = constraint.target else panic("a ceiling can't push")
        demand = demand_of(constraint, shown)
        expect push.raised.product == target.product
        expect push.need == demand.ceil_div(target.weight)

        rungs = sheet.products[target.product].ladder.runs[0]
        var price = rungs.first
        while price * target.weight < demand { price += rungs.step }
        expect push.raised.price == price and price > (shown[target.product] else rungs.first)
        shown[target.product] = price
      }
    }
  }

  shown
}

pub fn demand_of(constraint: Constraint, shown: [Int?]) -> Int {
  constraint.base + constraint.inputs.sum(input => {
    input.weight * (shown[input.product] else panic("the chain leaves out an input"))
  })
}

pub fn pushes_in(chain: [Row]) -> List<Rise> {
  chain.filter_map(link => if link is :push(push) { push } else { none })
}

// What README.md says a chain shows, given all of it: each product's first four pushes and last
// four, and whatever else it takes to show the prices that those read.
pub fn shortened(sheet: Sheet, whole: [Row], ends: [Size]) -> List<Row> {
  var totals = Map<Size, Int>(), seen = Map<Size, Int>(), summary = Summary {}
  for push in pushes_in(whole) { totals.increment(push.raised.product) }
  for link in whole {
    match link {
      :start(standing) => summary.actual[standing.product] = standing
      :skip(..) => panic("--every-push skips nothing")
      :push(push) => {
        product = push.raised.product
        seen.increment(product)
        if seen[product] <= 4 or totals[product] - seen[product] < 4 {
          summary.show(sheet, sheet.rules[push.rule].constraint.inputs.map(input => input.product))
          summary.links.push(link)
          summary.shown[product] = push.raised.pushes
        }

        summary.actual[product] = push.raised
      }
    }
  }

  summary.show(sheet, ends)
  summary.links
}

type Summary {
  links: List<Row> = [],
  actual: Map<Size, Standing> = Map(),
  shown: Map<Size, Int> = Map(),
}

fn Summary.show(edit self, sheet: Sheet, products: [Size]) {
  for product in products {
    foot = Standing { product, price: sheet.products[product].ladder.lowest(), pushes: 0 }
    if not @shown.has(product) { @links.push(:start(foot)) }
    actual = @actual[product]
    skipped = actual.pushes - (@shown.get(product) else 0)
    if skipped > 0 { @links.push(:skip(actual, skipped)) }
    @shown[product] = actual.pushes
  }
}
