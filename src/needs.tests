import ./samples { Sample, Today, rows, sheet_of }
import ./today

// In the search, this stands for no price, and is above every price.
const no_price = samples.top + 1

fn meets_pushes(sheet: Sheet, prices: [Int]) -> Bool {
  sheet.rules.all(rule => {
    (inputs, base) = (rule.constraint.inputs, rule.constraint.base)
    target = rule.constraint.target else return true
    demand = base + inputs.sum(input => input.weight * prices[input.product])
    prices[target.product] == no_price
      or (inputs.all(input => prices[input.product] != no_price)
        and target.weight * prices[target.product] >= demand)
  })
}

fn is_cut(prices: [Int], todays: [Today?]) -> Bool {
  [0, 1, 2].any(at => prices[at] != no_price and prices[at] < (todays[at] else 0))
}

// Tries every list in which each product is on its ladder or has no price.
fn lowest_by_search(sample: Sample, todays: [Today?; 3]) -> [Int; 3] {
  sheet = sample.sheet()
  choices = sample.rungs.map(rungs => {
    List.filled_by((samples.top - rungs.foot) / rungs.step + 1, at => rungs.foot + at * rungs.step)
      + [no_price]
  })

  var lowest = [no_price; 3]
  for x in choices[0] {
    for y in choices[1] {
      for z in choices[2] {
        if not meets_pushes(sheet, [x, y, z]) or is_cut([x, y, z], todays) { continue }
        lowest = [min(lowest[0], x), min(lowest[1], y), min(lowest[2], z)]
      }
    }
  }

  lowest
}

fn check_against_search(all: Sample, count: samples.Foot, todays: [Today?; 3]) {
  // Long lists of rules nearly always leave nothing with a price, so a short one is tried too.
  for sample in [all, Sample { ..all, shapes: all.shapes.first_items(count + 1) }] {
    needs = find(sample.sheet(todays), :ends_of_loops)
    found = List.filled_by(3, product => {
      if needs.has_no_price[product] { no_price } else { needs.climb.prices[product] }
    })

    expect found == lowest_by_search(sample, todays)
    expect needs.broken_ladders.is_empty() == not needs.has_no_price.has(true)
  }
}

test "products need what an exhaustive search says" (all: Sample, count: samples.Foot) {
  check_against_search(all, count, [none; 3])
}

test "from today's prices, products need what a search says" (
  all: Sample,
  count: samples.Foot,
  todays: [Today?; 3],
) {
  check_against_search(all, count, todays)
}

fn broken_ladders(rules: [Text], list: Str = "") -> List<Text> {
  sheet = today.load(list, sheet_of(rules)) catch _ { panic("the list is refused") }
  find(sheet, :ends_of_loops).broken_ladders
    .map((_, conflict) => match conflict {
      :off_ladder(rule, product, need) =>
        "{sheet.products[product].name} needs {need} by line {sheet.rules[rule].line}"
      :too_dear_today(product, price) => "{sheet.products[product].name} needs {price} today"
      :over_ceiling(_) => panic("only ladders are listed")
    })
    .sorted()
}

test "a ladder is only broken where the trouble starts" {
  expect broken_ladders(["a >= 9", "a >= d", "b >= 7", "c >= b - 8", "d >= c"])
    == ["b needs 700 by line 5"]
  expect broken_ladders(["a >= 6", "b >= 7", "c >= a + b"])
    == ["a needs 600 by line 3", "b needs 700 by line 4"]
}

test "a loop is reported once, and only if all that pushes it has a price" {
  expect broken_ladders(["a = b", "a >= 6", "a >= 8", "b >= 7"]) == ["a needs 600 by line 4"]
  expect broken_ladders(["a = b", "a >= 6", "b >= c", "c >= 7"]) == ["c needs 700 by line 6"]
  expect broken_ladders(["a > b", "b > a", "c > d", "d > c"]).size == 2
}

test "outside a loop, the rule that asks most is cited, and then the first by text" {
  expect broken_ladders(["a >= 6", "a >= b * 4", "a >= 7", "b >= 2"]) == ["a needs 836 by line 4"]
  expect broken_ladders(["a >= 7.00", "a >= 6.995", "a >= 6", "a >= 6.995"])
    == ["a needs 700 by line 4"]

  // What pushes it is in a loop, but it isn't.
  expect broken_ladders(["b = c", "a >= b + 5", "a >= c + 6"]) == ["a needs 649 by line 5"]
}

test "a ladder that's too short for today's price is only broken where the trouble starts" {
  expect broken_ladders([], "b 5.00\na 6.00\nc 4.99") == ["a needs 600 today", "b needs 500 today"]
  expect broken_ladders(["a >= b", "b >= c"], "a 6.00\nc 7.00") == ["c needs 700 today"]
  expect broken_ladders(["c >= b", "b >= a"], "a 6.00\nc 7.00") == ["a needs 600 today"]
  expect broken_ladders(["a >= b", "b >= 7"], "a 6.00") == ["b needs 700 by line 4"]
  expect broken_ladders(["a >= b", "a >= 7"], "b 6.00") == ["b needs 600 today"]
}

test "in a loop, today's price runs out first, unless what pushes the loop has no price" {
  expect broken_ladders(["a = b", "b = c", "a >= 9"], "c 7.00\nb 6.00") == ["b needs 600 today"]
  expect broken_ladders(["a = b", "b >= c", "c >= 7"], "a 6.00") == ["c needs 700 by line 5"]
  expect broken_ladders(["a = b", "b >= c"], "a 6.00\nc 7.00") == ["c needs 700 today"]
}

test "outside a loop, today's price is cited unless a rule asks more" {
  expect broken_ladders(["a >= 5.50", "a >= 6"], "a 6.00") == ["a needs 600 today"]
  expect broken_ladders(["a >= 6.01", "a >= b + 5"], "a 6.00\nb 2.00") == ["a needs 709 by line 4"]
}

test "a loop that runs away takes no room from the chains of other products" {
  settling: List<Text> = ["c >= 1.00", "d >= c + 0.20", "c >= d * 95%"]
  sheet = sheet_of(settling + ["d <= 1.00", "a > b", "b > a"])
  var settled = solver.settle(sheet_of(settling), :ends_of_loops)
  alone = rows(settled.climb.chain_behind(3))
  var needs = find(sheet, :ends_of_loops, room: 100)
  expect rows(needs.climb.chain_behind(3)) != alone  // The room did run out.
  expect rows(needs.chain_behind(3)) == alone
  expect rows(needs.chain_to(sheet, :over_ceiling(3))) == alone
}
