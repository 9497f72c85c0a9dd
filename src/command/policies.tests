// Generated files in a grocer's terms, and a search of their prices. The model is written from
// README.md's words.
import server/scenarios { CommandResult, run_command }

pub table Item | prices: [Int; 6] {
  own          | [49, 99, 149, 199, 249, 299]
  brand        | [79, 89, 99, 109, 199, 299]
  pack         | [100, 175, 250, 325, 400, 475]
}

const declarations = """
  ladder halves = 0.00 to 3.00 ending .49 or .99
  ladder nines = 0.79 to 1.09 ending 9, 2.99, 1.99
  ladder steps = 1.00 to 5.00 by 0.75
  product own on halves
  product brand on nines
  product pack on steps

  """

pub type Amount = Int where 0 <= it <= 99
pub type Percent = Int where 1 <= it <= 60
pub type Count = Int where 0 <= it <= 5
pub data Pair { first: Item, second: Item } where first != second

pub type Policy =
  | margin(Item, Percent, cost: Amount)
  | gap(Pair, Amount)
  | within(Pair, Percent)
  | cheaper_by_the_unit(Pair, Percent)
  | same(Pair)
  | bundle(Amount)
  | cap(Item, Amount)

fn Policy.line(self) -> Text {
  match self {
    :margin(item, percent, cost) => "margin {item.name} >= {percent}% over 0.{cost.zero_pad(2)}"
    :gap(pair, cents) => "{pair.first.name} - {pair.second.name} > 0.{cents.zero_pad(2)}"
    :within(pair, percent) => "{pair.first.name} <= {pair.second.name} * (100% + {percent}%)"
    :cheaper_by_the_unit(pair, percent) =>
      "{pair.first.name} / 3 <= {pair.second.name} * {100 - percent}%"
    :same(pair) => "{pair.first.name} = {pair.second.name}"
    :bundle(cents) => "pack >= own + brand - 0.{cents.zero_pad(2)}"
    :cap(item, cents) => "{item.name} < 1.{cents.zero_pad(2)}"
  }
}

fn Item.among(self, prices: [Int]) -> Int { prices[Int(self)] }

fn Policy.is_met(self, at: [Int]) -> Bool {
  match self {
    :margin(item, percent, cost) => (item.among(at) - cost) * 100 >= item.among(at) * percent
    :gap(pair, cents) => pair.first.among(at) - pair.second.among(at) > cents
    :within(pair, percent) => pair.first.among(at) * 100 <= pair.second.among(at) * (100 + percent)
    :cheaper_by_the_unit(pair, percent) =>
      pair.first.among(at) * 100 <= 3 * pair.second.among(at) * (100 - percent)
    :same(pair) => pair.first.among(at) == pair.second.among(at)
    :bundle(cents) => at[2] >= at[0] + at[1] - cents
    :cap(item, cents) => item.among(at) < 100 + cents
  }
}

fn lists_that_meet(policies: [Policy]) -> List<[Int; 3]> {
  var lists = List<[Int; 3]>()
  for own in Item.own.prices {
    for brand in Item.brand.prices {
      for pack in Item.pack.prices { lists.push([own, brand, pack]) }
    }
  }

  lists.filter(prices => policies.all(policy => policy.is_met(prices)))
}

pub fn run_policies(policies: [Policy]) -> CommandResult {
  run_command("-", input: declarations + policies.map(policy => policy.line()).join("\n"))
}

pub fn check_against_search(policies: [Policy]) {
  result = run_policies(policies)
  lists = lists_that_meet(policies)
  expect result.exit_code == if lists.is_empty() { 1 } else { 0 }
  for item in Item.all {
    lowest = lists.map(prices => item.among(prices)).min() else continue
    expect result.stdout.lines()[Int(item)]
      == "{item.name.pad_end(5)}  {lowest / 100}.{(lowest % 100).zero_pad(2)}"
  }
}
