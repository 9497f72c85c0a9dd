// Follows the printed chains as a reader would, with the rules as they're written in the file.
import ./model { File, Rule, dollars, name_of }

// The price that the chain has last given each product.
type Reader { file: read File, shown: List<Int?> }

pub fn check_chains(file: File, output: Str) {
  paragraphs = output.split_text("\n\n").map(paragraph => paragraph.lines())
  if output.starts_with("No prices") {
    check_conflict(file, paragraphs[0][1].trim(), paragraphs[1][1..])
    return
  }

  expect paragraphs.size == file.ladders.size + 1
  for product, chain in paragraphs[1..] {
    price = follow(file, chain[1..]).shown[product] else panic("the chain leaves out its product")
    expect chain[0] == "Why {name_of(product)} is {dollars(price)}:"
    expect paragraphs[0][product].ends_with(" {dollars(price)}")
  }
}

pub fn check_conflict(file: File, ceiling: Str, rows: [Str]) {
  if ceiling.starts_with("line ") {
    rule = cited_rule(file, ceiling)
    prices = follow(file, rows).inputs_of(rule, none)
    expect not rule.is_met(prices)
    expect not List.filled_by(prices.size, at => rule.wants_more_for(at, prices)).has(true)
    return
  }

  words = rows[rows.size - 1].words().list()
  [name, "needs", need, ..] = words else panic("the last row says what was needed")
  product = product_named(name)
  reason = words[3..].join(" ")
  if reason == "today's price" {
    expect rows.size == 1 and file.today.get(product) == cents(need)
  } else {
    follow(file, rows[..rows.size - 1]).check_need(reason, product, cents(need))
  }

  ladder = file.ladders[product]
  top = ladder.prices[ladder.prices.size - 1]
  expect ceiling == "{name} is on ladder {ladder.name}, which stops at {dollars(top)}"
  expect cents(need) > top
}

pub fn prices_after(file: File, rows: [Str]) -> List<Int?> { follow(file, rows).shown }

fn follow(file: File, rows: [Str]) -> Reader {
  var reader = Reader { file, shown: List<Int?>.filled(file.ladders.size, none) }
  for row in rows { reader.check_row(row) }
  for product, price in reader.shown {
    if price is some(last) { expect file.choices(product).has(last) }
  }

  reader
}

fn Reader.check_row(edit self, row: Str) {
  words = row.words().list()
  [name, verb, _, printed, ..] = words else panic("can't read `{row}`")
  (product, price, reason) = (product_named(name), cents(printed), words[4..].join(" "))
  ladder = @file.ladders[product]
  match verb {
    "starts" if @file.today.has(product) => {
      expect @shown[product] is none and price == @file.today[product]
      expect reason == "today's price"
    }
    "starts" => {
      expect @shown[product] is none and price == ladder.prices[0]
      expect reason == "the foot of ladder {ladder.name}"
    }
    "rises" if reason == "the next price on ladder {ladder.name}" => {
      expect @shown[product] == @file.today[product] and price > @file.today[product]
      expect price == @file.choices(product)[0]
    }
    "rises" => {
      (citation, some(need)) =
        reason.trim_suffix(")").cut_text(" (needs ") else panic("a rise says what was needed")
      @check_need(citation, product, cents(need))
      expect ladder.prices.filter(rung => rung >= cents(need)).min() == price
    }

    // A chain only skips in a loop of over eight pushes, and these ladders are shorter.
    else => panic("didn't expect `{row}`")
  }

  @shown[product] = price
}

// The need is the least that would meet the rule, and it's more than the product had.
fn Reader.check_need(self, citation: Str, product: Int, need: Int) {
  rule = cited_rule(@file, citation)
  var prices = @inputs_of(rule, product)
  prices[product] = need - 1
  expect rule.wants_more_for(product, prices)
  prices[product] = need
  expect not rule.wants_more_for(product, prices)
  expect need > (@shown[product] else @file.choices(product).first() else @file.today[product])
}

// Every price that matters to the rule has to have been shown, but for the one that it pushes.
fn Reader.inputs_of(self, rule: Rule, pushed: Int?) -> List<Int> {
  for product, leaning in rule.leanings(@shown.size) {
    expect leaning == 0 or product == pushed or @shown[product] is not none
  }

  @shown.map(price => price else 0)
}

fn cited_rule(file: File, citation: Str) -> Rule {
  line = citation.trim_prefix("line ").cut(':').0.to_int() else panic("can't read `{citation}`")
  rule = file.rules[line - file.declarations.size - 1]
  expect citation == "line {line}: {rule.written()}"
  rule
}

fn product_named(name: Str) -> Int { name.trim_prefix("p").to_int() else panic("who's {name}?") }

fn cents(price: Str) -> Int {
  price.replace(".", "").to_int() else panic("can't read `{price}`")
}
