// What the command prints.
import unicode
import ./history { Link }
import ./money { Cents }
import ./sheet { Rule, Sheet }
import ./solver { Climb, Conflict }

type Row = List<Text>

pub fn price_list(sheet: Sheet, prices: [Cents]) -> Text {
  var rows = List<Row>()
  for at, product in sheet.products { rows.push([product.name, money.format(prices[at])]) }
  unicode.format_table(rows, [:left, :right])
}

pub fn reasons(sheet: Sheet, climb: Climb, product: Size) -> Text {
  "Why {sheet.products[product].name} is {money.format(climb.prices[product])}:\n"
    + chain_table(climb.chain_behind(product).map(link => link_row(sheet, link)))
}

pub fn conflict(sheet: Sheet, climb: Climb, conflict: Conflict) -> Text {
  rule = sheet.rules[conflict.rule()]
  var rows = climb.chain_into(rule).map(link => link_row(sheet, link))
  ceiling = match conflict {
    :over_ceiling(_) => cite(rule)
    :off_ladder(_, product, need) => {
      (name, ladder) = (sheet.products[product].name, sheet.products[product].ladder)
      rows.push(row(name, "needs", need, cite(rule)))
      "{name} is on ladder {ladder.name}, which stops at {money.format(ladder.highest())}"
    }
  }

  "No prices meet every rule. This ceiling breaks:\n  {ceiling}\n\n"
    + "The chain that broke it:\n{chain_table(rows)}"
}

fn link_row(sheet: Sheet, link: Link) -> Row {
  match link {
    :start(reading) => {
      product = sheet.products[reading.product]
      row(product.name, "starts at", reading.price, "the foot of ladder {product.ladder.name}")
    }
    :push(push) => row(
      sheet.products[push.raised.product].name,
      "rises to",
      push.raised.price,
      "{cite(sheet.rules[push.rule])} (needs {money.format(push.need)})",
    )
    :skip(reading, count) => row(
      sheet.products[reading.product].name,
      "climbs to",
      reading.price,
      "... by {count.with_noun("more push", "more pushes")} round a loop",
    )
  }
}

// The empty first cell indents the row.
fn row(name: Str, verb: Str, cents: i128, reason: Str) -> Row {
  ["", name, verb, money.format(cents), reason]
}

fn chain_table(rows: [Row]) -> Text { unicode.format_table(rows, [:left, :left, :left, :right]) }

fn cite(rule: Rule) -> Text { "line {rule.line}: {rule.text}" }
