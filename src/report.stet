// What the command prints.
import unicode
import ./money { Cents }
import ./sheet { Rule, Sheet }

pub fn price_list(sheet: Sheet, prices: [Cents]) -> Text {
  var rows = List<List<Text>>()
  for at, product in sheet.products { rows.push([product.name, money.format(prices[at])]) }
  unicode.format_table(rows, [:left, :right])
}

pub fn over_ceiling(sheet: Sheet, rule: Size) -> Text {
  "No prices meet every rule. This ceiling breaks:\n  {cite(sheet.rules[rule])}\n"
}

pub fn off_ladder(sheet: Sheet, product: Size, need: i128) -> Text {
  (name, ladder) = (sheet.products[product].name, sheet.products[product].ladder)
  "No prices meet every rule. This ceiling breaks:\n"
    + "  ladder {ladder.name} stops at {money.format(ladder.highest())}, "
    + "and {name} needs {money.format(need)}\n"
}

fn cite(rule: Rule) -> Text { "line {rule.line}: {rule.text}" }
