// What the command prints.
import unicode
import ./history { Link }
import ./money { Cents }
import ./sheet { Product, Rule, Sheet }
import ./solver { Conflict }
import ./survey { Survey }

type Row = List<Text>

const todays_price = "today's price"

// Without --all-conflicts, this is all that's printed for a conflict.
pub fn first_conflict(sheet: Sheet, conflict: Conflict, chain: [Link]) -> Text {
  "No prices meet every rule. This ceiling breaks:\n  {ceiling(sheet, conflict)}\n\n"
    + "The chain that broke it:\n{conflict_table(sheet, conflict, chain)}"
}

// All that's printed above the chains. With no conflict, that's just the list.
pub fn summary(sheet: Sheet, survey: Survey) -> Text {
  broken = survey.broken.map(conflict => "  {ceiling(sheet, conflict)}\n")
  unchecked = survey.unchecked.map(rule => "  {cite(sheet.rules[rule])}\n")
  blocks = [
    ("", price_list(sheet, survey.needs.climb.prices, survey.cleared())),
    ("Held back, with the prices that they need:\n", held_list(sheet, survey)),
    ("Broken ceilings:\n", broken.join("")),
    ("Unchecked ceilings:\n", unchecked.join("")),
  ]

  blocks
    .filter(((_, body)) => not body.is_empty())
    .map(((heading, body)) => heading + body)
    .join("\n")
}

// The chain behind one of the summary's broken ceilings.
pub fn why_broken(sheet: Sheet, edit survey: Survey, conflict: Conflict) -> Text {
  harm = match conflict {
    :over_ceiling(rule) => "broke line {sheet.rules[rule].line}"
    :off_ladder(_, product, _) | :too_dear_today(product, _) =>
      "took {sheet.products[product].name} off its ladder"
  }

  chain = survey.needs.chain_to(sheet, conflict)
  "The chain that {harm}:\n{conflict_table(sheet, conflict, chain)}"
}

pub fn why_priced(sheet: Sheet, edit survey: Survey, product: Size) -> Text {
  name = sheet.products[product].name
  if survey.needs.has_no_price[product] { return "{name} has no price.\n" }
  verb = if survey.is_held[product] { "needs" } else { "is" }
  "Why {name} {verb} {money.format(survey.needs.climb.prices[product])}:\n"
    + chain_table(chain_rows(sheet, survey.needs.chain_behind(product)))
}

fn price_list(sheet: Sheet, prices: [Cents], products: [Size]) -> Text {
  rows: List<Row> = products.map(at => [sheet.products[at].name, money.format(prices[at])])
  unicode.format_table(rows, [:left, :right])
}

fn held_list(sheet: Sheet, survey: Survey) -> Text {
  var rows = List<Row>()
  for at, product in sheet.products {
    if not survey.is_held[at] { continue }
    need = if survey.needs.has_no_price[at] {
      "no price"
    } else {
      money.format(survey.needs.climb.prices[at])
    }

    rows.push(["", product.name, need])
  }

  unicode.format_table(rows, [:left, :left, :right])
}

fn ceiling(sheet: Sheet, conflict: Conflict) -> Text {
  match conflict {
    :over_ceiling(rule) => cite(sheet.rules[rule])
    :off_ladder(_, product, _) | :too_dear_today(product, _) => {
      (name, ladder) = (sheet.products[product].name, sheet.products[product].ladder)
      "{name} is on ladder {ladder.name}, which stops at {money.format(ladder.highest())}"
    }
  }
}

// If it's a ladder that broke, a last row says what was needed.
fn conflict_table(sheet: Sheet, conflict: Conflict, chain: [Link]) -> Text {
  var rows = chain_rows(sheet, chain)
  match conflict {
    :over_ceiling(_) => {}
    :off_ladder(rule, product, need) =>
      rows.push(row(sheet.products[product].name, "needs", need, cite(sheet.rules[rule])))
    :too_dear_today(product, price) =>
      rows.push(row(sheet.products[product].name, "needs", price, todays_price))
  }

  chain_table(rows)
}

fn chain_rows(sheet: Sheet, chain: [Link]) -> List<Row> {
  chain.flat_map(link => link_rows(sheet, link))
}

fn link_rows(sheet: Sheet, link: Link) -> List<Row> {
  match link {
    :start(standing) => start_rows(sheet.products[standing.product], standing.price)
    :push(push) => [
      row(
        sheet.products[push.raised.product].name,
        "rises to",
        push.raised.price,
        "{cite(sheet.rules[push.rule])} (needs {money.format(push.need)})",
      ),
    ]
    :skip(standing, count) => [
      row(
        sheet.products[standing.product].name,
        "climbs to",
        standing.price,
        "... by {count.with_noun("more push", "more pushes")} round a loop",
      ),
    ]
  }
}

// If today's price isn't on the ladder, a second row takes the product to where the solver began.
fn start_rows(product: Product, start: Cents) -> List<Row> {
  (name, ladder) = (product.name, product.ladder.name)
  today = product.today else return [row(name, "starts at", start, "the foot of ladder {ladder}")]
  var rows: List<Row> = [row(name, "starts at", today, todays_price)]
  if start != today {
    rows.push(row(name, "rises to", start, "the next price on ladder {ladder}"))
  }

  rows
}

// The empty first cell indents the row.
fn row(name: Str, verb: Str, cents: i128, reason: Str) -> Row {
  ["", name, verb, money.format(cents), reason]
}

fn chain_table(rows: [Row]) -> Text { unicode.format_table(rows, [:left, :left, :left, :right]) }

fn cite(rule: Rule) -> Text { "line {rule.line}: {rule.text}" }
