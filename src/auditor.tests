// Checks all that --all-conflicts prints for a random file against a slow model. The model is
// written from README.md's words, and shares no code with the program.
import random
import ./model { File, Rule, dollars, name_of }
import ./reader

// A random file's rules nearly agree, so a few more are added to make several things go wrong.
pub fn troubled_file(seed: u64) -> File {
  var file = model.random_file(seed), rng = random.new(seed)
  refused_rules = file.refused_rules()
  file.rules.retain(rule => not refused_rules.has(rule))
  file.rules.truncate(rng.below(6))
  for _ in 0..rng.below(6) {
    (product, other) = (rng.below(file.ladders.size), rng.below(file.ladders.size))
    rungs = file.ladders[product].prices
    amount: model.Amount = :mills(10 * (rungs[rng.below(rungs.size)] + rng.below(3)) - rng.below(9))
    right = if other != product and rng.below(3) == 0 { :price(other) } else { amount }
    sign = model.Sign.all[rng.below(model.Sign.all.size)]
    file.rules.push(Rule { left: :price(product), sign, right, margin: none })
  }

  file
}

// A rule that pushes or a ceiling. A line with `=` is two of these.
data Half { rule: Rule, line: Int, text: Text, reads: List<Int>, pushed: Int? }

fn Half.citation(self) -> Text { "line {@line}: {@text}" }

fn halves_of(file: File) -> List<Half> {
  var halves = List<Half>()
  for at, rule in file.rules {
    leanings = rule.leanings(file.ladders.size)
    signs: List<model.Sign> = if rule.sign is :same { [:at_least, :at_most] } else { [rule.sign] }
    for sign in signs {
      halves.push(Half {
        rule: Rule { ..rule, sign },
        line: file.declarations.size + at + 1,
        text: rule.written(),
        reads: List.filled_by(leanings.size, it => it).filter(it => leanings[it] != 0),
        pushed: leanings.find(if sign.less { -1 } else { 1 }),
      })
    }
  }

  halves
}

type Audit { file: read File, halves: List<Half>, products: List<Int>, needs: List<Int?> }

fn Audit.new(file: File) -> Audit {
  var audit = Audit {
    file,
    halves: halves_of(file),
    products: List.filled_by(file.ladders.size, product => product),
    needs: List.filled_by(file.ladders.size, product => file.choices(product).first()),
  }

  while audit.climb_a_rung() {}
  audit
}

fn Audit.climb_a_rung(edit self) -> Bool {
  for half in copy @halves {
    product = half.pushed else continue
    price = @needs[product] else continue
    if @can_check(half) and half.rule.is_met(@prices()) { continue }
    @needs[product] = @file.ladders[product].prices.filter(rung => rung > price).min()
    return true
  }

  false
}

fn Audit.prices(self) -> List<Int> { @needs.map(need => need else 0) }

fn Audit.can_check(self, half: Half) -> Bool { half.reads.all(it => @needs[it] is not none) }

// These products, and all that can be reached from them by steps.
fn Audit.spread(self, start: [Int], is_step: fn(Int, Int) -> Bool) -> List<Int> {
  var found = copy start
  for _ in @products {
    found = @products.filter(to => found.any(from => from == to or is_step(from, to)))
  }

  found
}

fn Audit.pushes(self, from: Int, to: Int) -> Bool {
  @halves.any(half => half.pushed == to and half.reads.has(from))
}

// A product that's in no loop is in a list by itself.
fn Audit.loop_of(self, product: Int) -> List<Int> {
  above = @spread([product], (from, to) => @pushes(to, from))
  @spread([product], (from, to) => @pushes(from, to)).filter(it => above.has(it))
}

fn Audit.trouble_starts_in(self, members: [Int]) -> Bool {
  outside = @products.filter(from => not members.has(from) and members.any(to => @pushes(from, to)))
  members.all(it => @needs[it] is none) and outside.all(it => @needs[it] is not none)
}

// The least that would meet the rule, in whole cents.
fn Audit.asked_by(self, half: Half, product: Int) -> Int {
  var prices = @prices()
  while not half.rule.is_met(prices) { prices[product] += 1 }
  prices[product]
}

// A line of the broken ceilings: either a rule, or the ladder of `first`.
data Breach { first: Int, half: Half? }

fn Audit.ceilings(self) -> List<Half> {
  @halves.filter(half => half.pushed is none).sorted_by(it => (it.reads[0], it.text[..], it.line))
}

// Any product of a loop may be the one that's named, so that much is taken from the output.
fn Audit.breaches(self, output: Str) -> List<Breach> {
  named = @products.filter(product => output.contains("  {name_of(product)} is on ladder"))
  for product in @products {
    members = @loop_of(product)
    expect named.count(it => members.has(it)) == if @trouble_starts_in(members) { 1 } else { 0 }
  }

  broken = @ceilings().filter(half => @can_check(half) and not half.rule.is_met(@prices()))
  breaches = named.map(first => Breach { first, half: none })
    + broken.map(half => Breach { first: half.reads[0], half })
  breaches.sorted_by(breach => breach.first)
}

fn Audit.wording(self, breach: Breach) -> Text {
  if breach.half is some(half) { return half.citation() }
  ladder = @file.ladders[breach.first]
  top = ladder.prices[ladder.prices.size - 1]
  "{name_of(breach.first)} is on ladder {ladder.name}, which stops at {dollars(top)}"
}

fn Audit.need_of(self, product: Int) -> Text {
  @needs[product].map(it => dollars(it)) else "no price"
}

// The options have to ask why for each product, in order. This ignores the padding of columns,
// which the written-out cases in command/all_conflicts.tests check.
pub fn check(file: File, output: Str, exit_code: Int) {
  audit = Audit.new(file)
  breaches = audit.breaches(output)
  unchecked = audit.ceilings().filter(half => not audit.can_check(half))
  troubled = audit.products.filter(product => audit.needs[product] is none)
    + (breaches.filter_map(breach => breach.half) + unchecked).flat_map(half => half.reads)
  held = audit.spread(troubled, (a, b) => audit.pushes(a, b) or audit.pushes(b, a))
  cleared = audit.products.filter(product => not held.has(product))
  expect exit_code == if breaches.is_empty() { 0 } else { 1 }

  var lists = List<List<Text>>()
  if not cleared.is_empty() {
    lists.push(cleared.map(it => "{name_of(it)} {audit.need_of(it)}"))
  }

  for (heading, rows) in [
    (
      "Held back, with the prices that they need:",
      held.map(it => "{name_of(it)} {audit.need_of(it)}"),
    ),
    ("Broken ceilings:", breaches.map(breach => audit.wording(breach))),
    ("Unchecked ceilings:", unchecked.map(half => half.citation())),
  ] {
    if not rows.is_empty() { lists.push([copy heading] + rows) }
  }

  blocks = output.split_text("\n\n").map(block => block.lines())
  printed = blocks.map(block => block.map(row => row.words().list().join(" ")))
  expect (file.inputs(), printed.first_items(lists.size)) == (file.inputs(), lists[..])
  expect blocks.size == lists.size + breaches.size + audit.products.size
  for at, breach in breaches { audit.check_breach(breach, blocks[lists.size + at]) }
  for product, block in blocks.last_items(audit.products.size) {
    if audit.needs[product] is none {
      expect block == ["{name_of(product)} has no price."]
      continue
    }

    verb = if held.has(product) { "needs" } else { "is" }
    expect block[0] == "Why {name_of(product)} {verb} {audit.need_of(product)}:"
    audit.check_ends(block[1..], [product])
  }
}

fn Audit.check_breach(self, breach: Breach, block: [Str]) {
  reader.check_conflict(@file, @wording(breach), block[1..])
  if breach.half is some(half) {
    expect block[0] == "The chain that broke line {half.line}:"
    @check_ends(block[1..], half.reads)
    return
  }

  product = breach.first
  expect block[0] == "The chain that took {name_of(product)} off its ladder:"
  members = @loop_of(product)
  cites_today = block[block.size - 1].ends_with("today's price")
  if members.size > 1 {
    first_above = members.first_where(it => @file.choices(it).is_empty())
    expect if first_above is some(first) {
      product == first and cites_today
    } else {
      not cites_today
    }

    return
  }

  pushing = @halves.filter(half => half.pushed == product)
  expect cites_today
    == (@file.today.get(product) is some(today)
      and pushing.all(half => @asked_by(half, product) <= today))
  if cites_today { return }
  most = pushing.min_by(half => (-@asked_by(half, product), half.text[..], half.line))
    else panic("something pushed it off its ladder")
  expect block[block.size - 1].ends_with(" {dollars(@asked_by(most, product))}  {most.citation()}")
  @check_ends(block[1..block.size - 1], most.reads.filter(it => it != product))
}

fn Audit.check_ends(self, rows: [Str], products: [Int]) {
  shown = reader.prices_after(@file, rows)
  for product in products { expect shown[product] == @needs[product] }
}
