// Random pricing files, and a slow model of what they mean. The model is written from README.md's
// words, and shares no code with the program: it works out each rule as it's written, on every list
// of prices.
import random { Rng }

// An exact number of cents. The bottom is positive.
data Ratio { top: Int, bottom: Int = 1 }

fn Ratio.scaled(self, top: Int, bottom: Int) -> Ratio {
  Ratio { top: @top * top, bottom: @bottom * bottom }
}

fn Ratio.minus(self, other: Ratio) -> Ratio {
  bottom = @bottom / @bottom.gcd(other.bottom) * other.bottom
  Ratio { top: @top * (bottom / @bottom) - other.top * (bottom / other.bottom), bottom }
}

pub type Amount =
  | mills(Int)  // Tenths of a cent.
  | price(product: Int)
  | named(Text, Amount)  // A `let`, and what it stands for.
  | plus(Amount, Amount)
  | minus(Amount, Amount)
  | times(Amount, Int)
  | divided(Amount, Int)
  | percent(Amount, Int)

fn Amount.at(self, prices: [Int]) -> Ratio {
  match self {
    :mills(mills) => Ratio { top: mills, bottom: 10 }
    :price(product) => Ratio { top: prices[product] }
    :named(_, a) => a.at(prices)
    :plus(a, b) => a.at(prices).minus(b.at(prices).scaled(-1, 1))
    :minus(a, b) => a.at(prices).minus(b.at(prices))
    :times(a, factor) => a.at(prices).scaled(factor, 1)
    :divided(a, divisor) => a.at(prices).scaled(1, divisor)
    :percent(a, percent) => a.at(prices).scaled(percent, 100)
  }
}

// It has only the parentheses that it needs, so that precedence is tested too.
fn Amount.written(self) -> Text {
  match self {
    :mills(mills) =>
      "{if mills < 0 { "-" } else { "" }}{mills.abs() / 1000}.{(mills.abs() % 1000).zero_pad(3)}"
    :price(product) => name_of(product)
    :named(name, _) => name
    :plus(a, b) => "{a.written()} + {b.written()}"
    :minus(a, b) => "{a.written()} - {b.operand()}"
    :times(a, factor) => "{factor} * {a.operand()}"
    :divided(a, divisor) => "{a.operand()} / {divisor}"
    :percent(a, percent) => "{a.operand()} * {percent}%"
  }
}

fn Amount.operand(self) -> Text {
  if self is :plus(..) | :minus(..) { "({@written()})" } else { @written() }
}

pub fn name_of(product: Int) -> Text { "p{product}" }

pub fn dollars(cents: Int) -> Text { "{cents / 100}.{(cents % 100).zero_pad(2)}" }

// Whether it allows the left side to be less than, equal to and more than the right.
pub table Sign | written: Str | less: Bool | equal: Bool | more: Bool {
  at_least     | ">="         | false      | true        | true
  above        | ">"          | false      | false       | true
  at_most      | "<="         | true       | true        | false
  below        | "<"          | true       | false       | false
  same         | "="          | false      | true        | false
}

// With a margin, the left side is the price and the right side is the cost.
pub data Rule { left: Amount, sign: Sign, right: Amount, margin: Int? }

pub fn Rule.written(self) -> Text {
  (left, sign, right) = (@left.written(), @sign.written, @right.written())
  percent = @margin else return "{left} {sign} {right}"
  "margin {left} {sign} {percent}% over {right}"
}

// How far the left side is above the right, or the profit above the margin's share of the price.
fn Rule.excess(self, prices: [Int]) -> Ratio {
  left = @left.at(prices)
  left.minus(@right.at(prices)).minus(left.scaled(@margin else 0, 100))
}

pub fn Rule.is_met(self, prices: [Int]) -> Bool {
  excess = @excess(prices).top
  if excess < 0 { @sign.less } else if excess == 0 { @sign.equal } else { @sign.more }
}

// For each product, whether a rise in it favors the left side (1), the right (-1) or neither (0).
pub fn Rule.leanings(self, product_count: Int) -> List<Int> {
  level = @excess(List.filled(product_count, 0))
  List.filled_by(product_count, product => {
    raised = List.filled_by(product_count, other => if other == product { 1 } else { 0 })
    @excess(raised).minus(level).top.sign()
  })
}

// The rule is broken, and a rise in this product would bring it nearer to being met.
pub fn Rule.wants_more_for(self, product: Int, prices: [Int]) -> Bool {
  excess = @excess(prices).top
  left_is_short = excess < 0 or (excess == 0 and @sign.more)
  not @is_met(prices) and @leanings(prices.size)[product] == if left_is_short { 1 } else { -1 }
}

// Some price has to matter, and no two may be able to stand in for each other.
fn Rule.is_refused(self, product_count: Int) -> Bool {
  leanings = @leanings(product_count)
  leanings.all(leaning => leaning == 0)
    or (not @sign.less and leanings.count(leaning => leaning > 0) > 1)
    or (not @sign.more and leanings.count(leaning => leaning < 0) > 1)
}

// The prices are in order.
pub data Ladder { name: Text, written: Text, prices: List<Int> }

pub data File {
  declarations: List<Text> = [],
  changes: List<Text> = [],    // For --set. The rules hold what their names stand for after these.
  ladders: List<Ladder> = [],  // By product.
  rules: List<Rule> = [],
  today: Map<Int, Int> = Map(),  // For --today, by product.
}

pub fn File.list(self) -> List<Text> {
  @today.map((product, price) => "{name_of(product)} {dollars(price)}")
}

// All that the program is given, to show in a failure.
pub fn File.inputs(self) -> List<Text> { @lines() + @changes + @list() }

// The prices on this product's ladder that aren't cuts.
pub fn File.choices(self, product: Int) -> List<Int> {
  @ladders[product].prices.filter(price => price >= (@today.get(product) else 0))
}

pub fn File.lines(self) -> List<Text> { @declarations + @rules.map(rule => rule.written()) }

pub fn File.refused_rules(self) -> List<Rule> {
  @rules.filter(rule => rule.is_refused(@ladders.size))
}

pub fn File.lists_that_meet_the_rules(self) -> List<List<Int>> {
  var lists: List<List<Int>> = [[]]
  for product in 0..@ladders.size {
    lists = lists.flat_map(start => @choices(product).map(price => start + [price]))
  }

  lists.filter(prices => @rules.all(rule => rule.is_met(prices)))
}

// Rules that are drawn blindly nearly always conflict. So each is made to come within a hair of
// one list of prices, on either side, which also tries the rounding where it matters.
type Writer { rng: Rng, file: File = File {}, aim: List<Int> = [], costs: List<Amount> = [] }

pub fn random_file(seed: u64) -> File {
  var writer = Writer { rng: random.new(seed) }
  var ladders = List<Ladder>()
  for number in 0..writer.between(1, 3) {
    ladder = writer.ladder("ladder{number}")
    writer.file.declarations.push("ladder {ladder.name} = {ladder.written}")
    ladders.push(ladder)
  }

  for _ in 0..writer.between(2, 5) {
    ladder = writer.one_of(ladders)
    writer.aim.push(writer.one_of(ladder.prices))
    writer.file.ladders.push(ladder)
  }

  products =
    List.filled_by(writer.aim.size, product => (product, writer.file.ladders[product].name))
  for line in products.chunks_by(((_, ladder)) => ladder) {
    names = line.map(((product, _)) => name_of(product)).join(", ")
    writer.file.declarations.push("product {names} on {line[0].1}")
  }

  for _ in 0..writer.between(1, 8) {
    rule = writer.rule()
    writer.file.rules.push(rule)
  }

  writer.file
}

// Lists about half of the products, mostly on a rung, and otherwise just above or below one.
pub fn File.with_today(take self, seed: u64) -> File {
  var rng = random.new(~seed)
  for product in 0..@ladders.size {
    rungs = @ladders[product].prices
    price = rungs[rng.below(rungs.size)] + [0, 0, 0, -1, 1, 30][rng.below(6)]
    if price >= 0 and rng.below(2) == 0 { @today[product] = price }
  }

  self
}

fn Writer.between(edit self, low: Int, high: Int) -> Int { low + @rng.below(high - low + 1) }

fn Writer.one_in(edit self, count: Int) -> Bool { @between(1, count) == 1 }

fn Writer.one_of<T: Copy>(edit self, choices: [T]) -> T { choices[@between(0, choices.size - 1)] }

// It has at most six prices, which keeps the search short.
fn Writer.ladder(edit self, name: Str) -> Ladder {
  low = @between(0, 120)
  var prices = List<Int>(), written = ""
  if @one_in(2) {
    step = @one_of([1, 1, 5, 25, 70])
    high = low + @between(step, step * 5 - 1)
    written = "{dollars(low)} to {dollars(high)} by {dollars(step)}"
    for price in low..=high by step { prices.push(price) }
  } else {
    var all: List<Text> = [".00", ".29", "49", ".75", ".99"]
    @rng.shuffle(edit all)
    endings = all.first_items(@between(1, 5))
    high = low + 5 / endings.size * 100 - 1
    written = "{dollars(low)} to {dollars(high)} ending {endings.join(" or ")}"
    for price in low..=high {
      if endings.any(ending => dollars(price).ends_with(ending)) { prices.push(price) }
    }
  }

  if @one_in(2) {
    extra = @between(0, 400)
    written.add(", {dollars(extra)}")
    prices.push_unique(extra)
  }

  Ladder { name, written, prices: prices.sorted() }
}

// Declares a `let`, above or below those that it uses. Some are only right once --set changes them.
fn Writer.named(edit self, take amount: Amount) -> Amount {
  name = "value{@file.declarations.size}"
  is_changed = @one_in(3)
  if is_changed {
    if @one_in(3) { @file.changes.push("{name}=5") }  // The last one wins.
    @file.changes.push("{name}={amount.written().replace(" ", "")}")
  }

  at = @between(0, @file.declarations.size)
  @file.declarations.insert(at, "let {name} = {if is_changed { "7" } else { amount.written() }}")
  :named(name, amount)
}

// A cost is often one that another rule has, or is worked out from one.
fn Writer.cost(edit self) -> Amount {
  if @one_in(2) { return :mills(@between(0, 999)) }
  if @costs.is_empty() or @one_in(3) {
    cost = @named(:mills(@between(0, 999)))
    @costs.push(cost)
  }

  @scaled(@one_of(@costs))
}

fn Writer.scaled(edit self, take amount: Amount) -> Amount {
  match @between(1, 7) {
    1 => :times(amount, @between(2, 4))
    2 => :divided(amount, @between(2, 6))
    3 => :percent(amount, @between(1, 30) * 5)
    4 => @named(@scaled(amount))
    else => amount
  }
}

fn Writer.rule(edit self) -> Rule {
  var products = List.filled_by(@aim.size, product => product)
  @rng.shuffle(edit products)

  // One rule in five is a ceiling, with no price on its greater side.
  is_ceiling = @one_in(5)
  var greater: Amount = if is_ceiling { :mills(0) } else { @scaled(:price(products[0])) }
  var lesser = @cost()
  input_count = @one_of([if is_ceiling { 1 } else { 0 }, 1, 1, 2, 3, 4])
  for product in products[1..].first_items(input_count) {
    input = @scaled(:price(product))
    match @between(1, 40) {
      1 => lesser = :minus(lesser, input)  // These two may push downward.
      2 => greater = :plus(greater, input)
      3 => lesser = :plus(lesser, @scaled(:price(products[0])))  // And this may cancel out.
      4..=10 => greater = :minus(greater, input)
      11..=16 => lesser = @scaled(:plus(lesser, input))
      else => lesser = :plus(input, lesser)
    }
  }

  sign: Sign = if input_count <= 1 and @one_in(8) {
    :same
  } else {
    @one_of([Sign.at_least, :above, :at_most, :below])
  }

  (left, right) = if sign.less { (lesser, greater) } else { (greater, lesser) }
  margin: Int? = if @one_in(4) { @between(0, 60) } else { none }
  @aimed(Rule { left, sign, right, margin })
}

fn Writer.aimed(edit self, take rule: Rule) -> Rule {
  excess = rule.excess(@aim).scaled(10, 1)
  slack = if rule.sign is :same { 0 } else { @one_of([-1, 0, 1, 1, 2, 10, 10, 50, 300, 300]) }
  mills = excess.top.floor_div(excess.bottom) + if rule.sign.less { slack } else { -slack }
  Rule { ..rule, right: :plus(rule.right, :mills(mills)) }
}
