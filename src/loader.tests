import random
import tasks
import ./constraint { Term }

const start = "ladder shelf = 0.99, 1.99\nproduct a, b on shelf\n"

fn mistakes_in(text: Str, changes: [Text] = []) -> List<Text> {
  _ = load(text, changes) catch :bad_lines(lines) {
    return lines.map(bad => "{bad.line.number}: {bad.message}")
  }

  []
}

test "a name may be used above the line that declares it" {
  sheet = load("b  >=\tstep  # why\r\n\nlet step = a + gap\nlet gap = 0.30\n{start}")
  expect sheet.products.map(product => product.name) == ["a", "b"]
  expect sheet.rules == [
    Rule {
      line: 1,
      text: "b >= step",
      constraint: Constraint {
        target: Term { product: 1, weight: 1 },
        base: 30,
        inputs: [Term { product: 0, weight: 1 }],
      },
    },
  ]
}

expect load("\u{feff}{start}").products.size == 2
expect load(each("", "# nothing\n", "ladder shelf = 0.99")) fails :no_products

test "every mistake of a pass is reported" {
  expect mistakes_in("{start}a >=\na >= b\nlet = 1")
    == ["3: expected a number or a name at the end", "5: expected a name, but found `=`"]
  expect mistakes_in("{start}a >= c\nlet x = y\nmargin a >= 5% over shelf") == [
    "3: there's no product or value named c",
    "4: there's no product or value named y",
    "5: there's no product or value named shelf",
  ]

  expect mistakes_in("{start}a >= 1 / 0\nlet rest = 5.00 - a\nb >= rest") == [
    "3: this divides by zero",
    "5: this rule could push downward: as b rises, it asks less of a",
  ]
}

test "a name stands for one thing" {
  expect mistakes_in("{start}ladder shelf = 1.00") == ["3: shelf is declared twice"]
  expect mistakes_in("{start}{each("let a = 1", "product a on shelf")}")
    == ["3: a is declared twice"]
  expect mistakes_in("let a = 1\n{start}") == ["3: a is declared twice"]
  expect mistakes_in("{start}product c on top") == ["3: there's no ladder named top"]
}

test "a value that can't be worked out is refused, even if no rule uses it" {
  expect mistakes_in("{start}let x = x + 1") == ["3: x is defined by itself: x uses x"]
  expect mistakes_in("{start}let x = y\nlet y = x")
    == ["3: x is defined by itself: x uses y uses x"]
  expect mistakes_in("{start}let x = y\nlet y = 1 / 0") == ["4: this divides by zero"]
}

test "a percentage is only added to or compared with another" {
  line =
    each("let x = a + 20%", "a >= 0.62 - 5%", "a >= b * (20% + 1)", "a >= 30%", "a >= 2 * 110%")
  expect mistakes_in("{start}{line}") == [
    "3: a percentage is mixed with an amount: for 20% more, write `* 120%` or `* (100% + 20%)`, "
      + "and for 20% of two dollars, write `2.00 * 20%`",
  ]
}

test "a margin has to be a percentage" {
  expect mistakes_in("{start}margin a >= {each("30", "20% * 1.25")} over 1.00")
    == ["3: a margin is a percentage, such as 30%"]
}

test "a price can't divide even a percentage" {
  expect mistakes_in("{start}a >= 10% / b")[0].contains("could push downward")
}

test "the change that's blamed is the one of the wrong kind" {
  file = "{start}let rate = 100% + uplift\nlet uplift = 20%\nlet cost = 0.60"
  expect mistakes_in(file, ["rate=130%", "uplift=5"])
    == ["4: uplift is a percentage in the file, so set it to one, such as 130%"]
  expect mistakes_in(file, ["cost={each("uplift", "2*rate")}"])
    == ["5: cost isn't a percentage in the file, so set it to a number, such as 0.60 or 0.60*112%"]
}

test "a change may replace a value that can't be worked out" {
  file = "{start}let rate = 120%\nlet x = {each("1 / 0", "unknown", "x", "20% + 1")}"
  expect mistakes_in(file, ["x=1", "rate=130%"]) == []
  expect mistakes_in(file, ["x=1%"])[0].starts_with("4: x isn't a percentage")

  shares = "{start}let share = 100% / count\nlet count = 0"
  expect mistakes_in(shares, [each("count=4", "share=25%")]) == []
  expect mistakes_in(shares, ["share=0.25"])[0].starts_with("3: share is a percentage")
}

// The file is accepted in this much memory for each of its lines, and gives these rules.
fn rules_within_memory(lines: [Text]) -> List<Constraint> {
  limits = tasks.Limits { memory: (1 << 20) + lines.size * 4000 }
  tasks.isolated(limits: limits, () => load(lines.join("\n")).rules.map(rule => rule.constraint))
}

test "a running total takes no more memory for each product as it grows" {
  var lines: List<Text> = ["ladder shelf = 0.99", "let t0 = 0", "t1000 <= 999999"]
  for at in 0..1000 {
    lines.append(["product p{at} on shelf", "let t{at + 1} = t{at} + p{at}"])
  }

  expect rules_within_memory(lines)[0].inputs.size == 1000
}

// Each way to add a product to a total, and how much of the product that adds.
table Step | written: Str      | weight: Int {
  after    | "T + P"           | 1
  before   | "P + T"           | 1
  between  | "P + (T + P) + 0" | 2
  scaled   | "3 * P + T - P"   | 2
  named    | "T + line_P"      | 4
}

test "a running total of any shape takes little memory, and equals one on a single line" (
  seed: u64,
) {
  var rng = random.new(seed), lines: List<Text> = ["ladder shelf = 0.99"]
  var totals = List<Text>.filled(1 + rng.below(2), "0"), terms = List<Text>()
  steps = List.filled_by(1 + rng.below(3), _ => Step.all[rng.below(Step.all.size)])
  for at in 0..600 {
    step = steps[rng.below(steps.size)]
    which = rng.below(totals.size)
    sum = step.written.replace("T", totals[which]).replace("P", "p{at}")
    lines.append(["product p{at} on shelf", "let line_p{at} = 4 * p{at}", "let t{at} = {sum}"])
    totals[which] = "t{at}"
    terms.push("{step.weight} * p{at}")
  }

  rng.shuffle(edit lines)
  caps = ["{totals.join(" + ")} <= 999999", "{terms.join(" + ")} <= 999999"]
  [built_up, on_one_line] = rules_within_memory(lines + caps) else panic("there are two rules")
  expect built_up == on_one_line
}
