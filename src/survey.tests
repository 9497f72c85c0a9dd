import ./samples { Sample, sheet_of }

fn held(rules: [Text]) -> Text {
  sheet = sheet_of(rules)
  is_held = of(sheet, :ends_of_loops).is_held
  List.filled_by(4, at => if is_held[at] { sheet.products[at].name[..] } else { "" }).join("")
}

test held {
  ["a >= 2", "a <= 2.09"]                          => ""
  ["b >= a", "c >= a", "b <= 0.10"]                => "abc"  // Up one push, and down another.
  ["c >= a + b", "a <= 0.10"]                      => "abc"
  ["b >= a + c - c", "b <= 0.10"]                  => "ab"
  ["a + b <= 9", "a <= 0.10"]                      => "a"  // A ceiling joins nothing.
  ["a + b <= 0.10", "c >= b"]                      => "abc"
  ["a >= 6", "a + b <= 99", "b + c <= 9", "d = b"] => "abd"
}

test "ceilings go by their earliest product, then by text, and then by line" {
  sheet = sheet_of([
    "d <= 0.10",
    "d + a <= 0.10",
    "a <= 0.10",
    "a <= 0.10",
    "b >= 6 + a",
    "c + b <= 9",
    "b <= 9",
    "d + b + a <= 9",
  ])

  survey = of(sheet, :ends_of_loops)
  expect survey.broken.filter_map(conflict => conflict.rule()).map(rule => sheet.rules[rule].line)
    == [5, 6, 4, 7, 3]
  expect survey.unchecked.map(rule => sheet.rules[rule].line) == [10, 9, 8]
}

fn without(sheet: Sheet, lifted: [Size]) -> Sheet {
  Sheet { ..sheet, rules: sheet.rules.filter(rule => not lifted.has(Size(rule.line - 1))) }
}

test "lifting the ceilings named settles the file, and lifting fewer doesn't" (all: Sample) {
  sample = Sample { ..all, shapes: all.shapes.first_items(each(3, 8)) }
  sheet = sample.sheet()
  survey = of(sheet, :ends_of_loops)
  expect survey.broken.is_empty() == (solver.settle(sheet, :ends_of_loops).conflict is none)
  if survey.broken.any(conflict => conflict is not :over_ceiling(_)) { return }

  named = survey.broken.filter_map(conflict => conflict.rule())
  lifted = solver.settle(without(sheet, named), :ends_of_loops)
  expect lifted.conflict is none and lifted.climb.prices == survey.needs.climb.prices
  for kept in named {
    fewer = named.filter(rule => rule != kept)
    expect solver.settle(without(sheet, fewer), :ends_of_loops).conflict is not none
  }
}
