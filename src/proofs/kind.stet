// What it means to mix a percentage with an amount, in README.md's words.
part of kind

spec fn is_bare(expression: Expression) -> Bool {
  match expression {
    :number(_, places) => places < 2
    :percentage(_) | :name(_) => false
    :negated(inner) | :reciprocal(inner) => is_bare(inner)
    :sum(parts) | :multiple(parts) => every part in parts { is_bare(part) }
  }
}

pub spec fn is_percentage(expression: Expression, percentages: Set<Text>) -> Bool {
  match expression {
    :number(..) => false
    :percentage(_) => true
    :name(name) => percentages.has(name)
    :negated(inner) | :reciprocal(inner) => is_percentage(inner, percentages)
    :sum(parts) => any part in parts { is_percentage(part, percentages) }
    :multiple(factors) => make_percentage(factors.size, factors, percentages)
  }
}

// Whether the first `count` factors come to a percentage.
spec fn make_percentage(count: Int, factors: [Expression], percentages: Set<Text>) -> Bool {
  if not 0 < count <= factors.size { return false }
  last = factors[count - 1]
  if make_percentage(count - 1, factors, percentages) {
    last is :reciprocal(_) or is_bare(last) or is_percentage(last, percentages)
  } else {
    last is not :reciprocal(_)
      and is_percentage(last, percentages)
      and every at in 0..count - 1 { is_bare(factors[at]) }
  }
}

// Somewhere in it, a percentage is added to something that isn't one.
pub spec fn is_mixed(expression: Expression, percentages: Set<Text>) -> Bool {
  match expression {
    :number(..) | :percentage(_) | :name(_) => false
    :negated(inner) | :reciprocal(inner) => is_mixed(inner, percentages)
    :multiple(factors) => any factor in factors { is_mixed(factor, percentages) }
    :sum(parts) => any part in parts {
      is_mixed(part, percentages)
        or is_percentage(part, percentages) != is_percentage(parts[0], percentages)
    }
  }
}

// It mixes nothing, and it's a percentage just if one is wanted.
pub spec fn is_pure(
  expression: Expression,
  wants_percentage: Bool,
  percentages: Set<Text>,
) -> Bool {
  not is_mixed(expression, percentages)
    and is_percentage(expression, percentages) == wants_percentage
}

pub spec fn are_alike(left: Expression, right: Expression, percentages: Set<Text>) -> Bool {
  not is_mixed(left, percentages) and is_pure(right, is_percentage(left, percentages), percentages)
}
