// Tells percentages from amounts. A kind goes by how an expression is written, and not by what it
// comes to. Throughout, `percentages` has the names of the `let`s that the file makes percentages.
part proofs/kind

import ./expression { Expression }
import ./tokens { Mistake }

// A bare number, such as 2 or 1.5, doesn't look like money, so it can scale a percentage. Anywhere
// else it serves as an amount.
pub type Kind = bare | amount | percentage

table product(left: Kind, right: Kind) -> Kind {
  :amount | _       => :amount
  _       | :amount => :amount
  :bare   | :bare   => :bare
  _       | _       => :percentage
}

table quotient(top: Kind, bottom: Kind) -> Kind {
  :percentage | _     => :percentage
  :bare       | :bare => :bare
  _           | _     => :amount
}

// Whoever writes `store + 20%` doesn't mean twenty cents.
fn sum(left: Kind, right: Kind) -> Kind {
  if (left is :percentage) != (right is :percentage) {
    fail Mistake {
      message: "a percentage is mixed with an amount: for 20% more, write `* 120%` or "
        + "`* (100% + 20%)`, and for 20% of two dollars, write `2.00 * 20%`",
    }
  }

  if left is :bare { right } else { left }
}

pub fn of(expression: Expression, percentages: Set<Text>) -> Kind {
  claim fails == is_mixed(expression, percentages)
  claim if succeeds {
    (result is :bare) == is_bare(expression)
      and (result is :percentage) == is_percentage(expression, percentages)
  }

  match expression {
    :number(_, places) => if places < 2 { :bare } else { :amount }
    :percentage(_) => :percentage
    :name(name) => if percentages.has(name) { :percentage } else { :amount }
    :negated(inner) | :reciprocal(inner) => of(inner, percentages)
    :sum(parts) => {
      var kind = of(parts[0], percentages)
      for at in 1..parts.size {
        invariant (kind is :bare) == every done in 0..at { is_bare(parts[done]) }
        invariant every done in 0..at { is_pure(parts[done], kind is :percentage, percentages) }

        kind = sum(kind, of(parts[at], percentages))
      }

      kind
    }
    :multiple(factors) => {
      var kind: Kind = :bare
      for at, factor in factors {
        invariant (kind is :bare) == every done in 0..at { is_bare(factors[done]) }
        invariant (kind is :percentage) == make_percentage(at, factors, percentages)

        next = of(factor, percentages)
        kind = if factor is :reciprocal(_) { quotient(kind, next) } else { product(kind, next) }
      }

      kind
    }
  }
}

// A `let` has to keep the kind that the file gives it, whatever it's set to.
pub fn check_value(name: Text, value: Expression, percentages: Set<Text>) {
  claim succeeds == is_pure(value, percentages.has(name), percentages)

  if (of(value, percentages) is :percentage) == percentages.has(name) { return }
  fail Mistake {
    message: if percentages.has(name) {
      "{name} is a percentage in the file, so set it to one, such as 130%"
    } else {
      "{name} isn't a percentage in the file, so set it to a number, such as 0.60 or 0.60*112%"
    },
  }
}

pub fn check_comparable(left: Expression, right: Expression, percentages: Set<Text>) {
  claim succeeds == are_alike(left, right, percentages)

  _ = sum(of(left, percentages), of(right, percentages))
}

pub fn check_margin(price: Expression, rate: Expression, cost: Expression, percentages: Set<Text>) {
  claim succeeds == (is_pure(rate, true, percentages) and are_alike(price, cost, percentages))

  if of(rate, percentages) is not :percentage {
    fail Mistake { message: "a margin is a percentage, such as 30%" }
  }

  check_comparable(price, cost, percentages)
}
