// Judges every ceiling at the prices that the products need, and holds back the families that are
// in trouble.
import ./constraint { is_at_most, never_pushes_down }
import ./history { Detail }
import ./links { Links, is_closed, is_marked, is_within }
import ./money { Cents }
import ./needs { Needs, Partial }
import ./sheet { Rule, Sheet }
import ./solver { Climb, Conflict }

// The conflicts and the unchecked rules are in the order that they're reported in.
pub data Survey {
  needs: Needs,
  broken: List<Conflict>,
  unchecked: List<Size>,
  is_held: List<Bool>,  // By product. The rest are cleared for the shelf.
}

spec fn is_unchecked(rule: Rule, list: Partial) -> Bool {
  rule.constraint.target is none and not list.has_inputs(rule)
}

spec fn is_broken(rule: Rule, list: Partial) -> Bool {
  rule.constraint.target is none
    and list.has_inputs(rule)
    and not rule.constraint.holds(list.prices)
}

// Each product that has no price is marked, and each that a broken or unchecked ceiling reads.
spec fn marks_trouble(marks: [Bool], sheet: Sheet, list: Partial) -> Bool {
  is_within(list.has_no_price, marks) and every rule in sheet.rules {
    if is_broken(rule, list) or is_unchecked(rule, list) { marks_inputs(marks, rule) }
  }
}

spec fn marks_inputs(marks: [Bool], rule: Rule) -> Bool {
  every input in rule.constraint.inputs { is_marked(marks, input.product) }
}

spec fn splits_no_family(marks: [Bool], sheet: Sheet) -> Bool {
  every rule in sheet.rules {
    if rule.constraint.target is some(target) {
      every input in rule.constraint.inputs {
        is_marked(marks, input.product) == is_marked(marks, target.product)
      }
    }
  }
}

spec fn Survey.clears_part_of(self, rule: Rule) -> Bool {
  (rule.constraint.target is some(target) and not is_marked(@is_held, target.product))
    or not marks_inputs(@is_held, rule)
}

pub fn of(sheet: Sheet, detail: Detail) -> Survey {
  // A cleared price is safe for the shelf. It's on its ladder, and each rule that reads it is met.
  claim sheet.permits(result.needs.climb.prices)
    and is_within(result.needs.has_no_price, result.is_held)
  claim every rule in sheet.rules {
    if result.clears_part_of(rule) {
      result.needs.list().has_inputs(rule) and rule.constraint.holds(result.needs.climb.prices)
    }
  }

  // The prices that are shown meet the rules that push, and none could be lower.
  claim result.needs.list().meets_pushes(sheet)
  claim every other: Partial {
    if other.meets_pushes(sheet) { result.needs.list().is_at_most(other) }
  }

  // Just the ceilings that are broken or unchecked are listed as such, with the broken ladders.
  claim every at, rule in sheet.rules {
    result.broken.has(:over_ceiling(at)) == is_broken(rule, result.needs.list())
      and result.unchecked.has(at) == is_unchecked(rule, result.needs.list())
  }

  claim every conflict in result.broken {
    if conflict is :off_ladder(_, product, _) | :too_dear_today(product, _) {
      not result.needs.list().has_price(product)
        and needs.ran_out(product, conflict, sheet, result.needs.climb.prices)
    }
  }

  // No conflict is hidden: if no ladder breaks, every rule that isn't named is met.
  claim if every conflict in result.broken { conflict is :over_ceiling(_) } {
    not result.needs.has_no_price.has(true) and every at, rule in sheet.rules {
      result.broken.has(:over_ceiling(at)) or rule.constraint.holds(result.needs.climb.prices)
    }
  }

  // Nor is one invented: a rule that's named couldn't be met even with every other ceiling lifted.
  claim every other: List<Cents> {
    if sheet.accepts_without_ceilings(other) {
      every conflict in result.broken {
        conflict is :over_ceiling(at)
          and at < sheet.rules.size
          and not sheet.rules[at].constraint.holds(other)
      }
    }
  } by {
    if sheet.accepts_without_ceilings(other) {
      spec whole = Partial { prices: other, has_no_price: List.filled(other.size, false) }
      prove result.needs.list().is_at_most(whole)
      prove every rule in sheet.rules {
        not is_broken(rule, result.needs.list()) or not rule.constraint.holds(other)
      } by {
        never_pushes_down(rule.constraint, result.needs.climb.prices, other)
      }
    }
  }

  // The families that are in trouble are held, and no others.
  claim marks_trouble(result.is_held, sheet, result.needs.list())
    and splits_no_family(result.is_held, sheet)
  claim every other: List<Bool> {
    if marks_trouble(other, sheet, result.needs.list()) and splits_no_family(other, sheet) {
      is_within(result.is_held, other)
    }
  }

  found = needs.find(sheet, detail)
  prove found.broken_ladders.is_empty() or found.broken_ladders.values()[0] is not :over_ceiling(_)
  var broken = found.broken_ladders.values(), unchecked = List<Size>()
  var is_troubled = copy found.has_no_price
  spec list = found.list()
  for at, rule in sheet.rules {
    invariant every conflict in broken {
      match conflict {
        :over_ceiling(done) => done < at and is_broken(sheet.rules[done], list)
        :off_ladder(_, product, _) | :too_dear_today(product, _) =>
          found.broken_ladders.get(product) == conflict
      }
    }

    invariant every done in unchecked { done < at and is_unchecked(sheet.rules[done], list) }
    invariant every done, each in sheet.rules[..at] {
      (if is_broken(each, list) {
        broken.has(:over_ceiling(done)) and marks_inputs(is_troubled, each)
      })
        and (if is_unchecked(each, list) {
          unchecked.has(done) and marks_inputs(is_troubled, each)
        })
    }

    invariant every other: List<Bool> {
      if marks_trouble(other, sheet, list) { is_within(is_troubled, other) }
    }

    constraint = rule.constraint
    if constraint.target is not none { continue }
    if not found.can_check(rule) {
      unchecked.push(at)
    } else if constraint.check(found.climb.prices) is :over_ceiling {
      broken.push(:over_ceiling(at))
    } else {
      continue
    }

    mark_inputs(edit is_troubled, rule)
  }

  broken.sort_by(conflict => match conflict {
    :over_ceiling(rule) => place_of(sheet, rule)

    // No ceiling that reads this product is broken, so its place is its own.
    :off_ladder(_, product, _) | :too_dear_today(product, _) => (product, "", 0)
  })

  unchecked.sort_by(rule => place_of(sheet, rule))
  Survey { needs: found, broken, unchecked, is_held: with_families(sheet, is_troubled) }
}

// What `of` would find, for a climb that has settled with no conflict.
pub fn of_settled(take climb: Climb) -> Survey {
  nothing = List.filled(climb.prices.size, false)
  Survey {
    needs: Needs { climb, has_no_price: nothing, broken_ladders: Map() },
    broken: [],
    unchecked: [],
    is_held: nothing,
  }
}

fn mark_inputs(edit marks: [Bool], rule: Rule) {
  claim every product, was_marked in old marks {
    marks[product] == (was_marked or rule.constraint.reads(product))
  }

  claim marks_inputs(marks, rule)

  for input in rule.constraint.inputs { marks[input.product] = true }
}

pub fn Survey.cleared(self) -> List<Size> {
  claim every product: Size { result.has(product) == (@is_held.get(product) == false) }

  List.filled_by(@is_held.size, product => Size(product)).filter(product => not @is_held[product])
}

fn place_of(sheet: Sheet, at: Size) -> (Size, Str, Int) {
  rule = sheet.rules[at]
  product = rule.constraint.inputs.map(input => input.product).min()
    else panic("a rule that reads no product is refused")
  (product, rule.text[..], rule.line)
}

// These products, and all that are joined to them by rules that push, in either direction.
fn with_families(sheet: Sheet, is_chosen: [Bool]) -> List<Bool> {
  proved require is_chosen.size == sheet.products.size

  claim is_within(is_chosen, result) and splits_no_family(result, sheet)
  claim every other: List<Bool> {
    if is_within(is_chosen, other) and splits_no_family(other, sheet) { is_within(result, other) }
  }

  pushes = sheet.pushes()
  joins = Links.new(sheet.products.size, pushes + pushes.map(((from, to)) => (to, from)))
  prove every marks: List<Bool> {
    is_closed(marks, joins.pairs) == splits_no_family(marks, sheet)
  }

  var is_joined = List.filled(sheet.products.size, false)
  for product in 0..is_chosen.size {
    if is_chosen[product] { joins.spread(edit is_joined, product) }
  }

  is_joined
}
