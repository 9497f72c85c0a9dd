// What each product needs: its lowest price under the rules that push, with ceilings set aside.
// Where `solver.settle` stops at the top of a ladder, this carries on with the rest of the store.
part proofs/needs

import ./agenda { Agenda }
import ./constraint { Constraint, never_pushes_down }
import ./history { Detail, Link, usual_room }
import ./links { Links, is_closed, is_marked, is_within }
import ./money { Cents }
import ./sheet { Rule, Sheet }
import ./solver { Climb, Conflict }

pub data Needs {
  climb: Climb,  // A product with no price is left where it stood when it lost it.
  has_no_price: List<Bool>,
  broken_ladders: Map<Size, Conflict>,  // By the product that ran out.
  retraced: Climb? = none,              // The climb again, of just the products that have a price.
}

// A list in which some products may have no price. What `prices` has for those means nothing.
pub spec data Partial { prices: List<Cents>, has_no_price: List<Bool> }

pub spec fn Needs.list(self) -> Partial {
  Partial { prices: @climb.prices, has_no_price: @has_no_price }
}

pub spec fn Partial.has_price(self, product: Int) -> Bool { not is_marked(@has_no_price, product) }

pub spec fn Partial.has_inputs(self, rule: Rule) -> Bool {
  every input in rule.constraint.inputs { @has_price(input.product) }
}

pub spec fn Partial.cuts_nothing(self, sheet: Sheet) -> Bool {
  @prices.size == sheet.products.size and every at, product in sheet.products {
    not @has_price(at) or not product.is_cut_at(@prices[at])
  }
}

// No price is below today's. A rule that pushes a product with a price reads only products with
// prices, and is met.
pub spec fn Partial.meets_pushes(self, sheet: Sheet) -> Bool {
  sheet.permits(@prices)
    and @cuts_nothing(sheet)
    and @has_no_price.size == @prices.size
    and every rule in sheet.rules {
      if rule.constraint.target is some(target) and @has_price(target.product) {
        @has_inputs(rule) and rule.constraint.holds(@prices)
      }
    }
}

// Whatever the other list has a price for, this one has a price that's no higher.
pub spec fn Partial.is_at_most(self, other: Partial) -> Bool {
  is_within(@has_no_price, other.has_no_price)
    and @prices.size == other.prices.size
    and every at in 0..@prices.size { not other.has_price(at) or @prices[at] <= other.prices[at] }
}

pub spec fn Needs.names_ladders(self, sheet: Sheet) -> Bool {
  every product, conflict in @broken_ladders {
    not @list().has_price(product) and ran_out(product, conflict, sheet, @climb.prices)
  }
}

// What's cited asks more of this product than its ladder has. A rule asks at least `need`.
pub spec fn ran_out(product: Size, conflict: Conflict, sheet: Sheet, prices: [Cents]) -> Bool {
  match conflict {
    :over_ceiling(_) => false
    :off_ladder(rule, named, need) => {
      if named != product or product >= sheet.products.size or rule >= sheet.rules.size {
        return false
      }

      constraint = sheet.rules[rule].constraint
      constraint.target is some(target)
        and target.product == product
        and (need - 1) * target.weight < constraint.exact_demand(prices)
        and every price: Int {
          not sheet.products[product].ladder.permits(price) or price < need
        }
    }
    :too_dear_today(named, price) => named == product and sheet.is_too_dear_today(product, price)
  }
}

pub fn find(sheet: Sheet, detail: Detail, room: Int = usual_room) -> Needs {
  claim result.list().meets_pushes(sheet)

  // No product needs less, and one only has no price if no list could give it one.
  claim every other: Partial {
    if other.meets_pushes(sheet) { result.list().is_at_most(other) }
  }

  // If a product has no price then some ladder is named, and each that's named is really too short.
  claim result.names_ladders(sheet)
  claim if result.broken_ladders.is_empty() { not result.has_no_price.has(true) }

  // The chains are made of pushes that the rules called for, and lead to the same prices.
  claim result.climb.follows(sheet, detail) and result.priced_climb().follows(sheet, detail)
  claim every product, price in result.climb.prices {
    result.has_no_price[product] or result.priced_climb().prices[product] == price
  }

  claim terminates

  pushes = links.of_pushes(sheet)
  found = find_without(List.filled(sheet.products.size, false), sheet, pushes, detail, room)
  if found.broken_ladders.is_empty() { return found }

  // Loops that run away can fill the history, which mustn't cost other products their chains.
  again = find_without(found.has_no_price, sheet, pushes, detail, room)
  Needs { ..found, retraced: again.climb }
}

// Reordering the rules, or repeating some, changes nothing that a product needs.
pub proof fn rule_order_is_ignored(a: Sheet, b: Sheet, detail: Detail) {
  require a.products == b.products, solver.has_rules_of(a, b), solver.has_rules_of(b, a)

  claim if find(a, detail) returns first and find(b, detail) returns second {
    first.list().is_at_most(second.list()) and second.list().is_at_most(first.list())
  }
}

pub fn Needs.can_check(self, rule: Rule) -> Bool {
  claim result == @list().has_inputs(rule)

  rule.constraint.inputs.all(input => not @has_no_price[input.product])
}

pub fn Needs.chain_behind(edit self, product: Size) -> List<Link> {
  @priced_climb().chain_behind(product)
}

// Only the first climb has the pushes of products with no price.
pub fn Needs.chain_to(edit self, sheet: Sheet, conflict: Conflict) -> List<Link> {
  has_prices = conflict.rule() is some(rule) and @can_check(sheet.rules[rule])
  edit climb = if has_prices { @priced_climb() } else { @climb }
  climb.chain_to(sheet, conflict)
}

// The climb that has the fullest chains for the products that have a price.
fn Needs.priced_climb(self) -> edit Climb { @retraced else @climb }

// The products that are left out count as having no price from the start.
fn find_without(
  is_left_out: [Bool],
  sheet: Sheet,
  pushes: Links,
  detail: Detail,
  room: Int,
) -> Needs {
  proved require is_left_out.size == sheet.products.size, passes_on(is_left_out, sheet)
  proved require every marks: List<Bool> {
    is_closed(marks, pushes.pairs) == passes_on(marks, sheet)
  }

  claim result.list().meets_pushes(sheet) and result.climb.follows(sheet, detail)
  claim every other: Partial {
    if other.meets_pushes(sheet) and is_within(is_left_out, other.has_no_price) {
      result.list().is_at_most(other)
    }
  }

  claim result.names_ladders(sheet) and result.retraced is none
  claim if result.broken_ladders.is_empty() { result.has_no_price == is_left_out }
  claim terminates

  stages = pushes.stages()
  var climb = Climb.new(sheet, detail, room), agenda = Agenda.new(sheet, stages)
  var has_no_price = copy is_left_out, broken_ladders = Map<Size, Conflict>()
  var too_dear = sheet.too_dear_today().sorted_by(((product, _)) => stages[product])
  too_dear.reverse()  // The next is last.

  // All that pushes a loop is settled before the loop is started on. So the trouble starts wherever
  // a product runs out, since the rest of its loop and all that it pushes then lose their prices.
  loop {
    invariant climb.follows(sheet, detail) and agenda.covers(sheet)
    invariant has_no_price.size == sheet.products.size and passes_on(has_no_price, sheet)
    invariant every product, conflict in broken_ladders {
      is_marked(has_no_price, product) and ran_out(product, conflict, sheet, climb.prices)
    }

    invariant if broken_ladders.is_empty() { has_no_price == is_left_out }

    // No price is below today's, but for those that are still to be found too dear.
    invariant every entry in too_dear { sheet.is_too_dear_today(entry.0, entry.1) }
    invariant every at, product in sheet.products {
      has_no_price[at]
        or not product.is_cut_at(climb.prices[at])
        or any entry in too_dear { entry.0 == at }
    }

    // A rule that isn't due is met, unless it's set aside.
    invariant every at, each in sheet.rules {
      if each.constraint.target is some(target) {
        agenda.is_due[at] or has_no_price[target.product] or each.constraint.holds(climb.prices)
      }
    }

    // No push overshoots, and no product loses a price that it could have had.
    invariant every other: Partial {
      if other.meets_pushes(sheet) and is_within(is_left_out, other.has_no_price) {
        Partial { prices: climb.prices, has_no_price }.is_at_most(other)
      }
    }

    decreases (too_dear.size, climb.headroom(), agenda.size())

    // Today's price takes its turn just ahead of the rules of its product's stage.
    if too_dear.last() is some((product, price)) and agenda.is_ready_for(stages[product]) {
      _ = too_dear.pop()
      if has_no_price[product] { continue }
      broken_ladders[product] = :too_dear_today(product, price)
      pushes.spread(edit has_no_price, product)
      continue
    }

    rule = agenda.next() else break
    target = sheet.rules[rule].constraint.target else continue
    if has_no_price[target.product] { continue }
    prove every other: Partial {
      if other.meets_pushes(sheet)
          and is_within(is_left_out, other.has_no_price)
          and other.has_price(target.product) {
        sheet.rules[rule].constraint.exact_demand(climb.prices)
          <= sheet.rules[rule].constraint.exact_demand(other.prices)
      }
    } by {
      asks_no_less(sheet.rules[rule].constraint, climb.prices, other.prices)
    }

    spec before = climb.prices
    failure = climb.enforce(sheet, rule, edit agenda)
    prove every product, conflict in broken_ladders {
      ran_out(product, conflict, sheet, climb.prices)
    } by {
      if conflict.rule() is some(cited) {
        never_pushes_down(sheet.rules[cited].constraint, before, climb.prices)
      }
    }

    broken_ladders[target.product] = failure else continue
    pushes.spread(edit has_no_price, target.product)
  }

  cite_what_asks_most(edit broken_ladders, sheet, climb.prices, pushes.loops())
  Needs { climb, has_no_price, broken_ladders }
}

// The first rule to run a product off its ladder needn't be the one that asks most. In a loop there
// is no most, since the rules' inputs have no price.
fn cite_what_asks_most(
  edit broken_ladders: Map<Size, Conflict>,
  sheet: Sheet,
  prices: [Cents],
  loops: [Int?],
) {
  proved require every product, conflict in broken_ladders {
    ran_out(product, conflict, sheet, prices)
  }

  claim broken_ladders.is_empty() == (old broken_ladders).is_empty()
  claim every product, conflict in broken_ladders {
    (old broken_ladders).has(product) and ran_out(product, conflict, sheet, prices)
  }

  for at, rule in sheet.rules {
    :needs(product, need) = rule.constraint.check(prices) else continue
    conflict = broken_ladders.get(product) else continue
    asks_more = match conflict {
      :off_ladder(cited, _, most) =>
        need > most or (need == most and rule.text < sheet.rules[cited].text)
      :too_dear_today(_, price) => need > price
      :over_ceiling(_) => panic("only ladders are listed")
    }

    if asks_more and loops[product] is none {
      broken_ladders[product] = :off_ladder(at, product, need)
    }
  }
}
