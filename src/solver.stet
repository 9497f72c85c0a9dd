// Starts every product at today's price or the foot of its ladder, and raises whichever prices
// break a rule.
import ./agenda { Agenda }
import ./constraint { is_at_most, never_pushes_down, only_inputs_count }
import ./history { Detail, History, Link, last_shown, usual_room }
import ./input_index
import ./links
import ./money { Cents }
import ./sheet { Product, Rule, Sheet }

pub type Conflict =
  | over_ceiling(rule: Size)
  | off_ladder(rule: Size, product: Size, need: i128)  // The rule needs more than the ladder has.
  | too_dear_today(product: Size, price: Cents)  // Today's price is already above the ladder's top.

// The rule that couldn't be met, if the conflict came from one.
pub fn Conflict.rule(self) -> Size? {
  match self {
    :over_ceiling(rule) | :off_ladder(rule, _, _) => rule
    :too_dear_today(..) => none
  }
}

// These prices break the ceiling, or the ladder is too short for what the rule needs at these
// prices, or for today's price.
pub spec fn Conflict.is_true_of(self, sheet: Sheet, prices: [Cents]) -> Bool {
  match self {
    :over_ceiling(rule) => rule < sheet.rules.size
      and sheet.rules[rule].constraint.target is none
      and not sheet.rules[rule].constraint.holds(prices)
    :off_ladder(rule, product, need) => {
      if rule >= sheet.rules.size or product >= sheet.products.size { return false }
      constraint = sheet.rules[rule].constraint
      constraint.asks(constraint.exact_demand(prices), product, need) and every price: Int {
        not sheet.products[product].ladder.permits(price) or price < need
      }
    }
    :too_dear_today(product, price) => sheet.is_too_dear_today(product, price)
  }
}

// Where the prices stand, and the pushes that brought them there.
pub type Climb { pub readonly prices: List<Cents>, pub readonly history: History }
  claim @history.past.ends_at(@prices)

// If there's a conflict, the prices are where they stood when it came up.
pub data Outcome { climb: Climb, conflict: Conflict? }

pub fn settle(sheet: Sheet, detail: Detail, room: Int = usual_room) -> Outcome {
  // Every price is on its ladder and no lower than today's, and the settled prices meet every rule.
  claim if result.conflict is none { sheet.accepts(result.climb.prices) }

  // If any list meets the rules there's no conflict, and none of that list's prices is lower.
  claim every other: List<Cents> {
    if sheet.accepts(other) {
      result.conflict is none and is_at_most(result.climb.prices, other)
    }
  }

  // The ceiling that a conflict names is really broken.
  claim if result.conflict is some(conflict) {
    sheet.permits(result.climb.prices) and conflict.is_true_of(sheet, result.climb.prices)
  }

  // It's never blamed unfairly: it couldn't be met even if every other ceiling were dropped.
  claim every other: List<Cents> {
    if result.conflict is some(conflict) and sheet.accepts_without_ceilings(other) {
      conflict.rule() is some(rule) and not sheet.rules[rule].constraint.holds(other)
    }
  } by {
    if result.conflict is some(conflict) {
      no_rise_mends(conflict, sheet, result.climb.prices, other)
    }
  }

  // The history leads from each product's start to these prices, by pushes that the rules made.
  claim result.climb.history.past.obeys(sheet) and result.climb.history.detail == detail

  // Even rules that push each other in a loop come to an end.
  claim terminates

  var climb = Climb.new(sheet, detail, room)
  if sheet.too_dear_today().first() is some((product, price)) {
    return Outcome { climb, conflict: :too_dear_today(product, price) }
  }

  var agenda = Agenda.new(sheet, links.of_pushes(sheet).stages())
  while agenda.next() is some(rule) {
    invariant climb.follows(sheet, detail) and agenda.covers(sheet)
    invariant sheet.cuts_nothing(climb.prices)

    // A rule that isn't due is met, so the list is settled once none is due.
    invariant every at, each in sheet.rules {
      agenda.is_due[at] or each.constraint.holds(climb.prices)
    }

    // A push never overshoots: any list that meets the rule needs at least as much.
    invariant every other: List<Cents> {
      if sheet.accepts_without_ceilings(other) { is_at_most(climb.prices, other) }
    }

    // Each turn raises a price, or else leaves one rule fewer to check.
    decreases (climb.headroom(), agenda.size())

    if climb.enforce(sheet, rule, edit agenda) is some(conflict) {
      return Outcome { climb, conflict }
    }
  }

  Outcome { climb, conflict: none }
}

// A product whose price today is above its ladder is left at the top, and is a conflict.
pub fn Climb.new(sheet: Sheet, detail: Detail, room: Int) -> Climb {
  prices = sheet.products.map(product => product.start() else product.ladder.highest())
  Climb { history: History.new(sheet, prices, detail, room), prices }
}

// Pushes the rule's product as far as the rule needs, and makes the rules that read it due. If the
// rule can't be met, nothing changes.
pub inline fn Climb.enforce(edit self, sheet: Sheet, rule: Size, edit agenda: Agenda) -> Conflict? {
  proved require @prices.size == sheet.products.size,
    @history.rule_inputs() == input_index.products_in(sheet)

  constraint = sheet.rules[rule].constraint
  match constraint.check(@prices) {
    :met => {}
    :over_ceiling => return :over_ceiling(rule)
    :needs(product, need) => {
      price =
        lowest_from(sheet.products[product], need) else return :off_ladder(rule, product, need)
      @history.record(rule, constraint, @prices, need, product, price)

      // The push meets its own rule, and only breaks those that it's about to make due.
      spec raised = @prices.with_item_at(product, price)
      proof only_inputs_count(constraint, @prices, product, price)
      prove constraint.reads(product) or constraint.holds(raised)
      prove every each in sheet.rules {
        if each.constraint.holds(@prices) {
          each.constraint.reads(product) or each.constraint.holds(raised)
        }
      } by {
        only_inputs_count(each.constraint, @prices, product, price)
      }

      @prices[product] = price
      agenda.add_readers(product)
    }
  }

  none
}

// The prices are on their ladders, and got there from the start by pushes that the rules made.
pub spec fn Climb.follows(self, sheet: Sheet, detail: Detail) -> Bool {
  sheet.permits(@prices)
    and @history.past.obeys(sheet)
    and @history.detail == detail
    and @history.rule_inputs() == input_index.products_in(sheet)
}

proof fn no_rise_mends(conflict: Conflict, sheet: Sheet, prices: [Cents], higher: [Cents]) {
  require conflict.is_true_of(sheet, prices), sheet.permits(higher), is_at_most(prices, higher)
  require sheet.cuts_nothing(higher)

  claim conflict.rule() is some(rule) and not sheet.rules[rule].constraint.holds(higher)

  // Higher prices ask at least as much, and neither a ceiling nor a ladder has more to give.
  if conflict.rule() is some(rule) {
    never_pushes_down(sheet.rules[rule].constraint, prices, higher)
  }
}

pub spec fn Climb.headroom(self) -> Int { @prices.sum(price => Int.max_value() - price) }

// Reordering the rules, or repeating some, changes neither the prices nor whether they settle.
pub proof fn rule_order_is_ignored(a: Sheet, b: Sheet, detail: Detail) {
  require a.products == b.products, has_rules_of(a, b), has_rules_of(b, a)

  claim if settle(a, detail) returns first and settle(b, detail) returns second {
    (first.conflict is none) == (second.conflict is none)
      and (first.conflict is not none or first.climb.prices == second.climb.prices)
  }
}

pub spec fn has_rules_of(sheet: Sheet, other: Sheet) -> Bool {
  every wanted in other.rules {
    any rule in sheet.rules { rule.constraint == wanted.constraint }
  }
}

fn lowest_from(product: Product, need: i128) -> Cents? {
  product.ladder.lowest_from(try Cents.of(need))
}

pub fn Climb.chain_behind(edit self, product: Size) -> List<Link> {
  claim @is_explained_by(result) and @is_shown_by(result, product)
  claim @history.past.blames_fairly(result, [@history.past.now(product)])

  @history.chain([@history.standing(product, @prices)])
}

// The chain behind the inputs of a rule.
pub fn Climb.chain_into(edit self, rule: Rule) -> List<Link> {
  claim @is_explained_by(result)
  claim every input in rule.constraint.inputs { @is_shown_by(result, input.product) }
  claim @history.past.blames_fairly(
    result,
    rule.constraint.inputs.map(input => @history.past.now(input.product)),
  )

  @history.chain(@history.inputs(rule.constraint, @prices))
}

// The chain that led to a conflict. No push leads to today's price.
pub fn Climb.chain_to(edit self, sheet: Sheet, conflict: Conflict) -> List<Link> {
  rule = conflict.rule() else return []
  @chain_into(sheet.rules[rule])
}

// Each link really happened, and follows from the ones above it.
pub spec fn Climb.is_explained_by(self, chain: [Link]) -> Bool {
  @history.past.is_chain(chain, @history.detail)
}

// The last price that the chain gives this product is the one that it ended with.
pub spec fn Climb.is_shown_by(self, chain: [Link], product: Size) -> Bool {
  last_shown(chain, product) is some(standing) and @prices.get(product) == standing.price
}
