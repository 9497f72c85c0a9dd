// What each product needs: its lowest price under the rules that push, with ceilings set aside.
// Where `solver.settle` stops at the top of a ladder, this carries on with the rest of the store.
import ./agenda { Agenda }
import ./history { Detail, usual_room }
import ./links { Links }
import ./money { Cents }
import ./sheet { Rule, Sheet }
import ./solver { Climb, Conflict }

pub data Needs {
  climb: Climb,  // A product with no price is left where it stood when it lost it.
  has_no_price: List<Bool>,
  broken_ladders: Map<Size, Conflict>,  // By the product that ran out.
  retraced: Climb? = none,              // The climb again, of just the products that have a price.
}

pub fn find(sheet: Sheet, detail: Detail, room: Int = usual_room) -> Needs {
  found = find_without(List.filled(sheet.products.size, false), sheet, detail, room)
  if found.broken_ladders.is_empty() { return found }

  // Loops that run away can fill the history, which mustn't cost other products their chains.
  retraced = find_without(found.has_no_price, sheet, detail, room).climb
  Needs { ..found, retraced }
}

pub fn Needs.can_check(self, rule: Rule) -> Bool {
  rule.constraint.inputs.all(input => not @has_no_price[input.product])
}

// The climb that has the fullest chains for the products that have a price.
pub fn Needs.priced_climb(self) -> read Climb { @retraced else @climb }

// The one that has the fullest chain behind this rule's inputs.
pub fn Needs.climb_into(self, rule: Rule) -> read Climb {
  if @can_check(rule) { @priced_climb() } else { @climb }
}

// The products that are left out count as having no price from the start.
fn find_without(is_left_out: [Bool], sheet: Sheet, detail: Detail, room: Int) -> Needs {
  pushes = Links.new(sheet.products.size, sheet.pushes())
  var climb = Climb.new(sheet, detail, room), agenda = Agenda.new(sheet)
  var has_no_price = copy is_left_out, broken_ladders = Map<Size, Conflict>()
  while agenda.next() is some(rule) {
    target = sheet.rules[rule].constraint.target else continue
    if has_no_price[target.product] { continue }
    conflict = climb.enforce(sheet, rule, edit agenda) else continue

    // The agenda settles all that pushes a loop before it starts on the loop, so the trouble starts
    // here. The rest of the loop and all that it pushes lose their prices before they can run out.
    broken_ladders[target.product] = conflict
    pushes.spread(edit has_no_price, target.product)
  }

  cite_what_asks_most(edit broken_ladders, sheet, climb.prices, pushes.loops())
  Needs { climb, has_no_price, broken_ladders }
}

// The first rule to run a product off its ladder needn't be the one that asks most. In a loop there
// is no most, since the rules' inputs have no price.
fn cite_what_asks_most(
  edit broken_ladders: Map<Size, Conflict>,
  sheet: Sheet,
  prices: [Cents],
  loops: [Int?],
) {
  for at, rule in sheet.rules {
    :needs(product, need) = rule.constraint.check(prices) else continue
    some(:off_ladder(cited, _, most)) = broken_ladders.get(product) else continue
    asks_more = need > most or (need == most and rule.text < sheet.rules[cited].text)
    if asks_more and loops[product] is none {
      broken_ladders[product] = :off_ladder(at, product, need)
    }
  }
}
