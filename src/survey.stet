// Judges every ceiling at the prices that the products need, and holds back the families that are
// in trouble.
import ./history { Detail }
import ./links { Links }
import ./needs { Needs }
import ./sheet { Sheet }
import ./solver { Conflict }

// The conflicts and the unchecked rules are in the order that they're reported in.
pub data Survey {
  needs: Needs,
  broken: List<Conflict>,
  unchecked: List<Size>,
  is_held: List<Bool>,  // By product. The rest are cleared for the shelf.
}

pub fn of(sheet: Sheet, detail: Detail) -> Survey {
  found = needs.find(sheet, detail)
  var broken = found.broken_ladders.values(), unchecked = List<Size>()
  var is_troubled = copy found.has_no_price
  for at, rule in sheet.rules {
    constraint = rule.constraint
    if constraint.target is not none { continue }
    if not found.can_check(rule) {
      unchecked.push(at)
    } else if constraint.check(found.climb.prices) is :over_ceiling {
      broken.push(:over_ceiling(at))
    } else {
      continue
    }

    for input in constraint.inputs { is_troubled[input.product] = true }
  }

  broken.sort_by(conflict => place_of(sheet, conflict.rule()))
  unchecked.sort_by(rule => place_of(sheet, rule))
  Survey { needs: found, broken, unchecked, is_held: with_families(sheet, is_troubled) }
}

pub fn Survey.cleared(self) -> List<Size> {
  List.filled_by(@is_held.size, product => Size(product)).filter(product => not @is_held[product])
}

// A rule that pushes is only listed for a broken ladder, whose line names the product it pushes.
fn place_of(sheet: Sheet, at: Size) -> (Size, Str, Int) {
  rule = sheet.rules[at]
  product = rule.constraint.target?.product
    else rule.constraint.inputs.map(input => input.product).min()
    else panic("a rule that reads no product is refused")
  (product, rule.text[..], rule.line)
}

// These products, and all that are joined to them by rules that push, in either direction.
fn with_families(sheet: Sheet, is_chosen: [Bool]) -> List<Bool> {
  pushes = sheet.pushes()
  joins = Links.new(sheet.products.size, pushes + pushes.map(((from, to)) => (to, from)))
  var is_joined = List.filled(sheet.products.size, false)
  for product in 0..is_chosen.size {
    if is_chosen[product] { joins.spread(edit is_joined, product) }
  }

  is_joined
}
