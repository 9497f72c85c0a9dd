// Starts every product at the foot of its ladder, and raises whichever prices break a rule.
import ./agenda { Agenda }
import ./money { Cents }
import ./sheet { Product, Sheet }

pub type Outcome =
  | settled(prices: List<Cents>)
  | over_ceiling(rule: Size)
  | off_ladder(rule: Size, product: Size, need: i128)

pub fn settle(sheet: Sheet) -> Outcome {
  var prices = sheet.products.map(product => product.ladder.lowest())
  var agenda = Agenda.new(sheet)
  while agenda.next() is some(rule) {
    match sheet.rules[rule].constraint.check(prices) {
      :met => {}
      :over_ceiling => return :over_ceiling(rule)
      :needs(product, need) => {
        price =
          lowest_from(sheet.products[product], need) else return :off_ladder(rule, product, need)
        prices[product] = price
        agenda.add_readers(product)
      }
    }
  }

  :settled(prices)
}

fn lowest_from(product: Product, need: i128) -> Cents? {
  product.ladder.lowest_from(try Cents.of(need))
}
