// Reads a list of today's shelf prices, in the form that --list prints.
import ./lines { BadLine, Line, Refusal }
import ./money { Cents }
import ./sheet { Product, Sheet }
import ./statement
import ./tokens { Mistake }

data Entry { name: Text, price: Cents }

// Gives each product in the list its price for today.
pub fn load(text: Str, take sheet: Sheet) -> Sheet {
  claim if succeeds { result.rules == old sheet.rules }

  products = with_prices(sheet.products, lines.of(text))
  Sheet { ..sheet, products }
}

fn with_prices(products: [Product], lines: [Line]) -> List<Product> {
  // Each product keeps its place, name and ladder, and has a price just if a line gives it that
  // one.
  claim if succeeds {
    result.size == products.size and every at, product in result {
      product.name == products[at].name
        and product.ladder == products[at].ladder
        and every price: Cents {
          (product.today == price) == lists(lines, product.name, price)
        }
    }
  }

  names = Set.of(products.map(product => product.name[..]))
  var prices = Map<Text, Cents>(), bad_lines = List<BadLine>()
  for at, line in lines {
    invariant every name, price in prices { lists(lines, name, price) }
    invariant if bad_lines.is_empty() {
      every done in lines[..at] {
        entry_in(done.text) is some(entry) and prices.get(entry.name) == entry.price
      }
    }

    {
      Entry { name, price } = parse(line.text)
      if not names.has(name) { fail Mistake { message: "there's no product named {name}" } }
      if prices.has(name) { fail Mistake { message: "{name} is listed twice" } }
      prices[name] = price
    } catch mistake {
      bad_lines.push(BadLine { line, message: mistake.message })
    }
  }

  if not bad_lines.is_empty() { fail Refusal.bad_lines(bad_lines) }
  products.map(product => Product { ..product, today: prices.get(product.name) })
}

spec fn lists(lines: [Line], name: Str, price: Cents) -> Bool {
  any line in lines {
    entry_in(line.text) is some(entry) and entry.name == name and entry.price == price
  }
}

spec fn entry_in(line: Str) -> Entry? {
  if parse(line) returns entry { entry } else { none }
}

// Reordering the list gives the solver the very same products.
pub proof fn line_order_is_ignored(products: [Product], a: [Line], b: [Line]) {
  require has_lines_of(a, b), has_lines_of(b, a)

  claim if with_prices(products, a) returns first and with_prices(products, b) returns second {
    first == second
  }
}

spec fn has_lines_of(lines: [Line], others: [Line]) -> Bool {
  every other in others {
    any line in lines { line.text == other.text }
  }
}

fn parse(line: Str) -> Entry {
  [name, written] = line.words().list()
    else fail Mistake { message: "expected a product and its price, as in `can 0.99`" }
  Entry { name, price: statement.price_from(written) }
}
