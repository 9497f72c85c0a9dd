// Reads a list of today's shelf prices, in the form that --list prints.
import ./loader { BadLine, Line, Refusal }
import ./money { Cents }
import ./sheet { Product, Sheet }
import ./statement
import ./tokens { Mistake }

data Entry { name: Text, price: Cents }

// Gives each product in the list its price for today.
pub fn load(text: Str, take sheet: Sheet) -> Sheet {
  products = with_prices(sheet.products, loader.lines_of(text))
  Sheet { ..sheet, products }
}

fn with_prices(products: [Product], lines: [Line]) -> List<Product> {
  names = Set.of(products.map(product => product.name[..]))
  var prices = Map<Text, Cents>(), bad_lines = List<BadLine>()
  for line in lines {
    {
      Entry { name, price } = parse(line.text)
      if not names.has(name) { fail Mistake { message: "there's no product named {name}" } }
      if prices.has(name) { fail Mistake { message: "{name} is listed twice" } }
      prices[name] = price
    } catch mistake {
      bad_lines.push(BadLine { line, message: mistake.message })
    }
  }

  if not bad_lines.is_empty() { fail Refusal.bad_lines(bad_lines) }
  products.map(product => Product { ..product, today: prices.get(product.name) })
}

fn parse(line: Str) -> Entry {
  [name, written] = line.words().list()
    else fail Mistake { message: "expected a product and its price, as in `can 0.99`" }
  Entry { name, price: statement.price_from(written) }
}
