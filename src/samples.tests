// Small sheets for tests. The generated ones have few enough prices to be searched exhaustively.
import ./constraint { Constraint, Term }
import ./history { Link, Standing }
import ./ladder { Ladder, Run }
import ./loader
import ./sheet { Product, Rule, Sheet }

pub type Which = Int where 0 <= it <= 2
pub type Factor = Int where 1 <= it <= 3
pub type Offset = Int where -12 <= it <= 4
pub type Foot = Int where 0 <= it <= 4

pub type Today = Int where 0 <= it <= 22  // It may be on a rung, between two, or beyond either end.

pub data Rungs { foot: Foot, step: Factor }
pub data Part { product: Which, factor: Factor }

pub type Shape =
  | floor(Part, Foot)
  | gap(Part, Part, Offset)
  | bundle(Part, Part, Part, Offset)
  | cap(Part, Part, Foot)

pub data Sample { rungs: [Rungs; 3], shapes: List<Shape> }

pub const top = 20

fn Part.term(self) -> Term { Term { product: @product, weight: @factor } }

fn Shape.constraint(self) -> Constraint {
  match self {
    :floor(a, base) => Constraint { target: a.term(), base: base * 4, inputs: [] }
    :gap(a, b, base) => Constraint { target: a.term(), base, inputs: [b.term()] }
    :bundle(a, b, c, base) => Constraint {
      target: a.term(),
      base: base - 10,
      inputs: [b.term(), c.term()],
    }
    :cap(a, b, room) => Constraint {
      target: none,
      base: -20 - room * 10,
      inputs: [a.term(), b.term()],
    }
  }
}

pub fn Sample.sheet(self, today: [Today?; 3] = [none; 3]) -> Sheet {
  var sheet = Sheet { products: [], rules: [] }
  for at, Rungs { foot, step } in @rungs {
    ladder = Ladder { name: "ladder{at}", runs: [Run { first: foot, step, limit: top }] }
    sheet.products.push(Product {
      name: "product{at}",
      ladder: Frozen.of(ladder),
      today: today[at],
    })
  }

  for at, shape in @shapes {
    sheet.rules.push(Rule { line: at + 1, text: "{shape}", constraint: shape.constraint() })
  }

  sheet
}

// A sheet with the products a to d, on a ladder that stops at 4.99. The rules start on line 3.
pub fn sheet_of(rules: [Text]) -> Sheet {
  start = "ladder shelf = 0.49 to 4.99 ending 9\nproduct a, b, c, d on shelf\n"
  loader.load(start + rules.join("\n")) catch _ { panic("the file is refused") }
}

// A link in a form that can be compared, since a push's inputs only exist in proofs.
pub type Row = start(Standing) | push(Rise) | skip(Standing, count: Int)
pub data Rise { rule: Size, need: i128, raised: Standing }

pub fn rows(chain: [Link]) -> List<Row> {
  chain.map(link => match link {
    :start(standing) => Row.start(standing)
    :push(push) => :push(Rise { rule: push.rule, need: push.need, raised: push.raised })
    :skip(standing, count) => :skip(standing, count)
  })
}
