// Which products each rule reads, in a form that's quick to check against a set of marks.
import ./marks { Group, Marks }
import ./sheet { Sheet }

// Marks can take a bit for each product in the store, which doesn't pay for fewer inputs than this.
const many_inputs = 8

// Products get their numbers in the order that rules read them. So those that are read together
// share a few words of marks, however far apart they're declared.
pub type Reads {
  pub readonly products: List<List<Size>>,  // By rule.
  groups: List<Group?>,                     // Their numbers, if there are many.
  numbering: Numbering,
}

type Numbering { numbers: List<Size?>, products: List<Size> = [] }

pub fn Reads.of(sheet: Sheet) -> Reads {
  products = sheet.rules.map(rule => rule.constraint.inputs.map(input => input.product))
  var numbering = Numbering { numbers: List<Size?>.filled(sheet.products.size, none) }
  var groups = List<Group?>()
  for inputs in products {
    groups.push(if inputs.size < many_inputs { none } else { numbering.group(inputs) })
  }

  Reads { products, groups, numbering }
}

fn Numbering.group(edit self, products: [Size]) -> Group {
  var numbers = List<Size>()
  for product in products { numbers.push(@number(product)) }
  Group.of(numbers.sorted())
}

fn Numbering.number(edit self, product: Size) -> Size {
  if @numbers[product] is some(number) { return number }
  @numbers[product] = @products.size
  @products.push(product)
  @products.size - 1
}

// The products that the rule reads, but for any that were marked. If it reads many, they all are
// from now on.
pub fn Reads.unmarked(self, rule: Size, edit marked: Marks) -> List<Size> {
  group = @groups[rule] else return @products[rule]
  marked.add(group).map(number => @numbering.products[number]).sorted()
}

pub fn Reads.unmark(self, product: Size, edit marked: Marks) {
  if @numbering.numbers[product] is some(number) { marked.remove(number) }
}
