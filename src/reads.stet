// Which products each rule reads, in a form that's quick to check against a set of marks.
import ./marks { Group, Marks }
import ./sheet { Sheet }

// Marks can take a bit for each product in the store, which doesn't pay for fewer inputs than this.
const many_inputs = 8

// Products get their numbers in the order that rules read them. So those that are read together
// share a few words of marks, however far apart they're declared.
pub type Reads {
  pub readonly products: List<List<Size>>,  // By rule.
  groups: List<Group?>,                     // Their numbers, if there are many.
  numbering: Numbering,
}
  claim @numbering.has_groups(@groups, @products)

type Numbering { numbers: List<Size?>, products: List<Size> = [] }
  claim every number, product in @products {
    product < @numbers.size and @numbers[product] == number
  }
  claim every product, entry in @numbers {
    if entry is some(number) { number < @products.size and @products[number] == product }
  }

spec fn Numbering.has_group(self, group: Group, products: [Size]) -> Bool {
  (every product in products { @products.has(product) }) and every number: Size {
    group.has(number) == (number < @products.size and products.has(@products[number]))
  }
}

spec fn Numbering.has_groups(self, groups: [Group?], products: [List<Size>]) -> Bool {
  groups.size == products.size and every rule, entry in groups {
    if entry is some(group) { @has_group(group, products[rule]) }
  }
}

spec fn Numbering.extends(self, before: Numbering) -> Bool {
  before.products.size <= @products.size
    and every number, product in before.products { @products[number] == product }
}

pub spec fn products_in(sheet: Sheet) -> List<List<Size>> {
  sheet.rules.map(rule => rule.constraint.inputs.map(input => input.product))
}

pub spec fn Reads.is_marked(self, product: Size, marked: Marks) -> Bool {
  product < @numbering.numbers.size
    and @numbering.numbers[product] is some(number)
    and marked.has(number)
}

pub fn Reads.of(sheet: Sheet) -> Reads {
  claim result.products == products_in(sheet)

  products = sheet.rules.map(rule => rule.constraint.inputs.map(input => input.product))
  var numbering = Numbering { numbers: List<Size?>.filled(sheet.products.size, none) }
  var groups = List<Group?>()
  for rule, inputs in products {
    invariant numbering.has_groups(groups, products[..rule])

    groups.push(if inputs.size < many_inputs { none } else { numbering.group(inputs) })
  }

  Reads { products, groups, numbering }
}

fn Numbering.group(edit self, products: [Size]) -> Group {
  claim @extends(old self) and @has_group(result, products)

  var numbers = List<Size>()
  for product in products {
    invariant every done, number in numbers {
      number < @products.size and @products[number] == products[done]
    }

    numbers.push(@number(product))
  }

  Group.of(numbers.sorted())
}

fn Numbering.number(edit self, product: Size) -> Size {
  claim @extends(old self) and result < @products.size and @products[result] == product

  if @numbers[product] is some(number) { return number }
  @numbers[product] = @products.size
  @products.push(product)
  @products.size - 1
}

// The products that the rule reads, but for any that were marked. If it reads many, they all are
// from now on.
pub fn Reads.unmarked(self, rule: Size, edit marked: Marks) -> List<Size> {
  claim every product in result { @products[rule].has(product) }
  claim every product: Size {
    if @products[rule].has(product) or @is_marked(product, marked) {
      @is_marked(product, old marked) or result.has(product)
    }
  }

  group = @groups[rule] else return @products[rule]
  marked.add(group).map(number => @numbering.products[number]).sorted()
}

pub fn Reads.unmark(self, product: Size, edit marked: Marks) {
  claim every each: Size {
    @is_marked(each, marked) == (@is_marked(each, old marked) and each != product)
  }

  if @numbering.numbers[product] is some(number) { marked.remove(number) }
}
