// Which products each rule reads, in a form that makes it quick to give out just those that a
// caller hasn't had. The caller keeps a BitSet of the ones that it's been given.
import ./bit_set { BitSet, Group }
import ./sheet { Sheet }

// A BitSet can take a bit for each product in the store, which doesn't pay for fewer inputs than
// this.
const many_inputs = 8

// Products get their numbers in the order that rules read them. So those that are read together
// share a few words of the set, however far apart they're declared.
pub type InputIndex {
  pub readonly products: List<List<Size>>,  // By rule.
  groups: List<Group?>,                     // Their numbers, if there are many.
  numbering: Numbering,
}
  claim @numbering.has_groups(@groups, @products)

type Numbering { numbers: List<Size?>, products: List<Size> = [] }
  claim every number, product in @products {
    product < @numbers.size and @numbers[product] == number
  }
  claim every product, entry in @numbers {
    if entry is some(number) { number < @products.size and @products[number] == product }
  }

spec fn Numbering.has_group(self, group: Group, products: [Size]) -> Bool {
  (every product in products { @products.has(product) }) and every number: Size {
    group.has(number) == (number < @products.size and products.has(@products[number]))
  }
}

spec fn Numbering.has_groups(self, groups: [Group?], products: [List<Size>]) -> Bool {
  groups.size == products.size and every rule, entry in groups {
    if entry is some(group) { @has_group(group, products[rule]) }
  }
}

spec fn Numbering.extends(self, before: Numbering) -> Bool {
  before.products.size <= @products.size
    and every number, product in before.products { @products[number] == product }
}

pub spec fn products_in(sheet: Sheet) -> List<List<Size>> {
  sheet.rules.map(rule => rule.constraint.inputs.map(input => input.product))
}

pub spec fn InputIndex.is_given(self, product: Size, given: BitSet) -> Bool {
  product < @numbering.numbers.size
    and @numbering.numbers[product] is some(number)
    and given.has(number)
}

pub fn InputIndex.of(sheet: Sheet) -> InputIndex {
  claim result.products == products_in(sheet)

  products = sheet.rules.map(rule => rule.constraint.inputs.map(input => input.product))
  var numbering = Numbering { numbers: List<Size?>.filled(sheet.products.size, none) }
  var groups = List<Group?>()
  for rule, inputs in products {
    invariant numbering.has_groups(groups, products[..rule])

    groups.push(if inputs.size < many_inputs { none } else { numbering.group(inputs) })
  }

  InputIndex { products, groups, numbering }
}

fn Numbering.group(edit self, products: [Size]) -> Group {
  claim @extends(old self) and @has_group(result, products)

  var numbers = List<Size>()
  for product in products {
    invariant every done, number in numbers {
      number < @products.size and @products[number] == products[done]
    }

    numbers.push(@number(product))
  }

  Group.of(numbers.sorted())
}

fn Numbering.number(edit self, product: Size) -> Size {
  claim @extends(old self) and result < @products.size and @products[result] == product

  if @numbers[product] is some(number) { return number }
  @numbers[product] = @products.size
  @products.push(product)
  @products.size - 1
}

// The products that the rule reads, but for any that were given before. It only notes them as given
// if the rule reads many.
pub fn InputIndex.give(self, rule: Size, edit given: BitSet) -> List<Size> {
  claim every product in result { @products[rule].has(product) }
  claim every product: Size {
    if @products[rule].has(product) or @is_given(product, given) {
      @is_given(product, old given) or result.has(product)
    }
  }

  group = @groups[rule] else return @products[rule]
  given.add(group).map(number => @numbering.products[number]).sorted()
}

pub fn InputIndex.take_back(self, product: Size, edit given: BitSet) {
  claim every each: Size {
    @is_given(each, given) == (@is_given(each, old given) and each != product)
  }

  if @numbering.numbers[product] is some(number) { given.remove(number) }
}
