// What a formula comes to, given its constant and its multiples.
part of formula

proof fn is_constant(formula: Formula, prices: [Cents]) {
  require formula.multiples.is_empty()
  claim formula.value(prices) == formula.constant.value()

  total_of_nothing(prices.size, formula.multiples, prices)
  ratio.zero_and_one(formula.constant.value())
}

proof fn total_of_nothing(count: Int, multiples: Map<Size, Fraction>, prices: [Cents]) {
  require every product, _ in multiples { product >= count }
  claim total_of_first(count, multiples, prices) == ratio.whole(0)

  if count > 0 {
    total_of_nothing(count - 1, multiples, prices)
    ratio.zero_and_one(dollars(count - 1, prices))
    ratio.zero_and_one(ratio.whole(0))
  }
}

proof fn is_one_price(formula: Formula, product: Size, prices: [Cents]) {
  require formula.constant.value() == ratio.whole(0)
  require every other: Size {
    multiple_of(other, formula.multiples) == ratio.whole(if other == product { 1 } else { 0 })
  }

  claim formula.value(prices) == dollars(product, prices)

  total_of_one(prices.size, formula.multiples, product, prices)
  ratio.zero_and_one(total_of_first(prices.size, formula.multiples, prices))
  ratio.equal_ratios(0, 100, 0, 1)
}

proof fn total_of_one(count: Int, multiples: Map<Size, Fraction>, product: Size, prices: [Cents]) {
  require every other: Size {
    multiple_of(other, multiples) == ratio.whole(if other == product { 1 } else { 0 })
  }

  claim total_of_first(count, multiples, prices)
    == if product < count { dollars(product, prices) } else { ratio.whole(0) }

  if count > 0 {
    total_of_one(count - 1, multiples, product, prices)
    ratio.zero_and_one(dollars(count - 1, prices))
    ratio.zero_and_one(total_of_first(count - 1, multiples, prices))
  }
}

proof fn is_sum(sum: Formula, a: Formula, b: Formula, prices: [Cents]) {
  require sum.constant.value() == a.constant.value().plus(b.constant.value())
  require every product: Size { adds_up(product, sum, a, b) }
  claim sum.value(prices) == a.value(prices).plus(b.value(prices))

  totals_add(prices.size, sum, a, b, prices)
  ratio.terms_pair_up(
    a.constant.value(),
    b.constant.value(),
    total_of_first(prices.size, a.multiples, prices),
    total_of_first(prices.size, b.multiples, prices),
  )
}

spec fn adds_up(product: Int, sum: Formula, a: Formula, b: Formula) -> Bool {
  multiple_of(product, sum.multiples)
    == multiple_of(product, a.multiples).plus(multiple_of(product, b.multiples))
}

proof fn totals_add(count: Int, sum: Formula, a: Formula, b: Formula, prices: [Cents]) {
  require every product in 0..count { adds_up(product, sum, a, b) }
  claim total_of_first(count, sum.multiples, prices)
    == total_of_first(count, a.multiples, prices).plus(total_of_first(count, b.multiples, prices))

  ratio.zero_and_one(ratio.whole(0))
  if count > 0 {
    last = count - 1
    (x, y) = (multiple_of(last, a.multiples), multiple_of(last, b.multiples))
    price = dollars(last, prices)
    totals_add(last, sum, a, b, prices)
    ratio.distributes(x, y, price)
    ratio.terms_pair_up(
      total_of_first(last, a.multiples, prices),
      total_of_first(last, b.multiples, prices),
      x.times(price),
      y.times(price),
    )
  }
}

spec fn scales(product: Int, scaled: Formula, a: Formula, factor: Ratio) -> Bool {
  multiple_of(product, scaled.multiples) == multiple_of(product, a.multiples).times(factor)
}

proof fn is_scaled(scaled: Formula, a: Formula, factor: Ratio, prices: [Cents]) {
  require scaled.constant.value() == a.constant.value().times(factor)
  require every product: Size { scales(product, scaled, a, factor) }
  claim scaled.value(prices) == a.value(prices).times(factor)

  total_scales(prices.size, scaled, a, factor, prices)
  ratio.distributes(a.constant.value(), total_of_first(prices.size, a.multiples, prices), factor)
}

proof fn total_scales(count: Int, scaled: Formula, a: Formula, factor: Ratio, prices: [Cents]) {
  require every product in 0..count { scales(product, scaled, a, factor) }
  claim total_of_first(count, scaled.multiples, prices)
    == total_of_first(count, a.multiples, prices).times(factor)

  if count > 0 {
    last = count - 1
    (multiple, price) = (multiple_of(last, a.multiples), dollars(last, prices))
    total_scales(last, scaled, a, factor, prices)
    ratio.factors_swap(multiple, factor, price)
    ratio.distributes(total_of_first(last, a.multiples, prices), multiple.times(price), factor)
  }
}

proof fn is_product(result: Formula, a: Formula, b: Formula, prices: [Cents]) {
  require result.constant.value() == a.constant.value().times(b.constant.value())
  require if a.multiples.is_empty() {
    every product: Size { scales(product, result, b, a.constant.value()) }
  } else {
    b.multiples.is_empty()
      and every product: Size { scales(product, result, a, b.constant.value()) }
  }

  claim result.value(prices) == a.value(prices).times(b.value(prices))

  if a.multiples.is_empty() {
    is_constant(a, prices)
    is_scaled(result, b, a.constant.value(), prices)
  } else {
    is_scaled(result, a, b.constant.value(), prices)
  }
}
