// Why a rule can be scaled to whole weights and whole cents.
part of translate

spec fn worth(terms: [Term], prices: [Cents]) -> Int { terms.sum(term => term.value(prices)) }

spec fn net_worth(greater: [Term], lesser: [Term], prices: [Cents]) -> Int {
  worth(greater, prices) - worth(lesser, prices)
}

spec fn worth_of_first(count: Int, terms: [Term], prices: [Cents]) -> Int {
  terms.sum(term => if term.product < count { term.value(prices) } else { 0 })
}

spec fn weight_of(product: Int, terms: [Term]) -> Int {
  terms.sum(term => if term.product == product { term.weight } else { 0 })
}

spec fn net_weight(product: Int, greater: [Term], lesser: [Term]) -> Ratio {
  ratio.whole(weight_of(product, greater) - weight_of(product, lesser))
}

proof fn one_more_product(product: Int, terms: [Term], prices: [Cents]) {
  claim worth_of_first(product + 1, terms, prices)
    == worth_of_first(product, terms, prices)
      + weight_of(product, terms) * (prices.get(product) else 0)

  if terms.size > 0 { one_more_product(product, terms[..terms.size - 1], prices) }
}

proof fn total_in_cents(
  count: Int,
  multiples: Map<Size, Fraction>,
  scale: Ratio,
  greater: [Term],
  lesser: [Term],
  prices: [Cents],
) {
  require every product in 0..count {
    net_weight(product, greater, lesser) == multiple_of(product, multiples).times(scale)
  }

  claim total_of_first(count, multiples, prices).times(scale)
    == ratio.of(worth_of_first(count, greater, prices) - worth_of_first(count, lesser, prices), 100)

  if count <= 0 {
    ratio.zero_and_one(scale)
    ratio.equal_ratios(0, 1, 0, 100)
    return
  }

  last = count - 1
  (multiple, price) = (multiple_of(last, multiples), prices.get(last) else 0)
  weight = weight_of(last, greater) - weight_of(last, lesser)
  before = worth_of_first(last, greater, prices) - worth_of_first(last, lesser, prices)
  total_in_cents(last, multiples, scale, greater, lesser, prices)
  one_more_product(last, greater, prices)
  one_more_product(last, lesser, prices)
  prove net_weight(last, greater, lesser) == multiple.times(scale)
  ratio.distributes(
    total_of_first(last, multiples, prices),
    multiple.times(dollars(last, prices)),
    scale,
  )

  ratio.factors_swap(multiple, dollars(last, prices), scale)
  ratio.product_of_ratios(weight, 1, price, 100)
  ratio.sum_of_ratios(before, 100, weight * price, 100)
  ratio.equal_ratios(before * 100 + weight * price * 100, 10_000, before + weight * price, 100)
}

// Scaling a surplus and counting it in cents doesn't change which side of zero it's on.
proof fn surplus_in_cents(
  surplus: Formula,
  scale: Ratio,
  greater: [Term],
  lesser: [Term],
  prices: [Cents],
) {
  require scale.sign() > 0
  require every product: Size {
    net_weight(product, greater, lesser) == multiple_of(product, surplus.multiples).times(scale)
  }

  spec net = net_worth(greater, lesser, prices)
  spec constant = surplus.constant.value()
  claim surplus.value(prices).sign()
    == constant.times(scale).times(ratio.whole(100)).plus(ratio.whole(net)).sign()

  total = total_of_first(prices.size, surplus.multiples, prices)
  total_in_cents(prices.size, surplus.multiples, scale, greater, lesser, prices)
  prove worth_of_first(prices.size, greater, prices) == worth(greater, prices)
  prove worth_of_first(prices.size, lesser, prices) == worth(lesser, prices)
  ratio.distributes(constant, total, scale)
  ratio.distributes(constant.times(scale), total.times(scale), ratio.whole(100))
  ratio.product_of_ratios(net, 100, 100, 1)
  ratio.equal_ratios(net * 100, 100, net, 1)
  ratio.scaling_keeps_sign(surplus.value(prices).times(scale), ratio.whole(100))
}

// What's left of the price after the margin exceeds the cost by as much as the profit exceeds the
// margin.
proof fn share_covers_cost(price: Ratio, rate: Ratio, cost: Ratio) {
  spec all = ratio.whole(100).times(ratio.of(1, 100))
  claim price.times(all.minus(rate)).minus(cost) == price.minus(cost).minus(price.times(rate))

  ratio.product_of_ratios(100, 1, 1, 100)
  ratio.commutes(price, all.minus(rate))
  ratio.distributes(all, rate.negated(), price)
  ratio.zero_and_one(price)
  ratio.factors_swap(rate, ratio.whole(-1), price)
  ratio.commutes(rate, price)
  margin = price.times(rate).negated()
  ratio.sums_regroup(price, margin, cost.negated())
  ratio.commutes(margin, cost.negated())
  ratio.sums_regroup(price, cost.negated(), margin)
}
