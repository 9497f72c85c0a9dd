// The rational numbers, for claims to say what arithmetic means. None of this is built.

// It's in its lowest terms, so equal numbers are equal values.
pub spec type Ratio { top: Int, bottom: Int }
  claim @bottom > 0 and every smaller in 1..@bottom { not makes_whole(@top, @bottom, smaller) }

spec fn makes_whole(top: Int, bottom: Int, factor: Int) -> Bool {
  opaque
  bottom > 0 and top * factor % bottom == 0
}

// The number `top / bottom`. Dividing by zero gives zero.
pub spec fn of(top: Int, bottom: Int) -> Ratio {
  opaque

  claim if bottom != 0 { result.top * bottom == top * result.bottom }
  claim if bottom == 0 { result.top == 0 }

  if bottom == 0 { return Ratio { top: 0, bottom: 1 } }
  if bottom < 0 { lowest_terms(-top, -bottom, 1) } else { lowest_terms(top, bottom, 1) }
}

// Tries each bottom in turn.
spec fn lowest_terms(top: Int, bottom: Int, next: Int) -> Ratio {
  require 1 <= next <= bottom, every smaller in 1..next { not makes_whole(top, bottom, smaller) }
  decreases bottom - next
  claim result.top * bottom == top * result.bottom

  if not makes_whole(top, bottom, next) { return lowest_terms(top, bottom, next + 1) }
  lowest_top = top * next / bottom
  prove every smaller in 1..next { not makes_whole(lowest_top, next, smaller) } by {
    same_multiples(lowest_top, next, top, bottom, smaller)
  }

  Ratio { top: lowest_top, bottom: next }
}

// Whether a multiple of a number is whole doesn't depend on how the number is written.
proof fn same_multiples(a: Int, b: Int, c: Int, d: Int, factor: Int) {
  require b > 0, d > 0, a * d == c * b
  claim if makes_whole(a, b, factor) { makes_whole(c, d, factor) }

  if a * factor % b == 0 {
    whole = a * factor / b
    prove a * factor == whole * b
  }
}

pub spec fn whole(number: Int) -> Ratio { of(number, 1) }

pub spec fn Ratio.plus(self, other: Ratio) -> Ratio {
  opaque
  of(@top * other.bottom + other.top * @bottom, @bottom * other.bottom)
}

pub spec fn Ratio.times(self, other: Ratio) -> Ratio {
  opaque
  of(@top * other.top, @bottom * other.bottom)
}

pub spec fn Ratio.negated(self) -> Ratio { @times(whole(-1)) }

pub spec fn Ratio.minus(self, other: Ratio) -> Ratio { @plus(other.negated()) }

pub spec fn Ratio.reciprocal(self) -> Ratio {
  opaque
  of(@bottom, @top)
}

pub spec fn Ratio.sign(self) -> Int { sign_of(@top) }

pub spec fn Ratio.floor(self) -> Int {
  opaque
  @top.floor_div(@bottom)
}

pub spec fn sign_of(number: Int) -> Int {
  if number < 0 { -1 } else if number > 0 { 1 } else { 0 }
}

proof fn is_unique(a: Ratio, b: Ratio) {
  require a.top * b.bottom == b.top * a.bottom
  claim a == b

  prove makes_whole(a.top, a.bottom, b.bottom)
  prove makes_whole(b.top, b.bottom, a.bottom)
}

// The school rules follow, for fractions that needn't be in their lowest terms.
pub proof fn equal_ratios(a: Int, b: Int, c: Int, d: Int) {
  require b != 0, d != 0, a * d == c * b
  claim of(a, b) == of(c, d)

  (x, y) = (of(a, b), of(c, d))
  is_unique(x, y)
}

pub proof fn sum_of_ratios(a: Int, b: Int, c: Int, d: Int) {
  require b != 0, d != 0
  claim of(a, b).plus(of(c, d)) == of(a * d + c * b, b * d)

  (x, y) = (of(a, b), of(c, d))
  equal_ratios(x.top * y.bottom + y.top * x.bottom, x.bottom * y.bottom, a * d + c * b, b * d)
}

pub proof fn product_of_ratios(a: Int, b: Int, c: Int, d: Int) {
  require b != 0, d != 0
  claim of(a, b).times(of(c, d)) == of(a * c, b * d)

  (x, y) = (of(a, b), of(c, d))
  equal_ratios(x.top * y.top, x.bottom * y.bottom, a * c, b * d)
}

pub proof fn reciprocal_of_ratio(a: Int, b: Int) {
  require a != 0, b != 0
  claim of(a, b).reciprocal() == of(b, a)

  x = of(a, b)
  equal_ratios(x.bottom, x.top, b, a)
}

pub proof fn sign_of_ratio(a: Int, b: Int) {
  require b > 0
  claim of(a, b).sign() == sign_of(a)
}

pub proof fn floor_of_ratio(a: Int, b: Int) {
  require b > 0
  claim of(a, b).floor() * b <= a < (of(a, b).floor() + 1) * b

  x = of(a, b)
  prove x.floor() * b * x.bottom <= a * x.bottom
}

// The laws of arithmetic follow. Each is proved by writing its numbers as fractions.
proof fn is_a_fraction(a: Ratio) {
  claim a == of(a.top, a.bottom)

  is_unique(a, of(a.top, a.bottom))
}

pub proof fn zero_and_one(a: Ratio) {
  claim a.plus(whole(0)) == a and whole(0).plus(a) == a
  claim a.times(whole(1)) == a and whole(1).times(a) == a
  claim a.times(whole(0)) == whole(0) and whole(0).times(a) == whole(0)
  claim (a.sign() == 0) == (a == whole(0))

  is_a_fraction(a)
  product_of_ratios(a.top, a.bottom, 1, 1)
  product_of_ratios(a.top, a.bottom, 0, 1)
  equal_ratios(0, a.bottom, 0, 1)
}

pub proof fn commutes(a: Ratio, b: Ratio) {
  claim a.plus(b) == b.plus(a) and a.times(b) == b.times(a)
}

pub proof fn sums_regroup(a: Ratio, b: Ratio, c: Ratio) {
  claim a.plus(b).plus(c) == a.plus(b.plus(c))

  is_a_fraction(a)
  sum_of_ratios(a.top * b.bottom + b.top * a.bottom, a.bottom * b.bottom, c.top, c.bottom)
  sum_of_ratios(a.top, a.bottom, b.top * c.bottom + c.top * b.bottom, b.bottom * c.bottom)
}

pub proof fn products_regroup(a: Ratio, b: Ratio, c: Ratio) {
  claim a.times(b).times(c) == a.times(b.times(c))

  is_a_fraction(a)
  product_of_ratios(a.top * b.top, a.bottom * b.bottom, c.top, c.bottom)
  product_of_ratios(a.top, a.bottom, b.top * c.top, b.bottom * c.bottom)
}

pub proof fn distributes(a: Ratio, b: Ratio, c: Ratio) {
  claim a.plus(b).times(c) == a.times(c).plus(b.times(c))

  is_a_fraction(c)
  (top, bottom) = (a.top * b.bottom + b.top * a.bottom, a.bottom * b.bottom)
  product_of_ratios(top, bottom, c.top, c.bottom)
  sum_of_ratios(a.top * c.top, a.bottom * c.bottom, b.top * c.top, b.bottom * c.bottom)
  equal_ratios(
    top * c.top,
    bottom * c.bottom,
    a.top * c.top * (b.bottom * c.bottom) + b.top * c.top * (a.bottom * c.bottom),
    a.bottom * c.bottom * (b.bottom * c.bottom),
  )
}

pub proof fn terms_pair_up(a: Ratio, b: Ratio, c: Ratio, d: Ratio) {
  claim a.plus(b).plus(c.plus(d)) == a.plus(c).plus(b.plus(d))

  sums_regroup(b, c, d)
  sums_regroup(c, b, d)
}

pub proof fn factors_swap(a: Ratio, b: Ratio, c: Ratio) {
  claim a.times(b).times(c) == a.times(c).times(b)

  products_regroup(a, b, c)
  commutes(b, c)
}

pub proof fn scaling_keeps_sign(a: Ratio, factor: Ratio) {
  require factor.sign() > 0
  claim a.times(factor).sign() == a.sign()
}

pub proof fn negating_flips_sign(a: Ratio) { claim a.negated().sign() == -a.sign() }

// Beside a whole number, a fraction can be rounded without changing how they compare.
pub proof fn rounding_loses_nothing(a: Ratio, number: Int) {
  claim (a.plus(whole(number)).sign() >= 0) == (number >= -a.floor())
  claim (a.plus(whole(number)).sign() > 0) == (number >= a.negated().floor() + 1)

  is_a_fraction(a)
  sum_of_ratios(a.top, a.bottom, number, 1)
  sign_of_ratio(a.top + number * a.bottom, a.bottom)
  product_of_ratios(a.top, a.bottom, -1, 1)
  floor_of_ratio(a.top, a.bottom)
  floor_of_ratio(-a.top, a.bottom)
}
