// Exact fractions, so that a third of a pack or a margin of 30% is never rounded.
import big { Integer, Nat }
import ./ratio { Ratio }

// It's always in its lowest terms, so equal numbers are equal values.
pub type Fraction { pub readonly numerator: Integer, pub readonly denominator: Integer }
  claim @denominator.value() > 0

pub spec fn Fraction.value(self) -> Ratio {
  opaque
  ratio.of(@numerator.value(), @denominator.value())
}

pub fn Fraction.of(whole: Int) -> Fraction {
  claim result.value() == ratio.of(whole, 1)

  Fraction { numerator: Integer.from_int(whole), denominator: Integer.from_int(1) }
}

// Reads digits with an optional decimal point, such as 12, 0.625 or .99.
pub fn Fraction.parse(text: Str) -> Fraction? {
  if text.ends_with(".") { return none }
  (whole, after_point) = text.cut('.')
  places = after_point else ""
  digits = try Nat.parse_decimal("{whole}{places}")
  reduced(digits.to_integer(), Integer.from_int(10).pow(places.size))
}

fn reduced(numerator: Integer, denominator: Integer) -> Fraction {
  proved require denominator.value() != 0

  claim result.value() == ratio.of(numerator.value(), denominator.value())

  common = Integer.from_sign_and_magnitude(
    denominator.negative,
    numerator.magnitude.gcd(denominator.magnitude),
  )

  (top, bottom) = (exact_quotient(numerator, common), exact_quotient(denominator, common))
  proof ratio.equal_ratios(top.value(), bottom.value(), numerator.value(), denominator.value())
  Fraction { numerator: top, denominator: bottom }
}

// The library doesn't prove that its gcd divides both numbers, so that's checked here.
fn exact_quotient(dividend: Integer, divisor: Integer) -> Integer {
  claim result.value() * divisor.value() == dividend.value()

  division = dividend.div_rem_floor(divisor) else panic("a divisor is never zero")
  if not division.remainder.is_zero() { panic("this division leaves no remainder") }
  division.quotient
}

pub fn Fraction.sign(self) -> Int {
  claim result == @value().sign()

  proof ratio.sign_of_ratio(@numerator.value(), @denominator.value())
  @numerator.sign()
}

pub fn Fraction.negated(take self) -> Fraction {
  claim result.value() == (old self).value().negated()

  proof ratio.product_of_ratios(@numerator.value(), @denominator.value(), -1, 1)
  Fraction { ..self, numerator: @numerator.neg() }
}

pub fn Fraction.plus(self, other: Fraction) -> Fraction {
  claim result.value() == @value().plus(other.value())

  proof ratio.sum_of_ratios(
    @numerator.value(),
    @denominator.value(),
    other.numerator.value(),
    other.denominator.value(),
  )

  reduced(
    @numerator.mul(other.denominator).add(other.numerator.mul(@denominator)),
    @denominator.mul(other.denominator),
  )
}

pub fn Fraction.times(self, other: Fraction) -> Fraction {
  claim result.value() == @value().times(other.value())

  proof ratio.product_of_ratios(
    @numerator.value(),
    @denominator.value(),
    other.numerator.value(),
    other.denominator.value(),
  )

  reduced(@numerator.mul(other.numerator), @denominator.mul(other.denominator))
}

pub fn Fraction.reciprocal(self) -> Fraction? {
  claim (result is none) == (@value().sign() == 0)
  claim if result is some(inverse) { inverse.value() == @value().reciprocal() }

  if @sign() == 0 { return none }
  proof ratio.reciprocal_of_ratio(@numerator.value(), @denominator.value())
  reduced(@denominator, @numerator)
}

pub fn Fraction.floor(self) -> Integer {
  claim result.value() == @value().floor()

  proof ratio.floor_of_ratio(@numerator.value(), @denominator.value())
  (@numerator.div_rem_floor(@denominator) else panic("a denominator is never zero")).quotient
}

// It has to be a whole number.
pub fn Fraction.to_whole(self) -> Integer {
  claim ratio.whole(result.value()) == @value()

  whole = exact_quotient(@numerator, @denominator)
  proof ratio.equal_ratios(whole.value(), 1, @numerator.value(), @denominator.value())
  whole
}

pub fn Fraction.bit_length(self) -> Int {
  max(@numerator.magnitude.bit_length(), @denominator.magnitude.bit_length())
}

// The positive number that turns these into whole numbers with no common factor. It's none if they
// are all zero.
pub fn whole_scale(fractions: [Fraction]) -> Fraction? {
  claim if result is some(scale) { scale.value().sign() > 0 }

  var divisor = Nat.zero(), multiple = Integer.from_int(1)
  for Fraction { numerator, denominator } in fractions {
    divisor = divisor.gcd(numerator.magnitude)
    multiple = multiple.mul(reduced(multiple, denominator).denominator)
  }

  if divisor.is_zero() { return none }
  reduced(multiple, divisor.to_integer())
}
