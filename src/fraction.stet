// Exact fractions, so that a third of a pack or a margin of 30% is never rounded.
import big { Integer, Nat }

// It's always in its lowest terms, so equal numbers are equal values.
pub type Fraction { pub readonly numerator: Integer, pub readonly denominator: Integer }

pub fn Fraction.of(whole: Int) -> Fraction {
  Fraction { numerator: Integer.from_int(whole), denominator: Integer.from_int(1) }
}

// Reads digits with an optional decimal point, such as 12, 0.625 or .99.
pub fn Fraction.parse(text: Str) -> Fraction? {
  if text.ends_with(".") { return none }
  (whole, after_point) = text.cut('.')
  places = after_point else ""
  digits = try Nat.parse_decimal("{whole}{places}")
  reduced(digits.to_integer(), Integer.from_int(10).pow(places.size))
}

fn reduced(numerator: Integer, denominator: Integer) -> Fraction {
  common = Integer.from_sign_and_magnitude(
    denominator.negative,
    numerator.magnitude.gcd(denominator.magnitude),
  )

  Fraction { numerator: quotient(numerator, common), denominator: quotient(denominator, common) }
}

fn quotient(dividend: Integer, divisor: Integer) -> Integer {
  (dividend.div_rem_floor(divisor) else panic("a denominator is never zero")).quotient
}

pub fn Fraction.sign(self) -> Int { @numerator.sign() }

pub fn Fraction.negated(take self) -> Fraction { Fraction { ..self, numerator: @numerator.neg() } }

pub fn Fraction.plus(self, other: Fraction) -> Fraction {
  reduced(
    @numerator.mul(other.denominator).add(other.numerator.mul(@denominator)),
    @denominator.mul(other.denominator),
  )
}

pub fn Fraction.times(self, other: Fraction) -> Fraction {
  reduced(@numerator.mul(other.numerator), @denominator.mul(other.denominator))
}

pub fn Fraction.reciprocal(self) -> Fraction? {
  if @sign() == 0 { return none }
  reduced(@denominator, @numerator)
}

pub fn Fraction.floor(self) -> Integer { quotient(@numerator, @denominator) }

pub fn Fraction.bit_length(self) -> Int {
  max(@numerator.magnitude.bit_length(), @denominator.magnitude.bit_length())
}

// The positive number that turns these into whole numbers with no common factor. It's none if they
// are all zero.
pub fn whole_scale(fractions: [Fraction]) -> Fraction? {
  var divisor = Nat.zero(), multiple = Integer.from_int(1)
  for Fraction { numerator, denominator } in fractions {
    divisor = divisor.gcd(numerator.magnitude)
    multiple = multiple.mul(reduced(multiple, denominator).denominator)
  }

  if divisor.is_zero() { return none }
  reduced(multiple, divisor.to_integer())
}
