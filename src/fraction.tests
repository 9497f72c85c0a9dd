type Divisor = i8 where it != 0

fn ratio(numerator: Int, denominator: Int) -> Fraction {
  reduced(Integer.from_int(numerator), Integer.from_int(denominator))
}

expect Fraction.parse("0.625") == ratio(5, 8)
expect Fraction.parse(".50") == ratio(1, 2)
expect Fraction.parse("012") == Fraction.of(12)
expect Fraction.parse(each("", ".", "1.", "1.2.3", "-1")) is none
expect Fraction.of(0).reciprocal() is none
expect whole_scale([ratio(2, 3), ratio(-4, 9)]) == ratio(9, 2)
expect whole_scale([Fraction.of(0)]) is none

test "arithmetic agrees with the school rules" (a: i8, b: Divisor, c: i8, d: Divisor) {
  expect ratio(a, b).plus(ratio(c, d)) == ratio(Int(a) * d + Int(c) * b, Int(b) * d)
  expect ratio(a, b).times(ratio(c, d)) == ratio(Int(a) * c, Int(b) * d)
  expect ratio(a, b).negated() == ratio(-Int(a), b)
  expect ratio(b, d).reciprocal() == ratio(d, b)
  expect ratio(a, b).sign() == (Int(a) * b).sign()
  expect ratio(a, b).floor().to_int() == Int(a).floor_div(b)
}
