// Every price is a whole number of cents.
pub type Cents = Int where it >= 0

// Reads a price that has exactly two decimal places, such as 1.99. Insisting on both places keeps
// a list from reading 1,299.00 as two prices.
pub fn parse(text: Str) -> Cents? {
  (whole, some(cents)) = text.cut('.') else return none
  if whole.is_empty() or cents.size != 2 { return none }
  Cents.of(try "{whole}{cents}".parse_digits(10))
}

// This takes an i128 because a rule can ask for far more than any price.
pub fn format(cents: i128) -> Text {
  require cents >= 0

  "{cents / 100}.{Int(cents % 100).zero_pad(2)}"
}

expect parse("1.05") == 105
expect parse(each("1", "1.5", "1.505", ".99", "-1.00", "1.-5", "92233720368547758.08")) is none
expect format(5) == "0.05"

test "a price reads back as it was printed" (cents: Cents) { expect parse(format(cents)) == cents }
