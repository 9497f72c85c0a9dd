// Reads the words, numbers and signs of one line.
import scan
import unicode

// Why a line can't be accepted.
pub data Mistake { message: Text }

const line_keywords: List<Text> = ["ladder", "let", "product", "margin"]
const numeric = ascii_set("0123456789.")

pub type Tokens { input: scan.Scanner }

pub fn Tokens.new(line: Str) -> Tokens { Tokens { input: scan.new(line) } }

pub fn Tokens.eat_sign(edit self, sign: Str) -> Bool { @input.eat_token(sign) }

pub fn Tokens.eat_keyword(edit self, keyword: Str) -> Bool {
  var ahead = copy self
  if ahead.word() != keyword { return false }
  _ = @word()
  true
}

pub fn Tokens.expect_sign(edit self, sign: Str) {
  if not @eat_sign(sign) { fail @expected("`{sign}`") }
}

pub fn Tokens.expect_keyword(edit self, keyword: Str) {
  if not @eat_keyword(keyword) { fail @expected("`{keyword}`") }
}

pub fn Tokens.expect_end(edit self) {
  if @input.skip_to_token() is not none { fail @expected("the end of the line") }
}

// `wanted` describes what should have come next, for the message if it's not a name.
pub fn Tokens.name(edit self, wanted: Str) -> Text {
  name = @word()
  if name.is_empty() { fail @expected(wanted) }
  if line_keywords.has(name) {
    fail Mistake { message: "`{name}` is a keyword, and not a name" }
  }

  name
}

// The digits and points that come next, which the caller has to make sense of.
pub fn Tokens.digits(edit self) -> Text? {
  digits = @input.eat_word(numeric)
  if digits.is_empty() { none } else { digits }
}

pub fn Tokens.expected(self, wanted: Str) -> Mistake {
  var ahead = copy @input
  if ahead.skip_to_token() is none { return Mistake { message: "expected {wanted} at the end" } }
  Mistake { message: "expected {wanted}, but found `{ahead.eat_until(' ')}`" }
}

// Returns an empty text if no word comes next.
fn Tokens.word(edit self) -> Text {
  _ = @input.skip_to_token()
  if @input.peek() is some(first) and first.is_digit() { return "" }
  @input.eat_chars_while(c => unicode.is_letter(c) or c.is_digit() or c == '_')
}
