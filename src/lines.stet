// Splits a file into lines, and says which of them are refused. Today's list has the same comments
// and line ends as a pricing file.
import unicode
import ./tokens { Mistake }

// A line that isn't blank, without its comment and with single spaces.
pub data Line { number: Int, text: Text }
pub data BadLine { line: Line, message: Text }
pub type Refusal = bad_lines(List<BadLine>) | no_products | bad_change(change: Text, message: Text)

pub fn of(text: Str) -> List<Line> {
  var lines = List<Line>()
  unix_text = text.trim_prefix("\u{feff}").replace("\r\n", "\n")
  for index, written in unicode.split_where(unix_text, is_line_break) {
    line = Line { number: index + 1, text: written.cut('#').0.words().list().join(" ") }
    if not line.text.is_empty() { lines.push(line) }
  }

  lines
}

// Whatever may be shown as a new line has to end a comment, or it would hide the rule below.
fn is_line_break(c: Char) -> Bool {
  c is '\n' | '\r' | '\u{b}' | '\u{c}' | '\u{85}' | '\u{2028}' | '\u{2029}'
}

// Visits every item, and then refuses the lines of all those that had a mistake.
pub fn pass<T>(items: [T], line_of: fn(T) -> Line, visit: fn(T) fails Mistake) {
  var bad_lines = List<BadLine>()
  for item in items {
    visit(item) catch mistake {
      bad_lines.push(BadLine { line: line_of(item), message: mistake.message })
    }
  }

  if not bad_lines.is_empty() { fail Refusal.bad_lines(bad_lines) }
}

pub fn refusal(line: Line, message: Str) -> Refusal { :bad_lines([BadLine { line, message }]) }
