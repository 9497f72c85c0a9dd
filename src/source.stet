// The statements of a pricing file, each with its line, and the changes that --set makes to them.
import ./expression { Expression }
import ./lines { Line, Refusal }
import ./statement { Statement }
import ./tokens { Mistake }

// If --set has changed a `let`, `replaced` is the value that the file itself gives it.
pub data Parsed { line: Line, statement: Statement, replaced: Frozen<Expression>? = none }

pub fn parse(text: Str) -> List<Parsed> {
  var file = List<Parsed>()
  lines.pass(
    lines.of(text),
    line => line,
    line => {
      file.push(Parsed { line, statement: statement.parse(line.text) })
    },
  )

  file
}

// Each change, such as "beans=0.71", takes the place of that value's `let`.
pub fn apply_changes(edit file: [Parsed], changes: [Text]) {
  for change in changes {
    apply_change(edit file, change) catch mistake {
      fail Refusal.bad_change(change, mistake.message)
    }
  }
}

fn apply_change(edit file: [Parsed], change: Str) {
  replacement = statement.parse("let {change}")
  :value(name, _) = replacement else panic("a line that starts with `let` declares a value")
  edit parsed = file.first_where(it => it.statement is :value(declared, _) and declared == name)
    else fail Mistake { message: "the file has no `let {name}`" }
  if parsed.replaced is none and parsed.statement is :value(_, value) {
    parsed.replaced = Frozen.of(value)
  }

  parsed.line.text = "--set {change}"
  parsed.statement = replacement
}

pub fn pass(file: [Parsed], visit: fn(Parsed) fails Mistake) {
  lines.pass(file, parsed => parsed.line, visit)
}
