// The ways that these tests run the command, and check that it refused its input.
import server/scenarios { CommandResult, run_command, write_file }
import ../model
import ./stores { cans, family }

pub fn run_with(more_lines: Str) -> CommandResult { run_command("-", input: family + more_lines) }

// The lines start on line 2, below a ladder named cents.
pub fn list_in_cents(lines: [Text], options: Str = "") -> CommandResult {
  ladder = "ladder cents = 0.01 to 99.99 by 0.01\n"
  run_command("- --list {options}", input: "{ladder}{lines.join("\n")}")
}

pub fn run_today(list: Str, options: Str = "", file: Str = cans) -> CommandResult {
  write_file("store.prices", file)
  write_file("today.txt", list)
  run_command("store.prices --today today.txt {options}")
}

pub fn run_file(file: model.File, options: Str = "") -> CommandResult {
  changes = file.changes.map(change => " --set {change}").join("")
  write_file("today.txt", file.list().join("\n"))
  list = if file.today.is_empty() { "" } else { " --today today.txt" }
  run_command("-{changes}{list} {options}", input: file.lines().join("\n"))
}

// Runs --all-conflicts, and asks why for each product, in order.
pub fn survey_file(file: model.File) -> CommandResult {
  whys = List.filled_by(file.ladders.size, product => " --why {model.name_of(product)}")
  run_file(file, "--all-conflicts{whys.join("")}")
}

pub fn refused(message: Str) -> CommandResult { CommandResult { exit_code: 2, stderr: message } }

pub fn expect_refusal(result: CommandResult, words: Str) {
  expect (result.exit_code, result.stdout) == (2, "")
  expect result.stderr.contains(words)
}
