// Reordering the rules, or today's list, changes nothing but the line numbers.
import random
import server/scenarios { CommandResult, run_command }
import ../auditor
import ../main { with_tool }
import ../model
import ./policies { Policy, run_policies }
import ./runs { run_file, survey_file }

const digits = ascii_set("0123456789")

fn without_line_numbers(result: CommandResult) -> CommandResult {
  parts = result.stdout.split_text("line ").map(part => part[part.skip(0, digits)..])
  CommandResult { ..result, stdout: parts.join("line ") }
}

// Rules that tie with each other, and often break several ceilings at once.
type Letter = a | b | c | d | e
data Ranking { higher: Letter, lower: Letter } where higher != lower

fn check_orders(rules: [Text], seed: u64, options: Str = "") {
  start = "ladder shelf = 0.09 to 9.99 ending 9\nproduct a, b, c, d, e on shelf\n"
  expected = without_line_numbers(run_command("- {options}", input: start + rules.join("\n")))
  var shuffled = rules.reversed(), rng = random.new(seed)
  for _ in 0..3 {
    expect without_line_numbers(run_command("- {options}", input: start + shuffled.join("\n")))
      == expected
    rng.shuffle(edit shuffled)
  }
}

test "reordering rules changes only line numbers" (all: List<Policy>, seed: u64) with scenarios {
  with_tool(() => {
    var rng = random.new(seed)
    for policies in [all[..], all.first_items(5)] {
      var shuffled = copy policies
      rng.shuffle(edit shuffled)
      expect without_line_numbers(run_policies(shuffled))
        == without_line_numbers(run_policies(policies))
    }
  })
}

test "reordering a random file's rules changes only line numbers" (seed: u64) with scenarios {
  with_tool(() => {
    file = model.random_file(seed)
    var shuffled = copy file, rng = random.new(seed)
    rng.shuffle(edit shuffled.rules)
    (before, after) = (run_file(file), run_file(shuffled))
    expect before.exit_code == after.exit_code
    expect (file.lines(), without_line_numbers(before).stdout)
      == (file.lines(), without_line_numbers(after).stdout)
  })
}

test "reordering changes only the line numbers of --all-conflicts" (seed: u64) with scenarios {
  with_tool(() => {
    file = auditor.troubled_file(seed)
    var shuffled = copy file, rng = random.new(seed)
    rng.shuffle(edit shuffled.rules)
    expect (file.lines(), without_line_numbers(survey_file(file)))
      == (file.lines(), without_line_numbers(survey_file(shuffled)))
  })
}

test "neither the list's order nor the rules' changes prices or chains" (seed: u64) with scenarios {
  with_tool(() => {
    file = auditor.troubled_file(seed).with_today(seed)
    var entries = file.today.map((product, price) => (product, price)), rng = random.new(seed)
    rng.shuffle(edit entries)
    var shuffled = model.File { ..file, today: Map.of_pairs(entries) }
    (first, all) = (run_file(file), survey_file(file))
    expect (file.inputs(), run_file(shuffled), survey_file(shuffled)) == (file.inputs(), first, all)
    rng.shuffle(edit shuffled.rules)
    expect without_line_numbers(run_file(shuffled)) == without_line_numbers(first)
    expect without_line_numbers(survey_file(shuffled)) == without_line_numbers(all)
  })
}

test "the same ceiling is named whichever of two rules comes first" with scenarios {
  with_tool(() => {
    check_orders(["a >= b", "a >= c", "b >= 2", "c >= 2", "b <= 1", "c <= 1"], 0)
  })
}

test "order never breaks a tie" (
  rankings: List<Ranking>,
  raised: Set<Letter>,
  capped: Set<Letter>,
  seed: u64,
) with scenarios {
  with_tool(() => {
    floors = rankings.first_items(6).map(rule => "{rule.higher.name} >= {rule.lower.name}")
      + raised.map(letter => "{letter.name} >= 2")
    check_orders(floors, seed)
    check_orders(floors + capped.map(letter => "{letter.name} <= 1"), seed)
  })
}

test "order doesn't decide which product of a loop runs out" (
  rankings: List<Ranking>,
  too_dear: Set<Letter>,
  seed: u64,
) with scenarios {
  with_tool(() => {
    gaps = rankings.first_items(8).map(rule => "{rule.higher.name} >= {rule.lower.name} + 1")
    check_orders(gaps, seed, "--all-conflicts")
    check_orders(gaps + too_dear.map(letter => "{letter.name} >= 20"), seed, "--all-conflicts")
  })
}
