// These tests run the real main on a simulated machine.
import server/scenarios { CommandResult, run_command }
import ./auditor
import ./command/policies { Count, Policy, check_against_search }
import ./command/runs { refused, run_file, run_with }
import ./command/stores { family, groceries, runaway }
import ./model
import ./reader

// The machine starts with one file, `in`, which holds `family`.
pub fn with_tool(scene: fn()) {
  scenarios.run(main, autostart: false, files: [("in", family)], scene)
}

test "the settled list, and the chain behind each price" with scenarios {
  with_tool(() => {
    stdout = """
      store    0.99
      premium  1.49
      mini     0.49

      Why store is 0.99:
        store  rises to  0.99  line 4: margin store >= 30% over beans (needs 0.89)

      Why premium is 1.49:
        store    rises to  0.99  line 4: margin store >= 30% over beans (needs 0.89)
        premium  rises to  1.49  line 5: premium >= store + 0.30 (needs 1.29)

      Why mini is 0.49:
        mini  starts at  0.49  the foot of ladder shelf

      """
    expect run_command("in") == CommandResult { stdout }
  })
}

test "a rule's ceiling breaks" with scenarios {
  with_tool(() => {
    stdout = """
      No prices meet every rule. This ceiling breaks:
        line 6: premium + mini < 1.98

      The chain that broke it:
        store    rises to   0.99  line 4: margin store >= 30% over beans (needs 0.89)
        premium  rises to   1.49  line 5: premium >= store + 0.30 (needs 1.29)
        mini     starts at  0.49  the foot of ladder shelf

      """
    expect run_with("premium + mini < 1.98") == CommandResult { exit_code: 1, stdout }
    expect run_with("premium + mini <= 1.98").exit_code == 0
  })
}

test "the top of a ladder is a ceiling" with scenarios {
  with_tool(() => {
    stdout = """
      No prices meet every rule. This ceiling breaks:
        mini is on ladder shelf, which stops at 4.99

      The chain that broke it:
        store    rises to  0.99  line 4: margin store >= 30% over beans (needs 0.89)
        premium  rises to  1.49  line 5: premium >= store + 0.30 (needs 1.29)
        mini     needs     5.96  line 6: mini >= premium * 4

      """
    expect run_with("mini >= premium * 4") == CommandResult { exit_code: 1, stdout }
  })
}

test "a loop that runs away stops at the first ceiling, and its middle is skipped" with scenarios {
  with_tool(() => {
    stdout = """
      No prices meet every rule. This ceiling breaks:
        line 5: a <= 10.00

      The chain that broke it:
        b  starts at   0.00  the foot of ladder cents
        a  rises to    0.01  line 3: a > b (needs 0.01)
        b  rises to    0.02  line 4: b > a (needs 0.02)
        a  rises to    0.03  line 3: a > b (needs 0.03)
        b  rises to    0.04  line 4: b > a (needs 0.04)
        a  rises to    0.05  line 3: a > b (needs 0.05)
        b  rises to    0.06  line 4: b > a (needs 0.06)
        a  rises to    0.07  line 3: a > b (needs 0.07)
        b  rises to    0.08  line 4: b > a (needs 0.08)
        a  climbs to   9.93  ... by 493 more pushes round a loop
        b  rises to    9.94  line 4: b > a (needs 9.94)
        a  rises to    9.95  line 3: a > b (needs 9.95)
        b  rises to    9.96  line 4: b > a (needs 9.96)
        a  rises to    9.97  line 3: a > b (needs 9.97)
        b  rises to    9.98  line 4: b > a (needs 9.98)
        a  rises to    9.99  line 3: a > b (needs 9.99)
        b  rises to   10.00  line 4: b > a (needs 10.00)
        a  rises to   10.01  line 3: a > b (needs 10.01)

      """
    expect run_command("-", input: runaway) == CommandResult { exit_code: 1, stdout }
  })
}

test "--every-push shows the whole of a loop" with scenarios {
  with_tool(() => {
    chain = run_command("- --every-push", input: runaway).stdout
    expect chain.count("rises to") == 1001 and not chain.contains("climbs")
  })
}

test "a loop's chain starts from the cost that set it off" with scenarios {
  with_tool(() => {
    input = """
      ladder shelf = 0.09 to 9.99 ending 9
      product own, brand on shelf
      margin own >= 30% over 0.50
      margin own >= 30% over 0.60
      margin own >= 30% over 0.70
      margin own >= 30% over 0.80
      margin own >= 30% over 1.40
      brand >= own + 0.30
      own >= brand * 95%
      """
    margins =
      run_command("- --why own", input: input).stdout.lines().filter(row => row.contains("margin"))
    expect margins == ["  own    rises to   2.09  line 7: margin own >= 30% over 1.40 (needs 2.00)"]
  })
}

test "--list and --why choose the chains" with scenarios {
  with_tool(() => {
    list = "store    0.99\npremium  1.49\nmini     0.49\n"
    chain = "Why mini is 0.49:\n  mini  starts at  0.49  the foot of ladder shelf\n"
    expect run_command("in --list") == CommandResult { stdout: list }
    expect run_command("in --why mini") == CommandResult { stdout: "{list}\n{chain}" }
    expect run_command("in --why mini --why store").stdout.count("Why") == 2
    expect run_command("in --why beans")
      == refused("prices: --why: there's no product named beans\n")
    expect run_command("in --list --why mini").exit_code == 2
    expect run_command("- --list", input: runaway) == run_command("-", input: runaway)
  })
}

test "the list is the lowest that a search finds" (all: List<Policy>, count: Count) with scenarios {
  with_tool(() => {
    check_against_search(all)
    check_against_search(all.first_items(count))  // Long lists nearly always conflict.
  })
}

// The file is one of the values that are compared, so that a failure shows it.
fn check_file(file: model.File) {
  (lines, result) = (file.inputs(), run_file(file))
  refused_rules = file.refused_rules().map(rule => "    {rule.written()}")
  quoted = result.stderr.lines().filter(line => line.starts_with(" "))
  expect (lines, quoted.join("\n")) == (lines, refused_rules.join("\n"))
  if not refused_rules.is_empty() {
    expect result.exit_code == 2 and result.stdout.is_empty()
    return
  }

  lists = file.lists_that_meet_the_rules()
  expect (lines, result.exit_code) == (lines, if lists.is_empty() { 1 } else { 0 })
  for product in 0..file.ladders.size {
    lowest = lists.map(prices => prices[product]).min() else continue
    expect (lines, result.stdout.lines()[product].words().list().join(" "))
      == (lines, "{model.name_of(product)} {model.dollars(lowest)}")
  }
}

test "a random file is priced or refused just as the model says" (seed: u64) with scenarios {
  with_tool(() => check_file(model.random_file(seed)))
}

test "each printed push follows from its rule and the rows above it" (seed: u64) with scenarios {
  with_tool(() => {
    var file = model.random_file(seed)
    refused_rules = file.refused_rules()
    file.rules.retain(rule => not refused_rules.has(rule))
    reader.check_chains(file, run_file(file).stdout)
  })
}

test "random files settle, conflict and are refused, each often enough" with scenarios {
  with_tool(() => {
    codes = List.filled_by(100, seed => run_file(model.random_file(u64(seed))).exit_code)
    expect [0, 1, 2].all(wanted => codes.count(code => code == wanted) >= 10)
  })
}

test "every input of a rule counts" with scenarios {
  with_tool(() => {
    input = """
      ladder shelf = 0.09 to 9.99 ending 9
      product a, b, c, d on shelf
      a >= 1.00
      b >= 1.00
      c >= 1.00
      d >= a + b + c
      """
    expect run_command("- --list", input: input).stdout == "a  1.09\nb  1.09\nc  1.09\nd  3.29\n"
  })
}

test "without --all-conflicts, the first conflict is all that's shown" with scenarios {
  with_tool(() => {
    stdout = """
      No prices meet every rule. This ceiling breaks:
        line 8: rice <= 1.99

      The chain that broke it:
        rice  rises to  2.09  line 7: margin rice >= 25% over 1.50 (needs 2.00)

      """
    expect run_command("-", input: groceries) == CommandResult { exit_code: 1, stdout }
  })
}

test "--all-conflicts skips the middle of a loop, but not with --every-push" with scenarios {
  with_tool(() => {
    short = run_command("- --all-conflicts", input: runaway).stdout
    expect short.count("rises to") == 16 and short.count("climbs to") == 1
    expect short.ends_with("  a  needs      100.01  line 3: a > b\n")
    whole = run_command("- --all-conflicts --every-push", input: runaway).stdout
    expect whole.count("rises to") == 10_000 and not whole.contains("climbs")
  })
}

test "from today's prices, a random file is priced just as the model says" (seed: u64)
    with scenarios {
  with_tool(() => {
    for file in [
      model.random_file(seed).with_today(seed),
      auditor.troubled_file(seed).with_today(seed),
    ] {
      check_file(file)
      if file.refused_rules().is_empty() { reader.check_chains(file, run_file(file).stdout) }
    }
  })
}
