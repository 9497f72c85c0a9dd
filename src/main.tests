// These tests run the real main on a simulated machine.
import server/scenarios { CommandResult, run_command, write_file }
import ./auditor
import ./command/policies { Count, Policy, check_against_search }
import ./command/runs { expect_refusal, refused, run_file, run_today, run_with, survey_file }
import ./command/stores { family, groceries, runaway }
import ./model
import ./reader

// The machine starts with one file, `in`, which holds `family`.
pub fn with_tool(scene: fn()) {
  scenarios.run(main, autostart: false, files: [("in", family)], scene)
}

test "the settled list, and the chain behind each price" with scenarios {
  with_tool(() => {
    stdout = """
      store    0.99
      premium  1.49
      mini     0.49

      Why store is 0.99:
        store  rises to  0.99  line 4: margin store >= 30% over beans (needs 0.89)

      Why premium is 1.49:
        store    rises to  0.99  line 4: margin store >= 30% over beans (needs 0.89)
        premium  rises to  1.49  line 5: premium >= store + 0.30 (needs 1.29)

      Why mini is 0.49:
        mini  starts at  0.49  the foot of ladder shelf

      """
    expect run_command("in") == CommandResult { stdout }
  })
}

test "a rule's ceiling breaks" with scenarios {
  with_tool(() => {
    stdout = """
      No prices meet every rule. This ceiling breaks:
        line 6: premium + mini < 1.98

      The chain that broke it:
        store    rises to   0.99  line 4: margin store >= 30% over beans (needs 0.89)
        premium  rises to   1.49  line 5: premium >= store + 0.30 (needs 1.29)
        mini     starts at  0.49  the foot of ladder shelf

      """
    expect run_with("premium + mini < 1.98") == CommandResult { exit_code: 1, stdout }
    expect run_with("premium + mini <= 1.98").exit_code == 0
  })
}

test "the top of a ladder is a ceiling" with scenarios {
  with_tool(() => {
    stdout = """
      No prices meet every rule. This ceiling breaks:
        mini is on ladder shelf, which stops at 4.99

      The chain that broke it:
        store    rises to  0.99  line 4: margin store >= 30% over beans (needs 0.89)
        premium  rises to  1.49  line 5: premium >= store + 0.30 (needs 1.29)
        mini     needs     5.96  line 6: mini >= premium * 4

      """
    expect run_with("mini >= premium * 4") == CommandResult { exit_code: 1, stdout }
  })
}

test "a loop that runs away stops at the first ceiling, and its middle is skipped" with scenarios {
  with_tool(() => {
    stdout = """
      No prices meet every rule. This ceiling breaks:
        line 5: a <= 10.00

      The chain that broke it:
        b  starts at   0.00  the foot of ladder cents
        a  rises to    0.01  line 3: a > b (needs 0.01)
        b  rises to    0.02  line 4: b > a (needs 0.02)
        a  rises to    0.03  line 3: a > b (needs 0.03)
        b  rises to    0.04  line 4: b > a (needs 0.04)
        a  rises to    0.05  line 3: a > b (needs 0.05)
        b  rises to    0.06  line 4: b > a (needs 0.06)
        a  rises to    0.07  line 3: a > b (needs 0.07)
        b  rises to    0.08  line 4: b > a (needs 0.08)
        a  climbs to   9.93  ... by 493 more pushes round a loop
        b  rises to    9.94  line 4: b > a (needs 9.94)
        a  rises to    9.95  line 3: a > b (needs 9.95)
        b  rises to    9.96  line 4: b > a (needs 9.96)
        a  rises to    9.97  line 3: a > b (needs 9.97)
        b  rises to    9.98  line 4: b > a (needs 9.98)
        a  rises to    9.99  line 3: a > b (needs 9.99)
        b  rises to   10.00  line 4: b > a (needs 10.00)
        a  rises to   10.01  line 3: a > b (needs 10.01)

      """
    expect run_command("-", input: runaway) == CommandResult { exit_code: 1, stdout }
  })
}

test "--every-push shows the whole of a loop" with scenarios {
  with_tool(() => {
    chain = run_command("- --every-push", input: runaway).stdout
    expect chain.count("rises to") == 1001 and not chain.contains("climbs")
  })
}

test "a loop's chain starts from the cost that set it off" with scenarios {
  with_tool(() => {
    input = """
      ladder shelf = 0.09 to 9.99 ending 9
      product own, brand on shelf
      margin own >= 30% over 0.50
      margin own >= 30% over 0.60
      margin own >= 30% over 0.70
      margin own >= 30% over 0.80
      margin own >= 30% over 1.40
      brand >= own + 0.30
      own >= brand * 95%
      """
    margins =
      run_command("- --why own", input: input).stdout.lines().filter(row => row.contains("margin"))
    expect margins == ["  own    rises to   2.09  line 7: margin own >= 30% over 1.40 (needs 2.00)"]
  })
}

test "--list and --why choose the chains" with scenarios {
  with_tool(() => {
    list = "store    0.99\npremium  1.49\nmini     0.49\n"
    chain = "Why mini is 0.49:\n  mini  starts at  0.49  the foot of ladder shelf\n"
    expect run_command("in --list") == CommandResult { stdout: list }
    expect run_command("in --why mini") == CommandResult { stdout: "{list}\n{chain}" }
    expect run_command("in --why mini --why store").stdout.count("Why") == 2
    expect run_command("in --why beans")
      == refused("prices: --why: there's no product named beans\n")
    expect run_command("in --list --why mini").exit_code == 2
    expect run_command("- --list", input: runaway) == run_command("-", input: runaway)
  })
}

test "the list is the lowest that a search finds" (all: List<Policy>, count: Count) with scenarios {
  with_tool(() => {
    check_against_search(all)
    check_against_search(all.first_items(count))  // Long lists nearly always conflict.
  })
}

// The file is one of the values that are compared, so that a failure shows it.
fn check_file(file: model.File) {
  (lines, result) = (file.inputs(), run_file(file))
  refused_rules = file.refused_rules().map(rule => "    {rule.written()}")
  quoted = result.stderr.lines().filter(line => line.starts_with(" "))
  expect (lines, quoted.join("\n")) == (lines, refused_rules.join("\n"))
  if not refused_rules.is_empty() {
    expect result.exit_code == 2 and result.stdout.is_empty()
    return
  }

  lists = file.lists_that_meet_the_rules()
  expect (lines, result.exit_code) == (lines, if lists.is_empty() { 1 } else { 0 })
  for product in 0..file.ladders.size {
    lowest = lists.map(prices => prices[product]).min() else continue
    expect (lines, result.stdout.lines()[product].words().list().join(" "))
      == (lines, "{model.name_of(product)} {model.dollars(lowest)}")
  }
}

test "a random file is priced or refused just as the model says" (seed: u64) with scenarios {
  with_tool(() => check_file(model.random_file(seed)))
}

test "each printed push follows from its rule and the rows above it" (seed: u64) with scenarios {
  with_tool(() => {
    var file = model.random_file(seed)
    refused_rules = file.refused_rules()
    file.rules.retain(rule => not refused_rules.has(rule))
    reader.check_chains(file, run_file(file).stdout)
  })
}

test "random files settle, conflict and are refused, each often enough" with scenarios {
  with_tool(() => {
    codes = List.filled_by(100, seed => run_file(model.random_file(u64(seed))).exit_code)
    expect [0, 1, 2].all(wanted => codes.count(code => code == wanted) >= 10)
  })
}

test "every input of a rule counts" with scenarios {
  with_tool(() => {
    input = """
      ladder shelf = 0.09 to 9.99 ending 9
      product a, b, c, d on shelf
      a >= 1.00
      b >= 1.00
      c >= 1.00
      d >= a + b + c
      """
    expect run_command("- --list", input: input).stdout == "a  1.09\nb  1.09\nc  1.09\nd  3.29\n"
  })
}

test "--all-conflicts shows each conflict, and prices the rest" with scenarios {
  with_tool(() => {
    stdout = """
      milk  1.19

      Held back, with the prices that they need:
        can      1.09
        premium  1.49
        rice     2.09

      Broken ceilings:
        line 9: premium <= 1.29
        line 8: rice <= 1.99

      The chain that broke line 9:
        can      rises to  1.09  line 5: margin can >= 30% over beans (needs 1.00)
        premium  rises to  1.49  line 6: premium >= can + 0.40 (needs 1.49)

      The chain that broke line 8:
        rice  rises to  2.09  line 7: margin rice >= 25% over 1.50 (needs 2.00)

      Why milk is 1.19:
        milk  rises to  1.19  line 4: margin milk >= 20% over 0.90 (needs 1.13)

      """
    expect run_command("- --all-conflicts --set beans=0.70", input: groceries)
      == CommandResult { exit_code: 1, stdout }
  })
}

test "a broken ceiling's chain goes on to the price that's needed" with scenarios {
  with_tool(() => {
    input = """
      ladder shelf = 0.49 to 4.99 ending 9
      product a, b on shelf
      a = b
      margin a >= 30% over 1.00
      margin b >= 30% over 2.00
      a <= 1.29
      """
    stdout = """
      Held back, with the prices that they need:
        a  2.89
        b  2.89

      Broken ceilings:
        line 6: a <= 1.29

      The chain that broke line 6:
        b  rises to  2.89  line 5: margin b >= 30% over 2.00 (needs 2.86)
        a  rises to  2.89  line 3: a = b (needs 2.89)

      """
    expect run_command("- --all-conflicts", input: input) == CommandResult { exit_code: 1, stdout }
  })
}

test "a broken ladder leaves products unpriced and ceilings unchecked" with scenarios {
  with_tool(() => {
    input = """
      ladder shelf = 0.49 to 4.99 ending 9
      product can, pack, crate, milk, tea on shelf
      can >= 1.45
      pack >= can * 350%
      pack >= can * 4
      crate >= pack * 2
      milk >= 1.10
      pack + milk <= 9.00
      """
    stdout = """
      tea  0.49

      Held back, with the prices that they need:
        can        1.49
        pack   no price
        crate  no price
        milk       1.19

      Broken ceilings:
        pack is on ladder shelf, which stops at 4.99

      Unchecked ceilings:
        line 8: pack + milk <= 9.00

      The chain that took pack off its ladder:
        can   rises to  1.49  line 3: can >= 1.45 (needs 1.45)
        pack  needs     5.96  line 5: pack >= can * 4

      crate has no price.

      Why can needs 1.49:
        can  rises to  1.49  line 3: can >= 1.45 (needs 1.45)

      """
    expect run_command("- --all-conflicts --why crate --why can", input: input)
      == CommandResult { exit_code: 1, stdout }
  })
}

test "a ceiling only holds back the families that it reads" with scenarios {
  with_tool(() => {
    input = """
      ladder shelf = 0.49 to 4.99 ending 9
      product bread, jam, eggs, milk, tea on shelf
      bread >= 1.50
      jam >= 2.00
      eggs >= 3.00
      tea = 1.00
      eggs + milk - milk < 3.09
      jam <= 1.99
      jam + eggs <= 5.00
      bread + jam <= 4.00
      """
    stdout = """
      bread  1.59
      milk   0.49

      Held back, with the prices that they need:
        jam   2.09
        eggs  3.09
        tea   1.09

      Broken ceilings:
        line 9: jam + eggs <= 5.00
        line 8: jam <= 1.99
        line 7: eggs + milk - milk < 3.09
        line 6: tea = 1.00

      """
    expect run_command("- --all-conflicts --list", input: input)
      == CommandResult { exit_code: 1, stdout }
  })
}

test "a loop that runs off its ladder is reported once" with scenarios {
  with_tool(() => {
    input = """
      ladder shelf = 0.49 to 4.99 ending 9
      ladder tall = 0.50 to 20.00 by 0.10
      product base, big on tall
      product small, salt, gum on shelf
      base >= 1.00
      big >= base
      small >= big + 0.10
      big >= small
      small <= 2.00
      gum <= 0.39
      """
    stdout = """
      salt  0.49

      Held back, with the prices that they need:
        base       1.00
        big    no price
        small  no price
        gum        0.49

      Broken ceilings:
        small is on ladder shelf, which stops at 4.99
        line 10: gum <= 0.39

      Unchecked ceilings:
        line 9: small <= 2.00

      """
    expect run_command("- --list --all-conflicts", input: input)
      == CommandResult { exit_code: 1, stdout }
  })
}

test "--all-conflicts changes nothing if there's no conflict" with scenarios {
  with_tool(() => {
    input = groceries.replace("rice <= 1.99", "rice <= 2.09")
    stdout = """
      milk     1.19
      can      0.79
      premium  1.19
      rice     2.09

      Why premium is 1.19:
        can      rises to  0.79  line 5: margin can >= 30% over beans (needs 0.75)
        premium  rises to  1.19  line 6: premium >= can + 0.40 (needs 1.19)

      """
    expect run_command("- --all-conflicts --why premium", input: input) == CommandResult { stdout }
  })
}

test "without --all-conflicts, the first conflict is all that's shown" with scenarios {
  with_tool(() => {
    stdout = """
      No prices meet every rule. This ceiling breaks:
        line 8: rice <= 1.99

      The chain that broke it:
        rice  rises to  2.09  line 7: margin rice >= 25% over 1.50 (needs 2.00)

      """
    expect run_command("-", input: groceries) == CommandResult { exit_code: 1, stdout }
  })
}

test "--all-conflicts refuses what's refused without it" with scenarios {
  with_tool(() => {
    write_file("store.prices", groceries + "milk + rice >= 5.00\n")
    expect_refusal(run_command("store.prices --all-conflicts"), "store.prices:10")
    expect_refusal(
      run_command("- --all-conflicts --why beans", input: groceries),
      "no product named",
    )
    expect_refusal(run_command("in --all-conflicts --list --why mini"), "--list leaves out")
  })
}

test "--all-conflicts skips the middle of a loop, but not with --every-push" with scenarios {
  with_tool(() => {
    short = run_command("- --all-conflicts", input: runaway).stdout
    expect short.count("rises to") == 16 and short.count("climbs to") == 1
    expect short.ends_with("  a  needs      100.01  line 3: a > b\n")
    whole = run_command("- --all-conflicts --every-push", input: runaway).stdout
    expect whole.count("rises to") == 10_000 and not whole.contains("climbs")
  })
}

test "--all-conflicts prints just what the model says" (seed: u64) with scenarios {
  with_tool(() => {
    file = auditor.troubled_file(seed)
    result = survey_file(file)
    auditor.check(file, result.stdout, result.exit_code)
  })
}

test "--all-conflicts only changes what's printed for a conflict" (seed: u64) with scenarios {
  with_tool(() => {
    for file in [model.random_file(seed), auditor.troubled_file(seed)] {
      (first, all) = (run_file(file), run_file(file, "--all-conflicts"))
      expect (file.lines(), all.exit_code) == (file.lines(), first.exit_code)
      if first.exit_code != 1 { expect all == first }
    }
  })
}

test "troubled files have each kind of trouble often enough" with scenarios {
  with_tool(() => {
    results = List.filled_by(100, seed => survey_file(auditor.troubled_file(u64(seed))))
    for words in ["broke line", "off its ladder", "Unchecked", "Why p0 is", "Why p0 needs"] {
      count = results.count(result => result.exit_code == 1 and result.stdout.contains(words))
      expect (words, count >= 10) == (words, true)
    }
  })
}

test "a product needs at least today's price" with scenarios {
  with_tool(() => {
    stdout = """
      tea  0.49

      Held back, with the prices that they need:
        can      0.89
        premium  1.99

      Broken ceilings:
        line 6: premium <= 1.69

      The chain that broke line 6:
        premium  starts at  1.99  today's price

      Why tea is 0.49:
        tea  starts at  0.49  today's price

      """
    expect run_today("tea 0.49\npremium 1.99\n", "--all-conflicts")
      == CommandResult { exit_code: 1, stdout }
  })
}

test "a product above its ladder today has no price, and nor has what it pushes" with scenarios {
  with_tool(() => {
    stdout = """
      tea  4.99

      Held back, with the prices that they need:
        can      no price
        premium  no price

      Broken ceilings:
        can is on ladder shelf, which stops at 4.99

      Unchecked ceilings:
        line 6: premium <= 1.69

      The chain that took can off its ladder:
        can  needs  5.49  today's price

      can has no price.

      """
    expect run_today("premium 6.00\ncan 5.49\ntea 4.99\n", "--all-conflicts --why can")
      == CommandResult { exit_code: 1, stdout }
  })
}

test "from today's prices, a random file is priced just as the model says" (seed: u64)
    with scenarios {
  with_tool(() => {
    for file in [
      model.random_file(seed).with_today(seed),
      auditor.troubled_file(seed).with_today(seed),
    ] {
      check_file(file)
      if file.refused_rules().is_empty() { reader.check_chains(file, run_file(file).stdout) }
    }
  })
}

test "from today's prices, --all-conflicts prints just what the model says" (seed: u64)
    with scenarios {
  with_tool(() => {
    file = auditor.troubled_file(seed).with_today(seed)
    result = survey_file(file)
    auditor.check(file, result.stdout, result.exit_code)
  })
}

test "random lists start on, between and above the rungs, each often enough" with scenarios {
  with_tool(() => {
    results = List.filled_by(
      100,
      seed => survey_file(auditor.troubled_file(u64(seed)).with_today(u64(seed))),
    )
    rows = results.flat_map(result => result.stdout.lines().map(row => "{row}"))
    for (verb, reason) in [
      ("starts", "today's"),
      ("rises", "the next price"),
      ("needs", "today's"),
    ] {
      count = rows.count(row => row.contains(verb) and row.contains(reason))
      expect (verb, count >= 10) == (verb, true)
    }
  })
}
