// With both --all-conflicts and --today, today's price counts toward what a product needs.
import server/scenarios { CommandResult }
import ../auditor
import ../main { with_tool }
import ./runs { run_today, survey_file }

test "a product needs at least today's price" with scenarios {
  with_tool(() => {
    stdout = """
      tea  0.49

      Held back, with the prices that they need:
        can      0.89
        premium  1.99

      Broken ceilings:
        line 6: premium <= 1.69

      The chain that broke line 6:
        premium  starts at  1.99  today's price

      Why tea is 0.49:
        tea  starts at  0.49  today's price

      """
    expect run_today("tea 0.49\npremium 1.99\n", "--all-conflicts")
      == CommandResult { exit_code: 1, stdout }
  })
}

test "a product above its ladder today has no price, and nor has what it pushes" with scenarios {
  with_tool(() => {
    stdout = """
      tea  4.99

      Held back, with the prices that they need:
        can      no price
        premium  no price

      Broken ceilings:
        can is on ladder shelf, which stops at 4.99

      Unchecked ceilings:
        line 6: premium <= 1.69

      The chain that took can off its ladder:
        can  needs  5.49  today's price

      can has no price.

      """
    expect run_today("premium 6.00\ncan 5.49\ntea 4.99\n", "--all-conflicts --why can")
      == CommandResult { exit_code: 1, stdout }
  })
}

test "today's price is cited for a broken ladder, unless a rule asks more" with scenarios {
  with_tool(() => {
    file = """
      ladder shelf = 0.49 to 4.99 ending 9
      product pack, can, jam, oil, tea on shelf
      pack >= can * 4
      jam >= 6.00
      oil >= 6.01
      """
    stdout = """
      tea  0.49

      Held back, with the prices that they need:
        pack  no price
        can   no price
        jam   no price
        oil   no price

      Broken ceilings:
        can is on ladder shelf, which stops at 4.99
        jam is on ladder shelf, which stops at 4.99
        oil is on ladder shelf, which stops at 4.99

      The chain that took can off its ladder:
        can  needs  5.50  today's price

      The chain that took jam off its ladder:
        jam  needs  6.00  today's price

      The chain that took oil off its ladder:
        oil  needs  6.01  line 5: oil >= 6.01

      Why tea is 0.49:
        tea  starts at  0.29  today's price
        tea  rises to   0.49  the next price on ladder shelf

      """
    expect run_today("pack 5.00\ncan 5.50\njam 6.00\noil 6.00\ntea 0.29\n", "--all-conflicts", file)
      == CommandResult { exit_code: 1, stdout }
  })
}

test "today's price runs out first in a loop, unless what pushes the loop has no price"
    with scenarios {
  with_tool(() => {
    file = """
      ladder shelf = 0.49 to 4.99 ending 9
      product a, b, c, d, e, f on shelf
      a = b
      b = c
      a >= 9.00
      d = e
      e >= f
      f >= 7.00
      """
    stdout = """
      Held back, with the prices that they need:
        a  no price
        b  no price
        c  no price
        d  no price
        e  no price
        f  no price

      Broken ceilings:
        b is on ladder shelf, which stops at 4.99
        f is on ladder shelf, which stops at 4.99

      The chain that took b off its ladder:
        b  needs  6.00  today's price

      The chain that took f off its ladder:
        f  needs  7.00  line 8: f >= 7.00

      """
    expect run_today("c 7.00\nb 6.00\nd 6.00\n", "--all-conflicts", file)
      == CommandResult { exit_code: 1, stdout }
  })
}

test "from today's prices, --all-conflicts prints just what the model says" (seed: u64)
    with scenarios {
  with_tool(() => {
    file = auditor.troubled_file(seed).with_today(seed)
    result = survey_file(file)
    auditor.check(file, result.stdout, result.exit_code)
  })
}

test "random lists start on, between and above the rungs, each often enough" with scenarios {
  with_tool(() => {
    results = List.filled_by(
      100,
      seed => survey_file(auditor.troubled_file(u64(seed)).with_today(u64(seed))),
    )
    rows = results.flat_map(result => result.stdout.lines().map(row => "{row}"))
    for (verb, reason) in [
      ("starts", "today's"),
      ("rises", "the next price"),
      ("needs", "today's"),
    ] {
      count = rows.count(row => row.contains(verb) and row.contains(reason))
      expect (verb, count >= 10) == (verb, true)
    }
  })
}
