// --today starts from the prices on the shelf, and cuts none of them.
import server/scenarios { CommandResult, run_command, write_file }
import ../main { with_tool }
import ../model
import ./runs { run_file, run_today }
import ./stores { cans }

test "--today starts the products that it lists at today's prices" with scenarios {
  with_tool(() => {
    stdout = """
      can      0.99
      premium  1.39
      tea      0.49

      Why can is 0.99:
        can  starts at  0.99  today's price

      Why premium is 1.39:
        can      starts at  0.99  today's price
        premium  rises to   1.39  line 5: premium >= can + 0.40 (needs 1.39)

      Why tea is 0.49:
        tea  starts at  0.49  the foot of ladder shelf

      """
    expect run_today("can      0.99\npremium  1.29\n") == CommandResult { stdout }
  })
}

test "a cost that rises only moves the prices that it has to" with scenarios {
  with_tool(() => {
    stdout = """
      can      1.09
      premium  1.59
      tea      0.49

      Why can is 1.09:
        can  rises to  1.09  line 4: margin can >= 30% over beans (needs 1.08)

      Why premium is 1.59:
        premium  starts at  1.59  today's price

      """
    expect run_today("can 0.99\npremium 1.59\n", "--set beans=0.75 --why can --why premium")
      == CommandResult { stdout }
  })
}

test "today's prices push others, however the list is laid out" with scenarios {
  with_tool(() => {
    file = """
      ladder shelf = 0.49 to 4.99 ending 9
      product can, lite, pack on shelf
      lite = can
      pack / 4 <= can * 90%
      """
    expect run_today(
      "# week 2\r\npack\t3.99  # four cans\r\n\r\n  lite 0.79\r\ncan 0.99",
      "--list",
      file,
    ) == CommandResult { stdout: "can   1.19\nlite  1.19\npack  3.99\n" }
  })
}

test "a ceiling that can't be met without a cut is a conflict" with scenarios {
  with_tool(() => {
    stdout = """
      No prices meet every rule. This ceiling breaks:
        line 6: premium <= 1.69

      The chain that broke it:
        can      starts at  1.39  today's price
        premium  rises to   1.79  line 5: premium >= can + 0.40 (needs 1.79)

      """
    expect run_today("can 1.39\n") == CommandResult { exit_code: 1, stdout }
  })
}

test "a price that's not on its ladder rises to the next that is" with scenarios {
  with_tool(() => {
    stdout = """
      can      1.09
      premium  1.49
      tea      0.49

      Why premium is 1.49:
        can      starts at  1.00  today's price
        can      rises to   1.09  the next price on ladder shelf
        premium  rises to   1.49  line 5: premium >= can + 0.40 (needs 1.49)

      Why tea is 0.49:
        tea  starts at  0.29  today's price
        tea  rises to   0.49  the next price on ladder shelf

      """
    expect run_today("can 1.00\ntea 0.29\n", "--why premium --why tea") == CommandResult { stdout }
  })
}

test "a price that's above its ladder isn't cut to fit" with scenarios {
  with_tool(() => {
    stdout = """
      No prices meet every rule. This ceiling breaks:
        tea is on ladder shelf, which stops at 4.99

      The chain that broke it:
        tea  needs  5.00  today's price

      """
    expect run_today("tea 5.00\n") == CommandResult { exit_code: 1, stdout }
  })
}

test "of the prices above their ladders, the earliest declared is the conflict" with scenarios {
  with_tool(() => {
    file = """
      ladder shelf = 0.49 to 4.99 ending 9
      product can, premium, tea on shelf
      premium >= can + 0.40
      can <= 0.39
      """
    stdout = """
      No prices meet every rule. This ceiling breaks:
        premium is on ladder shelf, which stops at 4.99

      The chain that broke it:
        premium  needs  5.49  today's price

      """
    expect run_today("tea 6.00\npremium 5.49\n", "--list", file)
      == CommandResult { exit_code: 1, stdout }
  })
}

test "a list that's empty changes nothing" with scenarios {
  with_tool(() => expect run_today("") == run_command("-", input: cans))
}

test "a settled list serves as next week's, and nothing is pushed" (seed: u64) with scenarios {
  with_tool(() => {
    file = model.random_file(seed).with_today(seed)
    settled = run_file(file, "--list")
    if settled.exit_code != 0 { return }
    write_file("saved", settled.stdout)
    again = run_file(model.File { ..file, today: Map() }, "--today saved")
    expect again.stdout.starts_with(settled.stdout) and not again.stdout.contains("rises")
    expect again.stdout.count("today's price") == file.ladders.size
  })
}
