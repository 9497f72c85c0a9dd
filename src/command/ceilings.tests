// Without --all-conflicts, the first ceiling to break is reported.
import server/scenarios { CommandResult, run_command }
import ../main { with_tool }
import ./runs { run_with }
import ./stores { groceries }

test "a rule's ceiling breaks" with scenarios {
  with_tool(() => {
    stdout = """
      No prices meet every rule. This ceiling breaks:
        line 6: premium + mini < 1.98

      The chain that broke it:
        store    rises to   0.99  line 4: margin store >= 30% over beans (needs 0.89)
        premium  rises to   1.49  line 5: premium >= store + 0.30 (needs 1.29)
        mini     starts at  0.49  the foot of ladder shelf

      """
    expect run_with("premium + mini < 1.98") == CommandResult { exit_code: 1, stdout }
    expect run_with("premium + mini <= 1.98").exit_code == 0
  })
}

test "the top of a ladder is a ceiling" with scenarios {
  with_tool(() => {
    stdout = """
      No prices meet every rule. This ceiling breaks:
        mini is on ladder shelf, which stops at 4.99

      The chain that broke it:
        store    rises to  0.99  line 4: margin store >= 30% over beans (needs 0.89)
        premium  rises to  1.49  line 5: premium >= store + 0.30 (needs 1.29)
        mini     needs     5.96  line 6: mini >= premium * 4

      """
    expect run_with("mini >= premium * 4") == CommandResult { exit_code: 1, stdout }
  })
}

test "without --all-conflicts, the first conflict is all that's shown" with scenarios {
  with_tool(() => {
    stdout = """
      No prices meet every rule. This ceiling breaks:
        line 8: rice <= 1.99

      The chain that broke it:
        rice  rises to  2.09  line 7: margin rice >= 25% over 1.50 (needs 2.00)

      """
    expect run_command("-", input: groceries) == CommandResult { exit_code: 1, stdout }
  })
}

test "what pushes the earliest declared product is checked first, ceilings and all" with scenarios {
  with_tool(() => {
    input = """
      ladder shelf = 0.49 to 4.99 ending 9
      product a, b, c, d on shelf
      b >= 2.00
      b <= 1.00
      c >= b
      a >= d
      d >= 3.00
      d <= 1.00
      """
    stdout = """
      No prices meet every rule. This ceiling breaks:
        line 8: d <= 1.00

      The chain that broke it:
        d  rises to  3.09  line 7: d >= 3.00 (needs 3.00)

      """
    expect run_command("-", input: input) == CommandResult { exit_code: 1, stdout }
  })
}
