// A total can be built up one `let` at a time.
import server/scenarios { CommandResult, run_command, write_file }
import ../main { with_tool }
import ./runs { expect_refusal }

test "a total can be built up a line at a time" with scenarios {
  with_tool(() => {
    var input = "ladder shelf = 0.09 to 99.99 ending 9\nlet t0 = 0\n"
    for at in 0..3 {
      input.add("product p{at} on shelf\nmargin p{at} >= 30% over 1.40\n")
      input.add("let t{at + 1} = t{at} + p{at}\n")
    }

    expect run_command("- --list", input: input + "t3 <= 999999\n")
      == CommandResult { stdout: "p0  2.09\np1  2.09\np2  2.09\n" }
  })
}

test "a total that's added to can still be read by a rule" with scenarios {
  with_tool(() => {
    input = """
      ladder shelf = 0.09 to 9.99 ending 9
      product a, b, c, box on shelf
      let t3 = c + t2 - a
      let t2 = t1 + b
      let t1 = a
      a >= 1.00
      b >= 2.00
      c >= 3.00
      box >= t2 * 90%
      t3 <= 5.00
      """
    stdout = """
      Held back, with the prices that they need:
        a    1.09
        b    2.09
        c    3.09
        box  2.89

      Broken ceilings:
        line 10: t3 <= 5.00

      """
    expect run_command("- --all-conflicts --list", input: input)
      == CommandResult { exit_code: 1, stdout }
  })
}

test "a mistake in a total that no rule uses is refused" with scenarios {
  with_tool(() => {
    write_file(
      "store.prices",
      """
        ladder shelf = 0.09 to 9.99 ending 9
        product a, b on shelf
        let t1 = a
        let t2 = t1 + b
        let t3 = t2 + 10%
        t2 <= 5.00
        """,
    )
    expect_refusal(run_command("store.prices --list"), "store.prices:5:")
  })
}
