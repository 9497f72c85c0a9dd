// A total can be built up one `let` at a time.
import server/scenarios { CommandResult, run_command, write_file }
import ../main { with_tool }
import ./runs { expect_refusal }

test "a total can be built up a line at a time" with scenarios {
  with_tool(() => {
    var input = "ladder shelf = 0.09 to 99.99 ending 9\nlet t0 = 0\n"
    for at in 0..3 {
      input.add("product p{at} on shelf\nmargin p{at} >= 30% over 1.40\n")
      input.add("let t{at + 1} = t{at} + p{at}\n")
    }

    expect run_command("- --list", input: input + "t3 <= 999999\n")
      == CommandResult { stdout: "p0  2.09\np1  2.09\np2  2.09\n" }
  })
}

test "a total that's added to can still be read by a rule" with scenarios {
  with_tool(() => {
    input = """
      ladder shelf = 0.09 to 9.99 ending 9
      product a, b, c, box on shelf
      let t3 = c + t2 - a
      let t2 = t1 + b
      let t1 = a
      a >= 1.00
      b >= 2.00
      c >= 3.00
      box >= t2 * 90%
      t3 <= 5.00
      """
    stdout = """
      Held back, with the prices that they need:
        a    1.09
        b    2.09
        c    3.09
        box  2.89

      Broken ceilings:
        line 10: t3 <= 5.00

      """
    expect run_command("- --all-conflicts --list", input: input)
      == CommandResult { exit_code: 1, stdout }
  })
}

test "a chain shows each product of a total once, in the order that they're declared"
    with scenarios {
  with_tool(() => {
    input = """
      ladder shelf = 0.49 to 4.99 ending 9
      product p1, p2, p3, p4, p5, p6, p7, p8, p9, box, crate on shelf
      let all = p9 + p8 + p7 + p6 + p5 + p4 + p3 + p2 + p1
      p3 >= 1.00
      box >= all * 50%
      crate >= box + all / 3
      """
    stdout = """
      p1     0.49
      p2     0.49
      p3     1.09
      p4     0.49
      p5     0.49
      p6     0.49
      p7     0.49
      p8     0.49
      p9     0.49
      box    2.59
      crate  4.29

      Why crate is 4.29:
        p3     rises to   1.09  line 4: p3 >= 1.00 (needs 1.00)
        p1     starts at  0.49  the foot of ladder shelf
        p2     starts at  0.49  the foot of ladder shelf
        p4     starts at  0.49  the foot of ladder shelf
        p5     starts at  0.49  the foot of ladder shelf
        p6     starts at  0.49  the foot of ladder shelf
        p7     starts at  0.49  the foot of ladder shelf
        p8     starts at  0.49  the foot of ladder shelf
        p9     starts at  0.49  the foot of ladder shelf
        box    rises to   2.59  line 5: box >= all * 50% (needs 2.51)
        crate  rises to   4.29  line 6: crate >= box + all / 3 (needs 4.26)

      """
    expect run_command("- --why crate", input: input) == CommandResult { stdout }
  })
}

test "a mistake in a total that no rule uses is refused" with scenarios {
  with_tool(() => {
    write_file(
      "store.prices",
      """
        ladder shelf = 0.09 to 9.99 ending 9
        product a, b on shelf
        let t1 = a
        let t2 = t1 + b
        let t3 = t2 + 10%
        t2 <= 5.00
        """,
    )
    expect_refusal(run_command("store.prices --list"), "store.prices:5:")
  })
}
