// --all-conflicts shows every conflict, and prices the rest of the store.
import server/scenarios { CommandResult, run_command, write_file }
import ../auditor
import ../main { with_tool }
import ../model
import ./runs { expect_refusal, run_file, survey_file }
import ./stores { groceries }

test "--all-conflicts shows each conflict, and prices the rest" with scenarios {
  with_tool(() => {
    stdout = """
      milk  1.19

      Held back, with the prices that they need:
        can      1.09
        premium  1.49
        rice     2.09

      Broken ceilings:
        line 9: premium <= 1.29
        line 8: rice <= 1.99

      The chain that broke line 9:
        can      rises to  1.09  line 5: margin can >= 30% over beans (needs 1.00)
        premium  rises to  1.49  line 6: premium >= can + 0.40 (needs 1.49)

      The chain that broke line 8:
        rice  rises to  2.09  line 7: margin rice >= 25% over 1.50 (needs 2.00)

      Why milk is 1.19:
        milk  rises to  1.19  line 4: margin milk >= 20% over 0.90 (needs 1.13)

      """
    expect run_command("- --all-conflicts --set beans=0.70", input: groceries)
      == CommandResult { exit_code: 1, stdout }
  })
}

test "a broken ceiling's chain goes on to the price that's needed" with scenarios {
  with_tool(() => {
    input = """
      ladder shelf = 0.49 to 4.99 ending 9
      product a, b on shelf
      a = b
      margin a >= 30% over 1.00
      margin b >= 30% over 2.00
      a <= 1.29
      """
    stdout = """
      Held back, with the prices that they need:
        a  2.89
        b  2.89

      Broken ceilings:
        line 6: a <= 1.29

      The chain that broke line 6:
        b  rises to  2.89  line 5: margin b >= 30% over 2.00 (needs 2.86)
        a  rises to  2.89  line 3: a = b (needs 2.89)

      """
    expect run_command("- --all-conflicts", input: input) == CommandResult { exit_code: 1, stdout }
  })
}

test "a broken ladder leaves products unpriced and ceilings unchecked" with scenarios {
  with_tool(() => {
    input = """
      ladder shelf = 0.49 to 4.99 ending 9
      product can, pack, crate, milk, tea on shelf
      can >= 1.45
      pack >= can * 350%
      pack >= can * 4
      crate >= pack * 2
      milk >= 1.10
      pack + milk <= 9.00
      """
    stdout = """
      tea  0.49

      Held back, with the prices that they need:
        can        1.49
        pack   no price
        crate  no price
        milk       1.19

      Broken ceilings:
        pack is on ladder shelf, which stops at 4.99

      Unchecked ceilings:
        line 8: pack + milk <= 9.00

      The chain that took pack off its ladder:
        can   rises to  1.49  line 3: can >= 1.45 (needs 1.45)
        pack  needs     5.96  line 5: pack >= can * 4

      crate has no price.

      Why can needs 1.49:
        can  rises to  1.49  line 3: can >= 1.45 (needs 1.45)

      """
    expect run_command("- --all-conflicts --why crate --why can", input: input)
      == CommandResult { exit_code: 1, stdout }
  })
}

test "a ceiling only holds back the families that it reads" with scenarios {
  with_tool(() => {
    input = """
      ladder shelf = 0.49 to 4.99 ending 9
      product bread, jam, eggs, milk, tea on shelf
      bread >= 1.50
      jam >= 2.00
      eggs >= 3.00
      tea = 1.00
      eggs + milk - milk < 3.09
      jam <= 1.99
      jam + eggs <= 5.00
      bread + jam <= 4.00
      """
    stdout = """
      bread  1.59
      milk   0.49

      Held back, with the prices that they need:
        jam   2.09
        eggs  3.09
        tea   1.09

      Broken ceilings:
        line 9: jam + eggs <= 5.00
        line 8: jam <= 1.99
        line 7: eggs + milk - milk < 3.09
        line 6: tea = 1.00

      """
    expect run_command("- --all-conflicts --list", input: input)
      == CommandResult { exit_code: 1, stdout }
  })
}

test "a loop that runs off its ladder is reported once" with scenarios {
  with_tool(() => {
    input = """
      ladder shelf = 0.49 to 4.99 ending 9
      ladder tall = 0.50 to 20.00 by 0.10
      product base, big on tall
      product small, salt, gum on shelf
      base >= 1.00
      big >= base
      small >= big + 0.10
      big >= small
      small <= 2.00
      gum <= 0.39
      """
    stdout = """
      salt  0.49

      Held back, with the prices that they need:
        base       1.00
        big    no price
        small  no price
        gum        0.49

      Broken ceilings:
        small is on ladder shelf, which stops at 4.99
        line 10: gum <= 0.39

      Unchecked ceilings:
        line 9: small <= 2.00

      """
    expect run_command("- --list --all-conflicts", input: input)
      == CommandResult { exit_code: 1, stdout }
  })
}

test "--all-conflicts changes nothing if there's no conflict" with scenarios {
  with_tool(() => {
    input = groceries.replace("rice <= 1.99", "rice <= 2.09")
    stdout = """
      milk     1.19
      can      0.79
      premium  1.19
      rice     2.09

      Why premium is 1.19:
        can      rises to  0.79  line 5: margin can >= 30% over beans (needs 0.75)
        premium  rises to  1.19  line 6: premium >= can + 0.40 (needs 1.19)

      """
    expect run_command("- --all-conflicts --why premium", input: input) == CommandResult { stdout }
  })
}

test "--all-conflicts only changes what's printed for a conflict" (seed: u64) with scenarios {
  with_tool(() => {
    for file in [model.random_file(seed), auditor.troubled_file(seed)] {
      (first, all) = (run_file(file), run_file(file, "--all-conflicts"))
      expect (file.lines(), all.exit_code) == (file.lines(), first.exit_code)
      if first.exit_code != 1 { expect all == first }
    }
  })
}

test "--all-conflicts refuses what's refused without it" with scenarios {
  with_tool(() => {
    write_file("store.prices", groceries + "milk + rice >= 5.00\n")
    expect_refusal(run_command("store.prices --all-conflicts"), "store.prices:10")
    expect_refusal(
      run_command("- --all-conflicts --why beans", input: groceries),
      "no product named",
    )
    expect_refusal(run_command("in --all-conflicts --list --why mini"), "--list leaves out")
  })
}

test "--all-conflicts prints just what the model says" (seed: u64) with scenarios {
  with_tool(() => {
    file = auditor.troubled_file(seed)
    result = survey_file(file)
    auditor.check(file, result.stdout, result.exit_code)
  })
}

test "troubled files have each kind of trouble often enough" with scenarios {
  with_tool(() => {
    results = List.filled_by(100, seed => survey_file(auditor.troubled_file(u64(seed))))
    for words in ["broke line", "off its ladder", "Unchecked", "Why p0 is", "Why p0 needs"] {
      count = results.count(result => result.exit_code == 1 and result.stdout.contains(words))
      expect (words, count >= 10) == (words, true)
    }
  })
}
