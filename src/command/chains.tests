// A chain shows what really happened, and only skips the middle of a loop.
import server/scenarios { CommandResult, run_command }
import ../main { with_tool }
import ../model
import ../reader
import ./runs { run_file }
import ./stores { runaway }

test "each printed push follows from its rule and the rows above it" (seed: u64) with scenarios {
  with_tool(() => {
    var file = model.random_file(seed)
    refused_rules = file.refused_rules()
    file.rules.retain(rule => not refused_rules.has(rule))
    reader.check_chains(file, run_file(file).stdout)
  })
}

test "a loop that runs away stops at the first ceiling, and its middle is skipped" with scenarios {
  with_tool(() => {
    stdout = """
      No prices meet every rule. This ceiling breaks:
        line 5: a <= 10.00

      The chain that broke it:
        b  starts at   0.00  the foot of ladder cents
        a  rises to    0.01  line 3: a > b (needs 0.01)
        b  rises to    0.02  line 4: b > a (needs 0.02)
        a  rises to    0.03  line 3: a > b (needs 0.03)
        b  rises to    0.04  line 4: b > a (needs 0.04)
        a  rises to    0.05  line 3: a > b (needs 0.05)
        b  rises to    0.06  line 4: b > a (needs 0.06)
        a  rises to    0.07  line 3: a > b (needs 0.07)
        b  rises to    0.08  line 4: b > a (needs 0.08)
        a  climbs to   9.93  ... by 493 more pushes round a loop
        b  rises to    9.94  line 4: b > a (needs 9.94)
        a  rises to    9.95  line 3: a > b (needs 9.95)
        b  rises to    9.96  line 4: b > a (needs 9.96)
        a  rises to    9.97  line 3: a > b (needs 9.97)
        b  rises to    9.98  line 4: b > a (needs 9.98)
        a  rises to    9.99  line 3: a > b (needs 9.99)
        b  rises to   10.00  line 4: b > a (needs 10.00)
        a  rises to   10.01  line 3: a > b (needs 10.01)

      """
    expect run_command("-", input: runaway) == CommandResult { exit_code: 1, stdout }
  })
}

test "of a product's nine pushes, only the fifth is skipped, and none with --every-push"
    with scenarios {
  with_tool(() => {
    input = """
      ladder cents = 0.00 to 1.00 by 0.01
      product a, b on cents
      a > b
      b > a
      a <= 0.16
      """
    short = """
      No prices meet every rule. This ceiling breaks:
        line 5: a <= 0.16

      The chain that broke it:
        b  starts at  0.00  the foot of ladder cents
        a  rises to   0.01  line 3: a > b (needs 0.01)
        b  rises to   0.02  line 4: b > a (needs 0.02)
        a  rises to   0.03  line 3: a > b (needs 0.03)
        b  rises to   0.04  line 4: b > a (needs 0.04)
        a  rises to   0.05  line 3: a > b (needs 0.05)
        b  rises to   0.06  line 4: b > a (needs 0.06)
        a  rises to   0.07  line 3: a > b (needs 0.07)
        b  rises to   0.08  line 4: b > a (needs 0.08)
        a  climbs to  0.09  ... by 1 more push round a loop
        b  rises to   0.10  line 4: b > a (needs 0.10)
        a  rises to   0.11  line 3: a > b (needs 0.11)
        b  rises to   0.12  line 4: b > a (needs 0.12)
        a  rises to   0.13  line 3: a > b (needs 0.13)
        b  rises to   0.14  line 4: b > a (needs 0.14)
        a  rises to   0.15  line 3: a > b (needs 0.15)
        b  rises to   0.16  line 4: b > a (needs 0.16)
        a  rises to   0.17  line 3: a > b (needs 0.17)

      """
    whole = """
      No prices meet every rule. This ceiling breaks:
        line 5: a <= 0.16

      The chain that broke it:
        b  starts at  0.00  the foot of ladder cents
        a  rises to   0.01  line 3: a > b (needs 0.01)
        b  rises to   0.02  line 4: b > a (needs 0.02)
        a  rises to   0.03  line 3: a > b (needs 0.03)
        b  rises to   0.04  line 4: b > a (needs 0.04)
        a  rises to   0.05  line 3: a > b (needs 0.05)
        b  rises to   0.06  line 4: b > a (needs 0.06)
        a  rises to   0.07  line 3: a > b (needs 0.07)
        b  rises to   0.08  line 4: b > a (needs 0.08)
        a  rises to   0.09  line 3: a > b (needs 0.09)
        b  rises to   0.10  line 4: b > a (needs 0.10)
        a  rises to   0.11  line 3: a > b (needs 0.11)
        b  rises to   0.12  line 4: b > a (needs 0.12)
        a  rises to   0.13  line 3: a > b (needs 0.13)
        b  rises to   0.14  line 4: b > a (needs 0.14)
        a  rises to   0.15  line 3: a > b (needs 0.15)
        b  rises to   0.16  line 4: b > a (needs 0.16)
        a  rises to   0.17  line 3: a > b (needs 0.17)

      """
    expect run_command("-", input: input) == CommandResult { exit_code: 1, stdout: short }
    expect run_command("- --every-push", input: input)
      == CommandResult { exit_code: 1, stdout: whole }
  })
}

test "--every-push shows the whole of a loop" with scenarios {
  with_tool(() => {
    chain = run_command("- --every-push", input: runaway).stdout
    expect chain.count("rises to") == 1001 and not chain.contains("climbs")
  })
}

test "--all-conflicts skips the middle of a loop, but not with --every-push" with scenarios {
  with_tool(() => {
    short = run_command("- --all-conflicts", input: runaway).stdout
    expect short.count("rises to") == 16 and short.count("climbs to") == 1
    expect short.ends_with("  a  needs      100.01  line 3: a > b\n")
    whole = run_command("- --all-conflicts --every-push", input: runaway).stdout
    expect whole.count("rises to") == 10_000 and not whole.contains("climbs")
  })
}

test "a loop's chain starts from the cost that set it off" with scenarios {
  with_tool(() => {
    input = """
      ladder shelf = 0.09 to 9.99 ending 9
      product own, brand on shelf
      margin own >= 30% over 0.50
      margin own >= 30% over 0.60
      margin own >= 30% over 0.70
      margin own >= 30% over 0.80
      margin own >= 30% over 1.40
      brand >= own + 0.30
      own >= brand * 95%
      """
    margins =
      run_command("- --why own", input: input).stdout.lines().filter(row => row.contains("margin"))
    expect margins == ["  own    rises to   2.09  line 7: margin own >= 30% over 1.40 (needs 2.00)"]
  })
}
