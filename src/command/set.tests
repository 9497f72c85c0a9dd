// --set tries another value for a `let`, of the same kind.
import server/scenarios { CommandResult, run_command }
import ../main { with_tool }
import ../quantities
import ./runs { expect_refusal, list_in_cents, refused }
import ./stores { family }

test "--set tries another cost" with scenarios {
  with_tool(() => {
    expect run_command("in --set beans=0.70")
      == run_command("-", input: family.replace("0.62", "0.70"))
    expect run_command("in --list --set beans=9 --set beans=0.62*120%")
      == CommandResult { stdout: "store    1.49\npremium  1.99\nmini     0.49\n" }
    expect run_command("in --set store=1")
      == refused("prices: --set store=1: the file has no `let store`\n")
    expect run_command("in --set beans")
      == refused("prices: --set beans: expected `=` at the end\n")
    expect run_command("in --set beans=1/0")
      == refused("in:2: this divides by zero\n    --set beans=1/0\n")
  })
}

test "--set doesn't turn a percentage into a number, or back" with scenarios {
  with_tool(() => {
    markup: List<Text> = ["product a, b on cents", "let rate = 120%", "b >= 0.50", "a >= b * rate"]
    for value in ["130", "1.3"] {
      expect_refusal(list_in_cents(markup, "--set rate={value}"), "input:3: rate is a percentage")
    }

    pack: List<Text> = [
      "product pack on cents",
      "let cost = 0.60",
      "let count = 4",
      "margin pack >= 30% over count * cost",
    ]
    expect_refusal(list_in_cents(pack, "--set cost=112%"), "input:3: cost isn't a percentage")
  })
}

test "only the last value that --set gives is judged" with scenarios {
  with_tool(() => {
    input = """
      ladder fives = 0.99, 1.99 to 29.99 ending 4.99 or 9.99
      ladder tens = 0.99 to 30.99 by 10.00
      ladder round = 0.50 to 9.00 ending .00
      product a on fives
      product b on tens
      product c on round
      let cost = 0.60
      let rate = 120%
      a >= cost
      b >= a * rate
      c >= cost * 150%
      """
    expect run_command("- --list --set rate=130 --set cost=1 --set rate=130%", input: input)
      == CommandResult { stdout: "a   4.99\nb  10.99\nc   2.00\n" }
    expect_refusal(run_command("- --set rate=130% --set rate=130", input: input), "rate is a")
  })
}

test "--set acts as an edit of the file, unless the kind would change" (seed: u64) with scenarios {
  with_tool(() => {
    var writer = quantities.Writer.new(seed)
    (before, ignored, after) = (writer.unmixed(), writer.unmixed(), writer.unmixed())

    // The rule takes either kind. The blame belongs to `tried`, and not to the lets that use it.
    start = writer.declarations() + [
      "product a on cents",
      "a >= 1.00 * same",
      "let same = tried",
      "let total = tried + {before.written}",
    ]
    lines = start + ["let tried = {before.written}"]
    options = "--set same=tried --set tried={ignored.written} --set tried={after.written}"
    result = list_in_cents(lines, options)
    if before.is_percentage == after.is_percentage {
      expect (lines, options, result)
        == (lines, options, list_in_cents(start + ["let tried = {after.written}"]))
    } else {
      expect (lines, options, result.exit_code) == (lines, options, 2)
      expect_refusal(result, "input:{lines.size + 1}: tried is")
    }
  })
}
