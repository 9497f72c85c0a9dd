// A percentage is never added to an amount, or compared with one.
import server/scenarios { CommandResult }
import ../main { with_tool }
import ../quantities
import ./runs { expect_refusal, list_in_cents }

// A failure shows the file, since it's one of the values that are compared.
fn check_kinds(lets: [Text], line: Str, is_accepted: Bool) {
  lines = ["product a on cents", line] + lets
  result = list_in_cents(lines)
  expect (lines, result.exit_code != 2) == (lines, is_accepted)
  if not is_accepted { expect_refusal(result, "percentage") }
}

test "a scaled percentage isn't added as cents" with scenarios {
  with_tool(() => {
    for price in ["b + uplift / 2", "b + (1 / 2) * uplift", "b * (1 + uplift / 2)"] {
      result =
        list_in_cents(["product a, b on cents", "let uplift = 20%", "b >= 4.00", "a >= {price}"])
      expect_refusal(result, "input:5: a percentage is mixed with an amount")
    }
  })
}

test "a scaled percentage serves wherever a percentage does" with scenarios {
  with_tool(() => {
    expect list_in_cents([
      "product a, b, c, d on cents",
      "let uplift = 20%",
      "let double = 2 * uplift",
      "margin a >= uplift * 1.5 over 1.00",
      "b >= a * (100% + uplift / 2)",
      "margin c >= uplift / 2.50 over 4.60",
      "margin d >= double over 1.20",
    ]) == CommandResult { stdout: "a  1.43\nb  1.58\nc  5.00\nd  2.00\n" }
  })
}

test "a percentage of an amount is an amount" with scenarios {
  with_tool(() => {
    expect list_in_cents([
      "product a, b, c, d on cents",
      "let cost = 2",
      "margin a >= 30% over cost * 110%",
      "b >= a + 2.00 * 10%",
      "c >= 4 * 110% * cost",
      "d >= 3 / 75%",
    ]) == CommandResult { stdout: "a  3.15\nb  3.35\nc  8.80\nd  4.00\n" }

    // A margin takes its share of the price, even of one that's written as a bare number.
    expect list_in_cents(["product a on cents", "margin 2 = 30% over a"])
      == CommandResult { stdout: "a  1.40\n" }
  })
}

test "a percentage and an amount each go only where their kind belongs" (seed: u64) with scenarios {
  with_tool(() => {
    var writer = quantities.Writer.new(seed)
    quantity = writer.quantity()
    (lets, written) = (writer.declarations(), quantity.written)
    for line in [
      "a >= 1.00 + {written}",
      "{written} >= a",
      "margin a >= 30% over {written}",
      "margin {written} >= 30% over a",
    ] {
      check_kinds(lets, line, quantity.is_amount())
    }

    // A margin has to be under 100%, so it's divided by a billion.
    for line in ["let all = 100% + {written}", "margin a >= ({written}) / 1000000000 over 1.00"] {
      check_kinds(lets, line, quantity.is_percentage and not quantity.is_mixed)
    }

    check_kinds(lets, "let unused = {written}", not quantity.is_mixed)
  })
}
