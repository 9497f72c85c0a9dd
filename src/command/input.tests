// How a file is read, and what's printed if it's refused.
import random
import server/scenarios { CommandResult, run_command, write_file }
import ../main { with_tool }
import ../model
import ./runs { expect_refusal, refused, run_with }

const beans: [u8] = embed "../../examples/beans.prices"

// All that Unicode says must end a line. Any of them can arrive in text that's pasted.
const line_breaks: List<Text> = [
  "\n",
  "\r\n",
  "\r",
  "\u{b}",
  "\u{c}",
  "\u{85}",
  "\u{2028}",
  "\u{2029}",
]

test "input that's refused prints no prices" with scenarios {
  with_tool(() => {
    expect run_with("store >= 3.00 - mini\nmini >= 1 / 0") == refused("""
      standard input:6: this rule could push downward: as mini rises, it asks less of store
          store >= 3.00 - mini
      standard input:7: this divides by zero
          mini >= 1 / 0

      """)

    expect run_command("-", input: "")
      == refused("standard input: there are no products to price\n")
    expect run_command("missing") == refused("prices: missing: no such file or folder\n")
    write_file("binary", [0xff])
    expect run_command("binary") == refused("binary: this isn't UTF-8 text\n")
    expect run_command("").exit_code == 2
  })
}

test "an ending of 0.99 doesn't skip nine dollars in ten" with scenarios {
  with_tool(() => {
    input = "ladder shelf = 0.49 to 29.99 ending 0.49 or 0.99\nproduct a on shelf\na >= 1.50\n"
    write_file("shop.prices", input)
    expect_refusal(run_command("shop.prices --list"), "shop.prices:1: write `.49`")
    expect run_command("- --list", input: input.replace("0.49 or 0.99", ".49 or .99"))
      == CommandResult { stdout: "a  1.99\n" }
  })
}

test "a comment doesn't hide the rules after a carriage return" with scenarios {
  with_tool(() => {
    result = run_with("# From the buyer's old Mac\rmini >= 2.00\r")
    expect result.stdout.lines()[2] == "mini     2.49"
  })
}

test "neither comments nor the way that lines end change the answer" (seed: u64) with scenarios {
  with_tool(() => {
    var rng = random.new(seed), input = ""
    lines = model.random_file(seed).lines()
    for line in lines {
      comment = ["", "#", " # p0 >= 99 # é"][rng.below(3)]
      input.add(line + comment + line_breaks[rng.below(line_breaks.size)])
    }

    expect run_command("-", input: input) == run_command("-", input: lines.join("\n"))
  })
}

// This changes one byte of the example, or cuts it off there.
test "damaged input is priced or refused" (position: u16, new_byte: u8?) with scenarios {
  var input = copy beans
  at = Int(position) % input.size
  if new_byte is some(byte) { input[at] = byte } else { input.truncate(at) }
  with_tool(() => {
    write_file("damaged", input)
    result = run_command("damaged")
    expect result.exit_code <= 2
    expect (result.exit_code == 2) == result.stdout.is_empty()
    expect (result.exit_code == 2) != result.stderr.is_empty()
  })
}
