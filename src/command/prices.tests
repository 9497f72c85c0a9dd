// The settled prices are the lowest that meet every rule.
import server/scenarios { CommandResult, run_command }
import ../auditor
import ../main { with_tool }
import ../model
import ../reader
import ./policies { Count, Policy, check_against_search }
import ./runs { run_file }

// The file is one of the values that are compared, so that a failure shows it.
fn check_file(file: model.File) {
  (lines, result) = (file.inputs(), run_file(file))
  refused_rules = file.refused_rules().map(rule => "    {rule.written()}")
  quoted = result.stderr.lines().filter(line => line.starts_with(" "))
  expect (lines, quoted.join("\n")) == (lines, refused_rules.join("\n"))
  if not refused_rules.is_empty() {
    expect result.exit_code == 2 and result.stdout.is_empty()
    return
  }

  lists = file.lists_that_meet_the_rules()
  expect (lines, result.exit_code) == (lines, if lists.is_empty() { 1 } else { 0 })
  for product in 0..file.ladders.size {
    lowest = lists.map(prices => prices[product]).min() else continue
    expect (lines, result.stdout.lines()[product].words().list().join(" "))
      == (lines, "{model.name_of(product)} {model.dollars(lowest)}")
  }
}

test "the settled list, and the chain behind each price" with scenarios {
  with_tool(() => {
    stdout = """
      store    0.99
      premium  1.49
      mini     0.49

      Why store is 0.99:
        store  rises to  0.99  line 4: margin store >= 30% over beans (needs 0.89)

      Why premium is 1.49:
        store    rises to  0.99  line 4: margin store >= 30% over beans (needs 0.89)
        premium  rises to  1.49  line 5: premium >= store + 0.30 (needs 1.29)

      Why mini is 0.49:
        mini  starts at  0.49  the foot of ladder shelf

      """
    expect run_command("in") == CommandResult { stdout }
  })
}

test "every input of a rule counts" with scenarios {
  with_tool(() => {
    input = """
      ladder shelf = 0.09 to 9.99 ending 9
      product a, b, c, d on shelf
      a >= 1.00
      b >= 1.00
      c >= 1.00
      d >= a + b + c
      """
    expect run_command("- --list", input: input).stdout == "a  1.09\nb  1.09\nc  1.09\nd  3.29\n"
  })
}

test "the list is the lowest that a search finds" (all: List<Policy>, count: Count) with scenarios {
  with_tool(() => {
    check_against_search(all)
    check_against_search(all.first_items(count))  // Long lists nearly always conflict.
  })
}

test "a random file is priced or refused just as the model says" (seed: u64) with scenarios {
  with_tool(() => check_file(model.random_file(seed)))
}

test "from today's prices, a random file is priced just as the model says" (seed: u64)
    with scenarios {
  with_tool(() => {
    for file in [
      model.random_file(seed).with_today(seed),
      auditor.troubled_file(seed).with_today(seed),
    ] {
      check_file(file)
      if file.refused_rules().is_empty() { reader.check_chains(file, run_file(file).stdout) }
    }
  })
}

test "random files settle, conflict and are refused, each often enough" with scenarios {
  with_tool(() => {
    codes = List.filled_by(100, seed => run_file(model.random_file(u64(seed))).exit_code)
    expect [0, 1, 2].all(wanted => codes.count(code => code == wanted) >= 10)
  })
}
