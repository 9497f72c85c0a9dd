// These tests run the real main on a simulated machine.
import server/scenarios { CommandResult, run_command, write_file }

const family = """
  ladder shelf = 0.49 to 4.99 ending .49 or .99
  let beans = 0.62
  product store, premium, mini on shelf
  margin store >= 30% over beans
  premium >= store + 0.30

  """

fn with_tool(scene: fn()) {
  scenarios.run(main, autostart: false, files: [("in", family)], scene)
}

fn run_with(more_lines: Str) -> CommandResult { run_command("-", input: family + more_lines) }

fn refused(message: Str) -> CommandResult { CommandResult { exit_code: 2, stderr: message } }

test "the settled list, and the chain behind each price" with scenarios {
  with_tool(() => {
    stdout = """
      store    0.99
      premium  1.49
      mini     0.49

      Why store is 0.99:
        store  rises to  0.99  line 4: margin store >= 30% over beans (needs 0.89)

      Why premium is 1.49:
        store    rises to  0.99  line 4: margin store >= 30% over beans (needs 0.89)
        premium  rises to  1.49  line 5: premium >= store + 0.30 (needs 1.29)

      Why mini is 0.49:
        mini  starts at  0.49  the foot of ladder shelf

      """
    expect run_command("in") == CommandResult { stdout }
  })
}

test "a rule's ceiling breaks" with scenarios {
  with_tool(() => {
    stdout = """
      No prices meet every rule. This ceiling breaks:
        line 6: premium + mini < 1.98

      The chain that broke it:
        store    rises to   0.99  line 4: margin store >= 30% over beans (needs 0.89)
        premium  rises to   1.49  line 5: premium >= store + 0.30 (needs 1.29)
        mini     starts at  0.49  the foot of ladder shelf

      """
    expect run_with("premium + mini < 1.98") == CommandResult { exit_code: 1, stdout }
    expect run_with("premium + mini <= 1.98").exit_code == 0
  })
}

test "the top of a ladder is a ceiling" with scenarios {
  with_tool(() => {
    stdout = """
      No prices meet every rule. This ceiling breaks:
        mini is on ladder shelf, which stops at 4.99

      The chain that broke it:
        store    rises to  0.99  line 4: margin store >= 30% over beans (needs 0.89)
        premium  rises to  1.49  line 5: premium >= store + 0.30 (needs 1.29)
        mini     needs     5.96  line 6: mini >= premium * 4

      """
    expect run_with("mini >= premium * 4") == CommandResult { exit_code: 1, stdout }
  })
}

const runaway = """
  ladder cents = 0.00 to 100.00 by 0.01
  product a, b on cents
  a > b
  b > a
  a <= 10.00
  """

test "a loop that runs away stops at the first ceiling, and its middle is skipped" with scenarios {
  with_tool(() => {
    stdout = """
      No prices meet every rule. This ceiling breaks:
        line 5: a <= 10.00

      The chain that broke it:
        b  starts at   0.00  the foot of ladder cents
        a  rises to    0.01  line 3: a > b (needs 0.01)
        b  rises to    0.02  line 4: b > a (needs 0.02)
        a  rises to    0.03  line 3: a > b (needs 0.03)
        b  rises to    0.04  line 4: b > a (needs 0.04)
        a  rises to    0.05  line 3: a > b (needs 0.05)
        b  rises to    0.06  line 4: b > a (needs 0.06)
        a  rises to    0.07  line 3: a > b (needs 0.07)
        b  rises to    0.08  line 4: b > a (needs 0.08)
        b  climbs to   9.94  ... by 493 more pushes round a loop
        a  rises to    9.95  line 3: a > b (needs 9.95)
        b  rises to    9.96  line 4: b > a (needs 9.96)
        a  rises to    9.97  line 3: a > b (needs 9.97)
        b  rises to    9.98  line 4: b > a (needs 9.98)
        a  rises to    9.99  line 3: a > b (needs 9.99)
        b  rises to   10.00  line 4: b > a (needs 10.00)
        a  rises to   10.01  line 3: a > b (needs 10.01)

      """
    expect run_command("-", input: runaway) == CommandResult { exit_code: 1, stdout }
  })
}

test "input that's refused prints no prices" with scenarios {
  with_tool(() => {
    expect run_with("store >= 3.00 - mini\nmini >= 1 / 0") == refused("""
      standard input:6: this rule could push downward: as mini rises, it asks less of store
          store >= 3.00 - mini
      standard input:7: this divides by zero
          mini >= 1 / 0

      """)

    expect run_command("-", input: "")
      == refused("standard input: there are no products to price\n")
    expect run_command("missing") == refused("prices: missing: no such file or folder\n")
    write_file("binary", [0xff])
    expect run_command("binary") == refused("binary: this isn't UTF-8 text\n")
    expect run_command("").exit_code == 2
  })
}
