// These tests run the real main on a simulated machine.
import server/scenarios { CommandResult, run_command, write_file }

const family = """
  ladder shelf = 0.49 to 4.99 ending .49 or .99
  let beans = 0.62
  product store, premium, mini on shelf
  margin store >= 30% over beans
  premium >= store + 0.30

  """

fn with_tool(scene: fn()) {
  scenarios.run(main, autostart: false, files: [("in", family)], scene)
}

fn run_with(more_lines: Str) -> CommandResult { run_command("-", input: family + more_lines) }

fn refused(message: Str) -> CommandResult { CommandResult { exit_code: 2, stderr: message } }

test "the settled list" with scenarios {
  with_tool(() => {
    expect run_command("in")
      == CommandResult { stdout: "store    0.99\npremium  1.49\nmini     0.49\n" }
  })
}

test "a rule's ceiling breaks" with scenarios {
  with_tool(() => {
    stdout = """
      No prices meet every rule. This ceiling breaks:
        line 6: premium <= 1.48

      """
    expect run_with("premium <= 1.48") == CommandResult { exit_code: 1, stdout }
    expect run_with("premium <= 1.49").exit_code == 0
  })
}

test "the top of a ladder is a ceiling" with scenarios {
  with_tool(() => {
    stdout = """
      No prices meet every rule. This ceiling breaks:
        ladder shelf stops at 4.99, and mini needs 5.96

      """
    expect run_with("mini >= premium * 4") == CommandResult { exit_code: 1, stdout }
  })
}

test "input that's refused prints no prices" with scenarios {
  with_tool(() => {
    expect run_with("store >= 3.00 - mini\nmini >= 1 / 0") == refused("""
      standard input:6: this rule could push downward: as mini rises, it asks less of store
          store >= 3.00 - mini
      standard input:7: this divides by zero
          mini >= 1 / 0

      """)

    expect run_command("-", input: "")
      == refused("standard input: there are no products to price\n")
    expect run_command("missing") == refused("prices: missing: no such file or folder\n")
    write_file("binary", [0xff])
    expect run_command("binary") == refused("binary: this isn't UTF-8 text\n")
    expect run_command("").exit_code == 2
  })
}
