// These tests, and those in command/, run the real main on a simulated machine. That folder has a
// file for each rule or option.
import server/scenarios { CommandResult, run_command, write_file }
import ./command/runs { refused }
import ./command/stores { family, runaway }

// The machine starts with one file, `in`, which holds `family`.
pub fn with_tool(scene: fn()) {
  scenarios.run(main, autostart: false, files: [("in", family)], scene)
}

test "--list and --why choose the chains" with scenarios {
  with_tool(() => {
    list = "store    0.99\npremium  1.49\nmini     0.49\n"
    chain = "Why mini is 0.49:\n  mini  starts at  0.49  the foot of ladder shelf\n"
    expect run_command("in --list") == CommandResult { stdout: list }
    expect run_command("in --why mini") == CommandResult { stdout: "{list}\n{chain}" }
    expect run_command("in --why mini --why store").stdout.count("Why") == 2
    expect run_command("in --why beans")
      == refused("prices: --why: there's no product named beans\n")
    expect run_command("in --list --why mini").exit_code == 2
    expect run_command("- --list", input: runaway) == run_command("-", input: runaway)
  })
}

test "--why prints its chains in the order that they're asked for, even twice" with scenarios {
  with_tool(() => {
    input = """
      ladder shelf = 0.49 to 4.99 ending 9
      product can, premium, tea on shelf
      premium >= can + 0.40
      """
    stdout = """
      can      1.09
      premium  1.49
      tea      0.49

      Why tea is 0.49:
        tea  starts at  0.29  today's price
        tea  rises to   0.49  the next price on ladder shelf

      Why premium is 1.49:
        can      starts at  1.00  today's price
        can      rises to   1.09  the next price on ladder shelf
        premium  rises to   1.49  line 3: premium >= can + 0.40 (needs 1.49)

      Why tea is 0.49:
        tea  starts at  0.29  today's price
        tea  rises to   0.49  the next price on ladder shelf

      """
    write_file("today.txt", "can 1.00\ntea 0.29\n")
    expect run_command("- --today today.txt --why tea --why premium --why tea", input: input)
      == CommandResult { stdout }
  })
}
