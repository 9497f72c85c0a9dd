// These tests, and those in command/, run the real main on a simulated machine. That folder has a
// file for each rule or option.
import server/scenarios { CommandResult, run_command }
import ./command/runs { refused }
import ./command/stores { family, runaway }

// The machine starts with one file, `in`, which holds `family`.
pub fn with_tool(scene: fn()) {
  scenarios.run(main, autostart: false, files: [("in", family)], scene)
}

test "--list and --why choose the chains" with scenarios {
  with_tool(() => {
    list = "store    0.99\npremium  1.49\nmini     0.49\n"
    chain = "Why mini is 0.49:\n  mini  starts at  0.49  the foot of ladder shelf\n"
    expect run_command("in --list") == CommandResult { stdout: list }
    expect run_command("in --why mini") == CommandResult { stdout: "{list}\n{chain}" }
    expect run_command("in --why mini --why store").stdout.count("Why") == 2
    expect run_command("in --why beans")
      == refused("prices: --why: there's no product named beans\n")
    expect run_command("in --list --why mini").exit_code == 2
    expect run_command("- --list", input: runaway) == run_command("-", input: runaway)
  })
}
