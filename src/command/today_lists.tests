// Which lists --today refuses. None that it's given is ever dropped.
import server/scenarios { CommandResult, run_command, write_file }
import ../main { with_tool }
import ./runs { expect_refusal, refused, run_today }
import ./stores { cans }

const cans_and_packs = """
  ladder shelf = 0.49 to 4.99 ending 9
  let beans = 0.60
  product can, pack on shelf
  margin can >= 30% over beans
  margin pack >= 20% over 4 * beans
  """

fn write_store_and_lists() {
  write_file("store.prices", cans_and_packs)
  write_file("packs.txt", "pack 3.09\n")
  write_file("cans.txt", "can 0.89\n")
  write_file("all.txt", "pack 3.09\ncan 0.89\n")
}

// An option, and the lowest prices for can and pack that whoever gives it would accept.
table Choice | written: Str        | can: Str = "0.00" | pack: Str = "0.00" | is_list: Bool = false {
  cans       | "--today cans.txt"  | "0.89"            | _                  | true
  packs      | "--today=packs.txt" | _                 | "3.09"             | true
  both       | "--today all.txt"   | "0.89"            | "3.09"             | true
  dip        | "--set beans=0.40"
  why        | "--why can"
  survey     | "--all-conflicts"
}

test "a list that's wrong, or can't be read, is refused" with scenarios {
  with_tool(() => {
    expect run_today("can 0.99\nbeans 0.69\n")
      == refused("today.txt:2: there's no product named beans\n    beans 0.69\n")
    expect_refusal(run_today("can 0.99\ntea 0.59\ncan 0.99\n"), "today.txt:3: can is listed twice")
    expect_refusal(run_today("\ncan 99\n"), "today.txt:2: `99` isn't a price")
    expect run_command("in --today missing") == refused("prices: missing: no such file or folder\n")
    write_file("binary", [0xff])
    expect run_command("in --today binary") == refused("binary: this isn't UTF-8 text\n")
    expect_refusal(run_command("in --today -"), "--today")
  })
}

test "mistakes in the pricing file come before those in the list" with scenarios {
  with_tool(() => {
    expected = refused("store.prices:7: this divides by zero\n    tea >= 1 / 0\n")
    expect run_today("can 99", file: cans + "tea >= 1 / 0") == expected
    expect run_command("store.prices --today missing") == expected
  })
}

test "a second --today is refused, even for the same list" with scenarios {
  with_tool(() => {
    write_store_and_lists()
    refusal = refused("prices: --today takes one list, so join the lists into one (see --help)\n")
    expect run_command("store.prices --set beans=0.40 --today packs.txt --today cans.txt --list")
      == refusal
    expect run_command("store.prices --today=all.txt --all-conflicts --today all.txt") == refusal
    expect run_command("store.prices --set beans=0.90 --today all.txt --set beans=0.40 --list")
      == CommandResult { stdout: "can   0.89\npack  3.09\n" }
  })
}

test "whatever the options, no price in a list that's given is cut" (choices: List<Choice>)
    with scenarios {
  with_tool(() => {
    write_store_and_lists()
    for count in 0..=min(choices.size, 6) {
      given = choices[..count]
      result = run_command("store.prices " + given.map(choice => choice.written).join(" "))
      if result.exit_code == 0 {
        [_, can, _, pack, ..] = result.stdout.words().list() else panic("both have prices")
        expect given.all(choice => can >= choice.can and pack >= choice.pack)
      } else {
        expect_refusal(result, "--today")
      }

      expect (result.exit_code == 0) == (given.count(choice => choice.is_list) <= 1)
    }
  })
}
