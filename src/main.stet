import cli
import io
import system { Stdout }
import ./history { Detail }
import ./lines { Refusal }
import ./loader
import ./report
import ./sheet { Sheet }
import ./solver
import ./survey { Survey }
import ./today

table Exit    | code: u8 {
  settled     | 0
  conflict    | 1
  refused     | 2
  lost_output | 101
  closed_pipe | 141
}

// Finds the lowest permitted prices that meet every rule in a pricing file.
data Options {
  file: cli.FileOrDash,  // the pricing file, or - for standard input
  set: List<Text>,       // try another value for one of the file's lets, such as a cost
  today: cli.File?,      // start from the shelf prices in this file, and cut none of them
  list: Bool,            // print the settled list without its chains
  why: List<Text>,       // print the chain behind only this product
  every_push: Bool,      // don't skip the middle of a long loop
  all_conflicts: Bool,   // show every conflict, and price the rest of the store
} where not list or why.is_empty(), "--list leaves out the chains that --why asks for"

Options is cli.Cli {
  file as "FILE", set as "--set NAME=VALUE", today as "--today LIST", why as "--why PRODUCT"
}

fn main() -> u8 {
  // Exit code 0 or 1 means that all of the output was written.
  claim if result <= 1 { last Stdout.flush returned :done }
  claim before Console.print(_) { Stdout.flush never called }
  claim never uses Stdout except [Console.print, Stdout.flush, cli.read, cli.report]

  code = run(read_options()).code catch e { cli.report(e) }

  // The runtime only looks for lost output if main returns 0.
  match Stdout.flush() {
    :done => code
    :failed(:closed) => Exit.closed_pipe.code
    :failed(_) =>
      io.report(Exit.lost_output.code, "The program couldn't write its standard output.")
  }
}

// Flags and lists can still be repeated, which leaves only --today to be given twice.
fn read_options() -> Options {
  cli.read<Options>("prices", reject_repeats: true) catch cli.Error { reason: :repeated, .. } {
    fail cli.invalid("prices", "--today takes one list, so join the lists into one")
  }
}

fn run(options: Options) -> Exit {
  sheet = load(options) catch Refused(refused) { return refuse(refused.message) }
  named = products_named(sheet, options.why) catch UnknownProduct(unknown) {
    return refuse("prices: --why: there's no product named {unknown.name}")
  }

  if options.all_conflicts {
    return print_survey(sheet, survey.of(sheet, options.detail()), named, options)
  }

  var outcome = solver.settle(sheet, options.detail())
  if outcome.conflict is some(conflict) {
    print(report.first_conflict(sheet, conflict, outcome.climb.chain_to(sheet, conflict)))
    return :conflict
  }

  print_survey(sheet, survey.of_settled(take outcome.climb), named, options)
}

data Refused { message: Text }

// Mistakes in the pricing file come before any in today's list.
fn load(options: Options) -> Sheet {
  file = options.file.file()
  sheet = loader.load(read_text(file), options.set) catch Refusal(refusal) {
    fail Refused { message: explain(refusal, name_of(file)) }
  }

  list = options.today else return sheet
  today.load(read_text(list), sheet) catch Refusal(refusal) {
    fail Refused { message: explain(refusal, name_of(list)) }
  }
}

fn read_text(file: cli.File?) -> Text {
  bytes = io.reader_or_stdin(file?.path()).read_all() catch e {
    fail Refused { message: "prices: {e.unquoted()}" }
  }

  bytes.into_text() else fail Refused { message: "{name_of(file)}: this isn't UTF-8 text" }
}

fn name_of(file: cli.File?) -> Text { file?.text() else "standard input" }

fn Options.detail(self) -> Detail {
  if @every_push { :every_push } else { :ends_of_loops }
}

data UnknownProduct { name: Text }

fn products_named(sheet: Sheet, names: [Text]) -> List<Size> {
  names.map(name => {
    sheet.products.find_where(product => product.name == name) else fail UnknownProduct { name }
  })
}

fn print_survey(sheet: Sheet, take found: Survey, named: [Size], options: Options) -> Exit {
  print(report.summary(sheet, found))
  if not options.list {
    for conflict in copy found.broken {
      print("\n" + report.why_broken(sheet, edit found, conflict))
    }

    for product in if named.is_empty() { found.cleared() } else { named } {
      print("\n" + report.why_priced(sheet, edit found, product))
    }
  }

  if found.broken.is_empty() { :settled } else { :conflict }
}

fn print(lines: Str) { Console.print(lines.trim_suffix("\n")) }

fn explain(refusal: Refusal, file_name: Str) -> Text {
  match refusal {
    :no_products => "{file_name}: there are no products to price"
    :bad_change(change, message) => "prices: --set {change}: {message}"
    :bad_lines(lines) => lines
      .map(bad => "{file_name}:{bad.line.number}: {bad.message}\n    {bad.line.text}")
      .join("\n")
  }
}

fn refuse(message: Str) -> Exit {
  io.print_error(message)
  :refused
}
