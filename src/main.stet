import cli
import io
import ./loader { Refusal }
import ./report
import ./sheet { Sheet }
import ./solver

table Exit | code: u8 {
  settled  | 0
  conflict | 1
  refused  | 2
}

// Finds the lowest permitted prices that meet every rule in a pricing file.
data Options {
  file: cli.FileOrDash,  // the pricing file, or - for standard input
}

Options is cli.Cli { file as "FILE" }

fn main() -> u8 {
  options = cli.read<Options>("prices") catch e { return cli.report(e) }
  run(options).code
}

fn run(options: Options) -> Exit {
  name = if options.file.file() is some(file) { file.text() } else { "standard input" }
  bytes = io.reader_or_stdin(options.file.path()).read_all() catch e {
    return refuse("prices: {e.unquoted()}")
  }

  text = bytes.utf8() else return refuse("{name}: this isn't UTF-8 text")
  sheet = loader.load(text) catch refusal { return refuse(explain(refusal, name)) }
  print_outcome(sheet)
}

fn print_outcome(sheet: Sheet) -> Exit {
  outcome = solver.settle(sheet, :ends_of_loops)
  if outcome.conflict is some(conflict) {
    print(report.conflict(sheet, outcome, conflict))
    return :conflict
  }

  print(report.price_list(sheet, outcome.prices))
  for product in 0..sheet.products.size { print("\n" + report.reasons(sheet, outcome, product)) }
  :settled
}

fn print(lines: Str) { Console.print(lines.trim_suffix("\n")) }

fn explain(refusal: Refusal, file_name: Str) -> Text {
  match refusal {
    :no_products => "{file_name}: there are no products to price"
    :bad_lines(lines) => lines
      .map(bad => "{file_name}:{bad.line.number}: {bad.message}\n    {bad.line.text}")
      .join("\n")
  }
}

fn refuse(message: Str) -> Exit {
  io.print_error(message)
  :refused
}
