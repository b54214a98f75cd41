// The masshaul command. Only this module reads or writes anything.
import cli
import io
import system
import ./diagram/sheet
import ./estimate { Estimate }
import ./prices { HaulPrice, Price, Prices }
import ./report
import ./route { Route }
import ./shrinkage { Shrinkage }
import ./sites { Sites }

// Plans the cheapest way to move soil along a road.
data Options {
  route: cli.File?,       // a CSV file of station,cut,fill, or else standard input
  haul: HaulPrice,        // dollars to carry a packed cubic yard one yard
  dump: Price,            // dollars to dump a packed cubic yard
  buy: Price,             // dollars to buy a packed cubic yard, delivered
  dig: Price = 0,         // dollars to dig a cubic yard out of the ground
  shrink: Shrinkage = 0,  // the percentage of its volume that soil loses when it's packed
  sites: cli.File?,       // a CSV file of borrow pits and tips: name,kind,station,price
  svg: cli.FileOrDash?,   // where to save the diagram, or - to print it in place of the report
}

Options is cli.Cli {
  route as "ROUTE",
  haul as "--haul PRICE",
  dump as "--dump PRICE",
  buy as "--buy PRICE",
  dig as "--dig PRICE",
  shrink as "--shrink PERCENT",
  sites as "--sites FILE"
}

// The ways that a run can fail. Each one holds the message for the user.
type Failure = invalid_input(Text) | cannot_start(Text) | write_failed(Text)

// Returns the kind of input that the diagram would replace, if any. This goes by what the file
// holds, since an input that comes through a pipe has no name to compare.
fn overwritten_input(options: Options) -> Text? {
  output = try options.svg?.path()
  found = try io.stat(output)
  if found.kind is not :file or found.size == 0 { return none }

  // An earlier diagram can be far larger than its route, so it isn't read to the end.
  var reader = io.reader(output)
  if reader.fill(4) >= 4 and reader.buffered().starts_with("<svg") { return none }

  contents = reader.read_all()
  if sites.is_valid(contents) { return "a sites file" }
  _ = route.parse(contents) catch _ { return none }
  "a route"
}

fn read_sites(file: cli.File, road: Route) -> Sites {
  input = io.read(file.path()) catch e { fail Failure.cannot_start("{e}") }
  sites.parse(input, road) catch e { fail Failure.invalid_input("{file.text()}: {e}") }
}

fn write_results(job: Estimate, svg: cli.FileOrDash?) {
  if svg is some(target) {
    io.save_or_print(target.path(), add => add(sheet.draw(job)))
    if target.path() is none { return }
  }

  io.with_stdout(add => add(report.write(job)))
}

fn run(options: Options) {
  overwritten = overwritten_input(options) catch e { fail Failure.cannot_start("{e}") }
  if overwritten is some(what) { fail Failure.cannot_start("--svg would overwrite {what}") }

  input = io.reader_or_stdin(options.route?.path()).read_all() catch e {
    fail Failure.cannot_start("{e}")
  }

  road = route.parse(input) catch e { fail Failure.invalid_input("{e}") }
  quoted: Sites = if options.sites is some(file) { read_sites(file, road) } else { [] }
  rates = Prices { dig: options.dig, haul: options.haul, dump: options.dump, buy: options.buy }
  job = Estimate(road, options.shrink, rates, quoted)
  write_results(job, options.svg) catch e { fail Failure.write_failed("{e}") }
}

// Prints the message on standard error, with any control characters escaped, and returns the code.
fn report_error(exit_code: u8, message: Str) -> u8 {
  io.report(exit_code, "masshaul: {system.unquoted_line(message)}")
}

fn main() -> u8 {
  options = cli.read<Options>("masshaul") catch e { return cli.report(e) }
  run(options) catch failure {
    return match failure {
      :invalid_input(message) => report_error(1, message)
      :cannot_start(message) => report_error(2, message)
      :write_failed(message) => report_error(3, message)
    }
  }

  0
}
