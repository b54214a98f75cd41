// The masshaul command. Only this module reads or writes anything.
import cli
import io
import system
import ./diagram/sheet
import ./estimate { Estimate }
import ./prices { HaulPrice, Price, Prices }
import ./report
import ./route { Route }
import ./rounding { Shrinkage }
import ./sites { Sites }

// Plans the cheapest way to move soil along a road.
data Options {
  route: cli.File?,       // a CSV file of station,cut,fill, or else standard input
  haul: HaulPrice,        // dollars to carry a packed cubic yard one yard
  dump: Price,            // dollars to dump a packed cubic yard
  buy: Price,             // dollars to buy a packed cubic yard, delivered
  dig: Price = 0,         // dollars to dig a cubic yard out of the ground
  shrink: Shrinkage = 0,  // the percentage of its volume that soil loses when it's packed
  sites: cli.File?,       // a CSV file of borrow pits and tips: name,kind,station,price
  svg: cli.FileOrDash?,   // where to save the diagram, or - to print it in place of the report
}

Options is cli.Cli {
  route as "ROUTE",
  haul as "--haul PRICE",
  dump as "--dump PRICE",
  buy as "--buy PRICE",
  dig as "--dig PRICE",
  shrink as "--shrink PERCENT",
  sites as "--sites FILE"
}

// The ways that a run can fail. Each one holds the message for the user.
type Failure = invalid_input(Text) | cannot_start(Text) | write_failed(Text)

// There's just one way to write a file, and it's only taken after a look at what would be lost.
claim never uses files except [files.read, io.save_or_print]
claim before io.save_or_print(_, _) { last is_safe_to_save(_) returned true }

// The diagram is added to these, as to a pipe, even if they've been redirected to a file.
const streams: [Str] = [
  "/dev/stdout", "/dev/stderr", "/dev/fd/1", "/dev/fd/2", "/proc/self/fd/1", "/proc/self/fd/2",
]

// Says whether saving the diagram there would lose nothing but an earlier one.
fn is_safe_to_save(target: cli.FileOrDash) -> Bool {
  output = target.path() else return true
  if streams.has(target.text()) { return true }
  found = io.stat(output) else return true
  if found.kind is not :file or found.size == 0 { return true }

  var reader = io.reader(output)
  reader.fill(4) >= 4 and reader.buffered().starts_with("<svg")
}

fn refuse_to_overwrite(target: cli.FileOrDash) {
  is_safe = is_safe_to_save(target) catch e { fail Failure.cannot_start("{e}") }
  if not is_safe {
    fail Failure.cannot_start("--svg would overwrite {target.text()}, which isn't a diagram")
  }
}

fn read_sites(file: cli.File, road: Route) -> Sites {
  input = io.read(file.path()) catch e { fail Failure.cannot_start("{e}") }
  sites.parse(input, road) catch e { fail Failure.invalid_input("{file.text()}: {e}") }
}

fn write_results(job: Estimate, svg: cli.FileOrDash?) {
  if svg is some(target) {
    diagram = sheet.draw(job)

    // The file may have been written since the run began, as by a `tee` that feeds it its route.
    refuse_to_overwrite(target)
    io.save_or_print(target.path(), add => add(diagram))
    if target.path() is none { return }
  }

  io.with_stdout(add => add(report.write(job)))
}

fn run(options: Options) {
  if options.svg is some(target) { refuse_to_overwrite(target) }

  input = io.reader_or_stdin(options.route?.path()).read_all() catch e {
    fail Failure.cannot_start("{e}")
  }

  road = route.parse(input) catch e { fail Failure.invalid_input("{e}") }
  quoted: Sites = if options.sites is some(file) { read_sites(file, road) } else { [] }
  rates = Prices { dig: options.dig, haul: options.haul, dump: options.dump, buy: options.buy }
  job = Estimate(road, options.shrink, rates, quoted)
  write_results(job, options.svg) catch io.Error(e) { fail Failure.write_failed("{e}") }
}

// Prints the message on standard error, with any control characters escaped, and returns the code.
fn report_error(exit_code: u8, message: Str) -> u8 {
  io.report(exit_code, "masshaul: {system.unquoted_line(message)}")
}

fn main() -> u8 {
  options = cli.read<Options>("masshaul", reject_repeats: true) catch e { return cli.report(e) }
  run(options) catch failure {
    return match failure {
      :invalid_input(message) => report_error(1, message)
      :cannot_start(message) => report_error(2, message)
      :write_failed(message) => report_error(3, message)
    }
  }

  0
}
