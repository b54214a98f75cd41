// The masshaul command. Only this module reads or writes anything.
import cli
import io
import system
import ./route

// Plans the cheapest way to move soil along a road.
data Options {
  route: cli.File?,  // a CSV file of station,cut,fill, or else standard input
}

Options is cli.Cli { route as "ROUTE" }

// The ways that a run can fail. Each one holds the message for the user.
type Failure = invalid_route(Text) | cannot_start(Text) | write_failed(Text)

fn run(options: Options) {
  input = io.reader_or_stdin(options.route?.path()).read_all() catch e {
    fail Failure.cannot_start("{e}")
  }

  road = route.parse(input) catch e { fail Failure.invalid_route("{e}") }
  io.with_stdout(add => add("{road.stations.size.with_noun("station", "stations")}\n")) catch e {
    fail Failure.write_failed("{e}")
  }
}

// Prints the message on standard error, with any control characters escaped, and returns the code.
fn report_error(exit_code: u8, message: Str) -> u8 {
  io.report(exit_code, "masshaul: {system.unquoted_line(message)}")
}

fn main() -> u8 {
  options = cli.read<Options>("masshaul") catch e { return cli.report(e) }
  run(options) catch failure {
    return match failure {
      :invalid_route(message) => report_error(1, message)
      :cannot_start(message) => report_error(2, message)
      :write_failed(message) => report_error(3, message)
    }
  }

  0
}
