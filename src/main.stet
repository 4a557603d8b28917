// tilequote MAP RATES [--stage AREAS]...
//
// A small command that drives the library: it reads the two files and prints the quote.
import cli
import io
import system
import ./damage_map
import ./panel { Panel }
import ./quote
import ./rates { Rates }
import ./rates_file
import ./report
import ./schedule { BadStage, Choice }
import ./staged_quote

// Prices the restoration of a tile panel from its damage map and your rates.
data Options {
  map: cli.File,       // a line for each row of tiles
  rates: cli.File,     // treatments, steps and prices, in JSON
  stages: List<Text>,  // the next stage: areas such as 1,4-6, or lifted, or rest
}

Options is cli.Cli { map as "MAP", rates as "RATES", stages as "--stage AREAS" }

// The ways that a run can fail. Each one holds the message for the user.
type Failure = bad_input(Text) | bad_stage(Text) | read_failed(Text) | write_failed(Text)

fn read_text(file: cli.File) -> Text {
  io.read_text(file.path()) catch e { fail Failure.read_failed("{e}") }
}

// Unlike the buffered ways to print, this fails on a closed pipe and doesn't end the program.
fn write(output: Str) {
  io.write_stdout(output) catch e { fail Failure.write_failed("the output is incomplete: {e}") }
}

fn run(options: Options) {
  // What it writes is the report of the quote for the two files, as they were read, in the stages
  // that were given.
  claim io.write_stdout.calls.size <= 1
  claim before io.write_stdout(output) {
    any io.read_text(map_path, _) returned map_text {
      any io.read_text(rates_path, _) returned rates_text {
        map_path == options.map.path()
          and rates_path == options.rates.path()
          and damage_map.parse(map_text) returns panel
          and rates_file.parse(rates_text) returns her_rates
          and if options.stages.is_empty() {
            quote.price(panel, her_rates) returns priced and output == report.text(panel, priced)
          } else {
            schedule.parse(options.stages) returns choices
              and staged_quote.price(panel, her_rates, choices) returns priced
              and output == report.staged_text(panel, priced)
          }
      }
    }
  }

  choices = schedule.parse(options.stages) catch e { fail Failure.bad_stage("{e}") }
  map_text = read_text(options.map)
  rates_text = read_text(options.rates)
  panel = damage_map.parse(map_text) catch e { fail Failure.bad_input("{options.map}: {e}") }
  her_rates = rates_file.parse(rates_text) catch e {
    fail Failure.bad_input("{options.rates}: {e}")
  }

  write(
    if options.stages.is_empty() {
      at_once(panel, her_rates)
    } else {
      in_stages(panel, her_rates, choices)
    }
  )
}

fn at_once(panel: Panel, her_rates: Rates) -> Text {
  priced = quote.price(panel, her_rates) catch e { fail Failure.bad_input("{e}") }
  report.text(panel, priced)
}

fn in_stages(panel: Panel, her_rates: Rates, choices: [Choice]) -> Text {
  priced = staged_quote.price(panel, her_rates, choices) catch e {
    fail if e is BadStage(_) { Failure.bad_stage("{e}") } else { Failure.bad_input("{e}") }
  }

  report.staged_text(panel, priced)
}

// Prints the message on standard error, with any control characters escaped, and returns the code.
fn report_error(exit_code: u8, message: Str) -> u8 {
  io.report(exit_code, "tilequote: {system.unquoted_line(message)}")
}

fn Failure.report(self) -> u8 {
  match self {
    :bad_input(message) => report_error(1, message)
    :bad_stage(message) | :read_failed(message) => report_error(2, message)
    :write_failed(message) => report_error(3, message)
  }
}

fn main() -> u8 {
  // Lost output always gives 3, and a run that gives 0 has written its quote or the help.
  claim if io.write_stdout failed _ { result == 3 }
  claim if result == 0 { io.write_stdout returned _ }
  claim if result == 0 {
    run returned _ or any cli.read failed e { e.reason is :help }
  }

  // The files that are priced are the ones on the command line.
  claim before run(given) {
    any cli.read<Options> returned named { identical(named, given) }
  }

  // Nothing ends the program with a code of its own.
  claim Exit.quit never called

  options = cli.read<Options>("tilequote", prints_help: false) catch e {
    if e.reason is not :help { return cli.report(e) }
    write(e.help.map(line => "{line}\n").join("")) catch failure { return failure.report() }
    return 0
  }

  run(options) catch failure { return failure.report() }
  0
}
