// pension SCHEME RECORD [--compare] [--json]
import cli
import io
import json
import system
import ./pension/comparison { choices_json, compare_dates }
import ./pension/estimate { estimate_pension }
import ./pension/record { Record }
import ./pension/report { explain, when_to_retire }
import ./pension/scheme { Scheme }

// Estimates a monthly pension, and explains it year by year.
data Options {
  scheme: cli.File,  // the scheme's tables, as JSON
  record: cli.File,  // the person's earnings, caregiving and residence, as JSON
  compare: Bool,     // compare the record's date of retirement with others
  as_json: Bool,     // print the estimate as JSON, or with --compare only the comparison
}

Options is cli.Cli { scheme as "SCHEME", record as "RECORD", as_json as "--json" }

type Failure = refused(Text) | read_failed(Text) | write_failed(Text)

fn read_input(file: cli.File) -> List<u8> {
  io.read(file.path()) catch e { fail Failure.read_failed("{e}") }
}

fn answer(options: Options, scheme: Scheme, record: Record) -> Text {
  if options.as_json {
    encoded = if options.compare {
      choices_json(compare_dates(scheme, record))
    } else {
      json.encode(estimate_pension(scheme, record))
    }

    return json.pretty(encoded) + "\n"
  }

  explained = explain(scheme, record, estimate_pension(scheme, record))
  if not options.compare { return explained }
  explained + "\n" + when_to_retire(record, compare_dates(scheme, record))
}

fn run(options: Options) {
  scheme_json = read_input(options.scheme)
  record_json = read_input(options.record)
  scheme = Scheme.from_json(scheme_json) catch e { fail Failure.refused("in the scheme: {e}") }
  record = Record.from_json(record_json) catch e { fail Failure.refused("in the record: {e}") }
  output = answer(options, scheme, record) catch e { fail Failure.refused("{e}") }
  io.write_stdout(output) catch e { fail Failure.write_failed("the output is incomplete: {e}") }
}

fn report_error(exit_code: u8, message: Str) -> u8 {
  io.report(exit_code, "pension: {system.unquoted_line(message)}")
}

fn main() -> u8 {
  options = cli.read<Options>("pension") catch e { return cli.report(e) }
  run(options) catch failure {
    return match failure {
      :refused(message) => report_error(1, message)
      :read_failed(message) => report_error(2, message)
      :write_failed(message) => report_error(3, message)
    }
  }

  0
}
