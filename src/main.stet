// climbing-days [FILE] [--print report|json|season]
//
// Reads a season as JSON, and prints its settlement.
import cli
import io
import json
import ./climbing_days
import ./report
import ./season { Season }

// Settles the days that a climbing school has lost. It reads standard input if there's no FILE.
data Options {
  file: cli.File?,
  // what to print; `season` is the input with its settlement recorded
  print: Output = :report,
}

type Output = report | json | season

Options is cli.Cli { file as "FILE", print as "--print" }

fn output_for(input: [u8], output: Output) -> Text {
  given = json.decode_strict<Season>(input)
  settled = climbing_days.settle(given)
  match output {
    :report => report.text_of(settled)
    :json => json.pretty(json.encode(settled)) + "\n"
    :season => json.pretty(json.encode(climbing_days.record(given, settled))) + "\n"
  }
}

fn main() -> u8 {
  options = cli.read<Options>("climbing-days") catch e { return cli.report(e) }
  input = io.reader_or_stdin(options.file?.path()).read_all() catch e {
    return io.report(2, "climbing-days: {e}")
  }

  text = output_for(input, options.print) catch e { return io.report(1, "climbing-days: {e}") }

  io.write_stdout(text) catch e {
    return io.report(3, "climbing-days: the output is incomplete: {e}")
  }

  0
}
