// climbing-days [FILE]
//
// Reads a season as JSON, and prints its settlement.
import cli
import io
import json
import ./climbing_days
import ./season { Season }

// Settles the days that a climbing school has lost. It reads standard input if there's no FILE.
data Options { file: cli.File? }

Options is cli.Cli { file as "FILE" }

fn main() -> u8 {
  options = cli.read<Options>("climbing-days") catch e { return cli.report(e) }
  input = io.reader_or_stdin(options.file?.path()).read_all() catch e {
    return io.report(2, "climbing-days: {e}")
  }

  settlement = climbing_days.settle(json.decode_strict<Season>(input)) catch e {
    return io.report(1, "climbing-days: {e}")
  }

  io.write_stdout(json.pretty(json.encode(settlement)) + "\n") catch e {
    return io.report(3, "climbing-days: the output is incomplete: {e}")
  }

  0
}
