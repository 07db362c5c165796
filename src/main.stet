// climbing-days [FILE]
//
// Reads a season as JSON, and checks it.
import cli
import io
import json
import ./roster { Roster }
import ./season { Season }

// Settles the days that a climbing school has lost. It reads standard input if there's no FILE.
data Options { file: cli.File? }

Options is cli.Cli { file as "FILE" }

fn main() -> u8 {
  options = cli.read<Options>("climbing-days") catch e { return cli.report(e) }
  input = io.reader_or_stdin(options.file?.path()).read_all() catch e {
    return io.report(2, "climbing-days: {e}")
  }

  _ = Roster.of(json.decode_strict<Season>(input)) catch e {
    return io.report(1, "climbing-days: {e}")
  }

  0
}
