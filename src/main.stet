// The command that drives the library. Only this file reads and writes.
import cli
import io
import json
import system
import ./drive
import ./policy
import ./report
import ./units { SliceMs }

// Replays a recorded drive (CSV) under a power sharing policy (JSON), and explains each stretch in
// which the driver got less power than requested.
data Options {
  policy: cli.File,
  drive: cli.File,
  slice_ms: SliceMs = 100,  // the longest time slice, in milliseconds
}

Options is cli.Cli {
  policy as "POLICY", drive as "DRIVE", slice_ms as "--slice-ms"
}

// The policy or the drive was read, but is wrong.
data BadInput { message: Text }

// Adds the line to a JSON error, which has only a byte offset.
fn locate(e: json.Error, source: [u8]) -> Text {
  offset = e.offset else return "{e}"
  "line {source.first_items(offset).count(byte => byte == '\n') + 1}: {e}"
}

fn run(options: Options) {
  source = io.read(options.policy.path())
  rules = policy.parse(source) catch e {
    fail BadInput { message: "{options.policy}: {locate(e, source)}" }
  }

  recording = io.read_text(options.drive.path())
  replay = drive.play(rules, recording, options.slice_ms, _ => {}) catch drive.BadDrive(e) {
    fail BadInput { message: "{options.drive}: {e}" }
  }

  io.with_stdout(add => add(report.describe(replay)))
}

fn main() -> u8 {
  options = cli.read<Options>("powershare") catch e { return cli.report(e) }
  run(options) catch e {
    return match e {
      BadInput(bad) => io.report(1, "powershare: {system.unquoted_line(bad.message)}")
      io.Error(failure) => io.report(2, "powershare: {failure}")
    }
  }

  0
}
