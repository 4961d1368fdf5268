// The command that drives the library. Only this file reads and writes.
import cli
import io
import json
import system
import ./drive
import ./grant_log
import ./policy
import ./replay { Replay }
import ./report
import ./units { SliceMs }

// Replays a recorded drive (CSV) under a power sharing policy (JSON), and explains each stretch in
// which the driver got less power than requested.
data Options {
  policy: cli.File,
  drive: cli.File,
  grants: cli.File?,        // save every slice's grants in this file, as CSV
  slice_ms: SliceMs = 100,  // the longest time slice, in milliseconds
  burst: Bool = false,      // report who spent the burst allowance, and add open_w to the grants
}

Options is cli.Cli {
  policy as "POLICY", drive as "DRIVE", slice_ms as "--slice-ms"
}

// The policy or the drive was read, but is wrong.
data BadInput { message: Text }

// Adds the line to a JSON error, unless the reader has put it in the reason, as it does for an
// unknown field or a syntax error. A mistake in the policy as a whole has no line.
fn locate(e: json.Error, source: [u8]) -> Text {
  if "{e.reason}".contains("line ") { return "{e}" }
  offset = e.offset else return "{e}"

  // Only the outermost value has no opening brace before it.
  is_of_whole = e.cause is :missing | :invalid and not source.first_items(offset).has('{')
  if is_of_whole { "{e}" } else { "line {line_at(source, offset)}: {e}" }
}

fn line_at(source: [u8], offset: Size) -> Int {
  source.first_items(offset).count(byte => byte == '\n') + 1
}

fn drive_text(source: [u8], file: cli.File) -> Str {
  if source.utf8() is some(text) { return text }
  offset = source.find_invalid_utf8() else panic("what isn't UTF-8 has a bad byte")
  fail BadInput { message: "{file}: line {line_at(source, offset)}: the drive isn't UTF-8" }
}

fn run(options: Options) {
  if would_overwrite_input(options) { fail cli.invalid("powershare", "--grants names an input") }

  source = io.read(options.policy.path())
  rules = policy.parse(source) catch e {
    fail BadInput { message: "{options.policy}: {locate(e, source)}" }
  }

  drive_bytes = io.read(options.drive.path())
  recording = drive_text(drive_bytes, options.drive)
  replay = play(rules, recording, options) catch drive.BadDrive(e) {
    fail BadInput { message: "{options.drive}: {e}" }
  }

  io.with_stdout(add => add(report.describe(replay, options.burst)))
}

// Saves the grants if they were asked for. A drive that fails partway leaves that file as it was,
// unless standard output goes to it.
fn play(rules: policy.Policy, recording: Str, options: Options) -> Replay {
  file = options.grants else return drive.play(rules, recording, options.slice_ms, _ => {})

  // Replacing the file that standard output goes to would lose the report, so print to it instead.
  out: Path? = if io.is_same_file(file.path(), "/dev/stdout") { none } else { file.path() }
  var replay: Replay? = none
  io.save_or_print(out, add => {
    add(grant_log.header(rules.loads, options.burst))
    replay = drive.play(rules, recording, options.slice_ms, settled => {
      add(grant_log.row(settled, options.burst))
    })
  })

  replay else panic("a save that succeeds has played the drive")
}

fn would_overwrite_input(options: Options) -> Bool {
  grants = options.grants else return false
  io.is_same_file(grants.path(), options.policy.path())
    or io.is_same_file(grants.path(), options.drive.path())
}

fn main() -> u8 {
  options = cli.read<Options>("powershare") catch e { return cli.report(e) }
  run(options) catch e {
    return match e {
      BadInput(bad) => io.report(1, "powershare: {system.unquoted_line(bad.message)}")
      cli.Error(usage) => cli.report(usage)
      io.Error(failure) => io.report(2, "powershare: {failure}")
    }
  }

  0
}
