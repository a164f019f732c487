// The command: it reads the input, hands it to the other modules and prints their report.
import cli
import io
import system
import ./pcm
import ./scanner { Findings, Scanner }

// Finds dead air, stuck buffers, clipping and canceling channels in a station's recorded output.
data Options {
  recording: cli.FileOrDash,  // raw signed 16-bit little-endian stereo, or - for standard input
  rate: pcm.Rate = 48_000,    // samples in a second, for each channel
}

Options is cli.Cli { recording as "RECORDING", rate as "-r --rate HZ" }

const no_faults = 0
const bad_input = 2
const output_lost = 3

type Failure { exit_code: u8, message: Text }

fn refusal(message: Str) -> Failure { Failure { exit_code: bad_input, message } }

fn scan(path: Path?, rate: pcm.Rate) -> Findings {
  var input = io.reader_or_stdin(path), listener = Scanner(rate)
  while input.next() is some(chunk) { listener.add(chunk) }
  listener.finish()
}

fn run(options: Options) -> u8 {
  findings = scan(options.recording.path(), options.rate) catch e { fail refusal("{e}") }
  if findings.length == 0 { fail refusal("the recording is empty") }

  io.write_stdout("{findings.length} samples\n") catch e {
    fail Failure { exit_code: output_lost, message: "the report is incomplete: {e}" }
  }

  // This comes after the report, which is still good for the rest of the recording.
  if findings.stray_bytes > 0 {
    fail refusal("the recording ends in the middle of a sample: it's cut off, or not 16-bit stereo")
  }

  no_faults
}

fn main() -> u8 {
  options = cli.read<Options>("aircheck") catch e { return cli.report(e) }
  run(options) catch failure {
    io.report(failure.exit_code, "aircheck: {system.unquoted_line(failure.message)}")
  }
}
