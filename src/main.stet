// The command: it reads the input, hands it to the other modules and prints their report.
import cli
import io
import system
import zone
import ./changeovers
import ./formats
import ./gaps { Gap }
import ./grid { Grid }
import ./incidents
import ./one_offs
import ./passages
import ./pcm
import ./report
import ./scanner { Findings, Scanner }
import ./schedule { Schedule }
import ./spans { Span }
import ./timeline { Timeline }

// Finds dead air, stuck buffers, clipping and canceling channels in a station's recorded output.
data Options {
  recording: cli.FileOrDash,  // raw signed 16-bit little-endian stereo, or - for standard input
  schedule: cli.File?,        // CSV with start, end, kind (show, silence or tone) and title
  weekly: cli.File?,          // CSV like SCHEDULE, with days and times for what repeats each week
  start: Text,                // the local time of the first sample, such as "2027-01-07 22:00"
  until: Text?,               // when the recording should have ended: missing time is dead air
  rate: pcm.Rate = 48_000,    // samples in a second, for each channel
} where schedule is not none or weekly is not none, "a SCHEDULE or a --weekly GRID is needed"

Options is cli.Cli {
  recording as "RECORDING",
  schedule as "SCHEDULE",
  weekly as "-w --weekly GRID",
  start as "-s --start TIME",
  until as "-u --until TIME",
  rate as "-r --rate HZ"
}

const max_hours = 744  // from --start to --until

const no_faults = 0
const faults_found = 1
const bad_input = 2
const output_lost = 3

type Failure { exit_code: u8, message: Text }

fn refusal(message: Str) -> Failure { Failure { exit_code: bad_input, message } }

fn local_timeline(options: Options) -> Timeline {
  local = zone.local(system.time_zone()) catch e { fail refusal("{e}") }
  Timeline(options.start, local, options.rate) catch bad { fail refusal("--start {bad.problem}") }
}

// The position at which the recording should have ended.
fn read_until(until: Text?, clock: Timeline) -> Size? {
  claim if succeeds { (result is none) == (until is none) }
  claim if succeeds and until is some(named) and result is some(position) {
    clock.is_at(named, position) and 0 < position <= 744 * 3600 * clock.rate
  }

  // No other time that can be read is refused.
  claim if until is some(named) and clock.position_of(named) returns position {
    succeeds == (0 < position <= 744 * 3600 * clock.rate)
  }

  time = try until
  end = clock.position_of(time) catch bad { fail refusal("--until {bad.problem}") }
  if end <= 0 { fail refusal("--until isn't after the start") }
  if end > max_hours * 3600 * clock.rate {
    fail refusal("--until is more than {max_hours} hours after the start")
  }

  end
}

fn read_schedule(file: cli.File?, clock: Timeline) -> Schedule {
  claim if succeeds and file is some(named) {
    any io.read_text(path, _) returned text {
      path == named.path() and schedule.is_schedule_in(text, result, clock)
    }
  }

  claim if succeeds and file is none { result == Schedule { shows: [], silences: [] } }
  claim if succeeds { schedule.are_in_order(result.shows) }

  path = file?.path() else return Schedule { shows: [], silences: [] }
  text = io.read_text(path) catch e { fail refusal("{e}") }
  schedule.parse(text, clock) catch e { fail refusal("line {e.line} of the schedule: {e.problem}") }
}

fn read_grid(file: cli.File?) -> Grid? {
  claim if succeeds { (result is none) == (file is none) }
  claim if succeeds and file is some(named) and result is some(rows) {
    any io.read(path, _) returned contents {
      path == named.path() and grid.is_grid_in(contents, rows)
    }
  }

  path = try file?.path()
  contents = io.read(path) catch e { fail refusal("can't read the grid: {e}") }
  grid.parse(contents) catch e { fail refusal("line {e.line} of the grid: {e.problem}") }
}

// What's meant to be on in and around a recording of this length.
fn plan_for(weekly: Grid?, dated: Schedule, length: Size, clock: Timeline) -> Schedule {
  claim if weekly is none { result == dated }
  claim if schedule.are_in_order(dated.shows) { schedule.are_in_order(result.shows) }

  // It has the grid's rows from over a minute before the recording to over a minute after it.
  claim if weekly is some(rows) {
    any window: Span {
      window.start < -60 * clock.rate
        and window.end > length + 60 * clock.rate
        and any written: Schedule {
          rows.is_written_in(written, window, clock)
            and one_offs.are_laid_over(written, dated, result)
        }
    }
  }

  rows = weekly else return dated
  one_offs.lay_over(rows.written_out(changeovers.surroundings(length, clock.rate), clock), dated)
}

// This makes a plan of its own, so that `until` can't change the recording's.
fn missing_time(
  weekly: Grid?,
  dated: Schedule,
  length: Size,
  until: Size?,
  clock: Timeline,
) -> List<Gap> {
  claim if until is none { result.is_empty() }
  claim if until is some(due) {
    gaps.are_gaps(result, length, due, plan_for(weekly, dated, due, clock), clock.rate)
  }

  end = until else return []
  gaps.find(length, end, plan_for(weekly, dated, end, clock), clock.rate)
}

fn scan(path: Path?, rate: pcm.Rate) -> Findings {
  claim never uses files except [files.read]

  // The whole recording is scanned, and the sizes of the reads make no difference.
  claim if succeeds {
    any io.reader_or_stdin(from) returned opened {
      from == path and every contents: List<u8> {
        if io.holds(opened.name, contents) { scanner.is_scan_of(result, contents, rate) }
      }
    }
  }

  // Nor do they decide whether it's refused, which is for the format of its first bytes alone.
  claim every io.reader_or_stdin(_) returned opened {
    every contents: List<u8> {
      if io.holds(opened.name, contents) and not (fails io.Error) {
        succeeds == (formats.recognize(contents.first_items(formats.signature_bytes)) is none)
      }
    }
  }

  var input = io.reader_or_stdin(path), listener = Scanner(rate)
  spec name = input.name
  _ = input.fill(formats.signature_bytes)
  if formats.recognize(input.buffered().first_items(formats.signature_bytes)) is some(format) {
    fail refusal("the recording is in {format} format: decode it to raw samples first")
  }

  while input.fill(1) > 0 {
    invariant input.name == name and input.end == system.no_limit and listener.rate == rate
    invariant every contents: List<u8> {
      if io.holds(input.name, contents) {
        input.position() <= contents.size and listener.input == contents[..input.position()]
      }
    }

    listener.add(input.buffered())
    input.skip(input.buffered().size)
  }

  listener.finish()
}

fn run(options: Options) -> u8 {
  // The report is of the scan's own findings, at the rate that was asked for.
  claim before report.write(length, found, _, quiet_passages, plan, clock) {
    clock.rate == options.rate
      and clock.is_at(options.start, 0)
      and any scan(path, rate) returned heard {
        path == options.recording.path()
          and rate == options.rate
          and length == heard.length
          and found == incidents.find(
            incidents.without_tones(heard.symptoms, plan.tones),
            plan.silences,
            rate,
          )
          and quiet_passages == passages.without_declared(heard.quiet_passages, plan.silences, rate)
      }
  }

  // Its plan is made from the two files, and it calls none of that plan's silences dead air.
  claim before report.write(length, found, _, _, plan, clock) {
    (any read_schedule(schedule_file, read_by) returned dated {
      any read_grid(grid_file) returned weekly {
        identical(schedule_file, options.schedule)
          and identical(grid_file, options.weekly)
          and identical(read_by, clock)
          and plan == plan_for(weekly, dated, length, clock)
      }
    }) and every incident in found { incidents.respects(incident, plan.silences) }
  }

  // Its missing time is from the end of that scan to `--until`, by the same two files.
  claim before report.write(length, _, missing, _, _, clock) {
    any read_schedule(schedule_file, read_by) returned dated {
      any read_grid(grid_file) returned weekly {
        any read_until(time, timed_by) returned until {
          identical(schedule_file, options.schedule)
            and identical(grid_file, options.weekly)
            and time == options.until
            and identical(read_by, clock)
            and identical(timed_by, clock)
            and missing == missing_time(weekly, dated, length, until, clock)
        }
      }
    }
  }

  // No sample that was recorded is called "not recorded".
  claim before report.write(length, _, missing, _, _, _) {
    every gap in missing { gap.span.start >= length }
  }

  // Two shows are never on at once.
  claim before report.write(_, _, _, _, plan, _) { schedule.are_in_order(plan.shows) }

  // Nothing is printed but that report.
  claim before io.write_stdout(printed) {
    last report.write returned text and printed == text.bytes
  }

  claim never uses Stdout except [io.write_stdout]

  // The schedule and the grid are read first, so that a mistake in them doesn't waste a long scan.
  clock = local_timeline(options)
  until = read_until(options.until, clock)
  dated = read_schedule(options.schedule, clock)
  weekly = read_grid(options.weekly)
  findings = scan(options.recording.path(), options.rate) catch io.Error(e) { fail refusal("{e}") }
  if findings.length == 0 { fail refusal("the recording is empty") }

  // A pipe's length is only known now.
  plan = plan_for(weekly, dated, findings.length, clock)
  faults = incidents.without_tones(findings.symptoms, plan.tones)
  found = incidents.find(faults, plan.silences, options.rate)
  missing = missing_time(weekly, dated, findings.length, until, clock)
  quiet_passages = passages.without_declared(findings.quiet_passages, plan.silences, options.rate)
  io.write_stdout(
    report.write(findings.length, found, missing, quiet_passages, plan, clock)
  ) catch e {
    fail Failure { exit_code: output_lost, message: "the report is incomplete: {e}" }
  }

  // This comes after the report, which is still good for the rest of the recording.
  if findings.stray_bytes > 0 {
    fail refusal("the recording ends in the middle of a sample: it's cut off, or not 16-bit stereo")
  }

  if found.is_empty() and missing.is_empty() { no_faults } else { faults_found }
}

fn main() -> u8 {
  options = cli.read<Options>("aircheck") catch e { return cli.report(e) }
  run(options) catch failure {
    io.report(failure.exit_code, "aircheck: {system.unquoted_line(failure.message)}")
  }
}
