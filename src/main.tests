// These tests run the real main on a simulated machine.
import tasks
import server/scenarios { CommandResult, run_command, start_command }
import ./pcm { Frame }
import ./sounds { encode, hiss, hum, inverted, looped, music, silence }

const plan = """
  start,end,kind,title
  2027-01-07 23:00,2027-01-08 00:00,show,Night Owls
  2027-01-08 00:00,2027-01-08 01:00,show,Slow Hours
  2027-01-08 00:00:30,2027-01-08 00:00:50,silence,Transmitter check
  """

const settings = "--start '2027-01-07 23:59:30' --rate 1000"

// Runs a scene on a machine that has plan.csv, bad.csv and good.raw, which is 3 s of music.
pub fn with_tool(scene: fn()) {
  recording = encode(music(3000))
  files: List<(Str, [u8])> = [
    ("plan.csv", plan.bytes),
    ("bad.csv", "x".bytes),
    ("good.raw", recording[..]),
  ]
  scenarios.run(main, autostart: false, files: files, scene)
}

pub const new_york = "EST5EDT,M3.2.0,M11.1.0"

// Runs the command on a recording. `schedule` and `grid` are the rows of those files, without their
// headers. It runs twice, since a file and standard input have to give the same answer.
pub fn check(
  recording: [u8],
  schedule: Str? = none,
  grid: Str? = none,
  start: Str = "2027-01-08",
  until: Str? = none,
  rate: Int = sounds.rate,
  zone: Str = "UTC0",
) -> CommandResult {
  var arguments = "--start '{start}' --rate {rate}", outcome = CommandResult {}
  if until is some(time) { arguments += " --until '{time}'" }

  scenarios.run(main, autostart: false, () => {
    if schedule is some(rows) {
      scenarios.write_file("schedule.csv", "start,end,kind,title\n{rows}\n")
      arguments += " schedule.csv"
    }

    if grid is some(rows) {
      scenarios.write_file("week.csv", "days,start,end,kind,title\n{rows}\n")
      arguments += " --weekly week.csv"
    }

    outcome = run_command("TZ={zone} - {arguments}", input: recording)
    scenarios.write_file("night.raw", recording)
    expect run_command("TZ={zone} night.raw {arguments}") == outcome
  })

  outcome
}

// A report opens with the "Checked" line and a blank one. If it has incidents, their count and the
// names of the columns come next.
const opening_lines = 2
const table_heading_lines = 2

pub fn has_no_incidents(outcome: CommandResult) -> Bool {
  outcome.exit_code == 0 and outcome.stdout.lines()[opening_lines..] == ["No incidents."]
}

// The lines of a report from its first incident to its end.
pub fn incident_lines(outcome: CommandResult) -> List<Text> {
  expect outcome.exit_code == 1
  outcome.stdout.lines()[opening_lines + table_heading_lines..].map(line => "{line}")
}

fn check_input(input: [u8]) -> CommandResult { run_command("- plan.csv {settings}", input: input) }

test "a healthy recording has no incidents" with scenarios {
  with_tool(() => {
    expect run_command("good.raw plan.csv {settings}") == CommandResult {
      stdout: """
        Checked 2027-01-07 23:59:30 to 2027-01-07 23:59:33 (3000 samples at 1000 Hz).

        No incidents.

        """,
    }
  })
}

test "a bad night gives each incident's time, probable kind and show" with scenarios {
  night = music(10_000)
    + inverted(music(4000, seed: 3))
    + music(11_500, seed: 4)
    + looped(music(256, seed: 5), 1500)
    + silence(8000)
    + music(25_000, -52.0)
    + silence(22_000)  // The declared silence, which overruns a little.
    + music(5000, seed: 6)
    + looped(music(100, seed: 7), 2000)
  with_tool(() => {
    expect check_input(encode(night)) == CommandResult {
      exit_code: 1,
      stdout: """
        Checked 2027-01-07 23:59:30 to 2027-01-08 00:00:59 (89000 samples at 1000 Hz).

        3 incidents:
        #  Time                 Length       Probable kind                  Show                     Samples
        1  2027-01-07 23:59:40  0:00:04.000  canceling channels             Night Owls               10000-14000
        2  2027-01-07 23:59:55  0:00:09.500  dead air                       Night Owls / Slow Hours  25500-35000
           2027-01-07 23:59:55  0:00:01.500  - stuck buffer of 256 samples                           25500-27000
           2027-01-07 23:59:57  0:00:08.000  - dead air                                              27000-35000
        3  2027-01-08 00:00:57  0:00:02.000  stuck buffer of 100 samples    Slow Hours               87000-89000

        Quiet, but probably not a fault:
          2027-01-08 00:00:05  0:00:25.000  quiet passage  Slow Hours  35000-60000

        """,
    }
  })
}

// Checks a recording that starts at midnight, against a schedule with these rows.
fn check_night(night: [Frame], rows: Str) -> CommandResult {
  scenarios.write_file("night.csv", "start,end,kind,title\n{rows}\n")
  run_command("- night.csv --start 2027-01-08 --rate 1000", input: encode(night))
}

pub fn refused(message: Str) -> CommandResult {
  CommandResult { exit_code: 2, stderr: "aircheck: {message}\n" }
}

test "it refuses input that it can't use" with scenarios {
  with_tool(() => {
    expect run_command("x plan.csv {settings}") == refused("\"x\": no such file or folder")
    expect run_command("good.raw x {settings}") == refused("\"x\": no such file or folder")
    expect check_input("RIFF1234WAVE")
      == refused("the recording is in WAV format: decode it to raw samples first")
    expect check_input("ID3\u{4}1234")
      == refused("the recording is in MP3 format: decode it to raw samples first")
    expect check_input([]) == refused("the recording is empty")
    expect run_command("good.raw bad.csv {settings}")
      == refused("line 1 of the schedule: the header has to name the columns start,end,kind,title")
    expect run_command("good.raw plan.csv --start 22:00")
      == refused("--start isn't a date and time such as 2027-01-07 22:00")
    expect run_command("good.raw plan.csv --start 2027-01-07 --rate 48").exit_code == 2
    expect run_command("TZ=Nowhere/City good.raw plan.csv {settings}").exit_code == 2
  })
}

// Checks a recording against a grid with these rows.
fn check_week(night: [Frame], rows: Str, arguments: Str) -> CommandResult {
  scenarios.write_file("week.csv", "days,start,end,kind,title\n{rows}\n")
  run_command("- {arguments} --weekly week.csv --rate 1000", input: encode(night))
}

test "ignored columns may share a name, but one that's read may not" with scenarios {
  special = """
    days,start,end,kind,title,Host,Notes,Host,days
    Mon,2027-01-08 00:00:10,2027-01-08 00:30,show,Special,Ann,,Bo,Tue
    """
  week = "Host,days,start,end,kind,title,Host\nAnn,Fri,00:00,01:00,show,Night Owls,Bo\n"
  command = "- special.csv --weekly week.csv --start 2027-01-08 --rate 1000"
  night = encode(music(5000) + silence(10_000) + music(5000))
  with_tool(() => {
    scenarios.write_file("special.csv", special)
    scenarios.write_file("week.csv", week)
    outcome = run_command(command, input: night)
    expect outcome.exit_code == 1
      and outcome.stdout.lines()[4..]
        == ["1  2027-01-08 00:00:05  0:00:10.000  dead air       Night Owls / Special  5000-15000"]

    scenarios.write_file("week.csv", "days,start,end,kind,title,days\nFri,00:00,01:00,show,A,Sat\n")
    expect run_command("good.raw -w week.csv {settings}")
      == refused("line 1 of the grid: two columns have the same name")
  })
}

test "a bad grid is refused before the recording is opened" with scenarios {
  (rows, message) = each(
    (
      "Mon,01:00,04:00,show,Slow Hours\nSun,22:00,02:00,show,Night Owls",
      "line 2 of the grid: this show overlaps the one on line 3",
    ),
    (
      "daily,22:00,06:00,show,Overnight\ndaily,*:59:53,*:00:03,tone,Pips\nWed,04:00,04:00,silence,Check",
      "line 4 of the grid: the end is the same as the start",
    ),
  )
  with_tool(() => {
    expect check_week(music(3000), rows, "-s 2027-01-08") == refused(message)
    expect run_command("missing.raw plan.csv -w week.csv {settings}") == refused(message)
  })
}

test "it needs a schedule or a grid, and each one that's named has to be there" with scenarios {
  with_tool(() => {
    neither = run_command("good.raw {settings}")
    expect neither.exit_code == 2 and neither.stdout == ""
    expect neither.stderr.contains("a SCHEDULE or a --weekly GRID is needed")
    expect run_command("good.raw plan.csv -w x {settings}")
      == refused("can't read the grid: \"x\": no such file or folder")
    expect check_week(music(3000), "", "x -s 2027-01-08")
      == refused("\"x\": no such file or folder")
  })
}

test "a schedule whose stray quotes swallow a declared silence is refused" with scenarios {
  rows = """
    2027-01-08 00:00,2027-01-08 01:00,show,"Night Owls
    2027-01-08 00:00:02,2027-01-08 00:00:12,silence,Transmitter check
    2027-01-08 01:00,2027-01-08 02:00,show,Twelve Inch"
    """
  with_tool(() => {
    expect check_night(music(2000) + silence(10_000) + music(2000), rows)
      == refused("line 2 of the schedule: a cell has a line break: look for a stray quote")
  })
}

// Made-up frames of 384 bytes, with the first 100 bytes cut off.
fn mp3_capture(frames: Size) -> List<u8> {
  frame = concat([[0xff, 0xfb, 0x94, 0x00], encode(music(95))[..]])
  copy List.filled_by(384 * frames, at => frame[at % 384])[100..]
}

test "M4A and untagged MP3 are refused, from a file or from standard input" with scenarios {
  m4a = concat(["\u{0}\u{0}\u{0} ftypM4A ", encode(music(200))])
  (input, format) = each((m4a, "M4A"), (mp3_capture(4), "MP3"))
  expected = refused("the recording is in {format} format: decode it to raw samples first")
  with_tool(() => {
    scenarios.write_file("night", input)
    expect run_command("night plan.csv {settings}") == expected
    expect check_input(input) == expected
  })
}

test "an MP3 with a long ID3v2.2 tag is refused" with scenarios {
  var tag = concat(["ID3", [2, 0, 0, 0, 0, 0x20, 0], "TT2", [0, 0, 6, 0], "Night"])
  tag.grow_to(10 + 4096, 0)
  with_tool(() => {
    expect check_input(tag + each(mp3_capture(4), encode(music(300))) + [0, 0])
      == refused("the recording is in MP3 format: decode it to raw samples first")
  })
}

test "samples with only one or two MP3 headers in a row are scanned" with scenarios {
  with_tool(() => {
    outcome = check_input(mp3_capture(each(2, 3)) + encode(music(2000)))
    expect outcome.exit_code == 0 and outcome.stdout.ends_with("No incidents.\n")
  })
}

test "a recording that's cut off is reported on, and then flagged" with scenarios {
  with_tool(() => {
    outcome = check_input("12345")
    expect outcome.exit_code == 2 and outcome.stdout.ends_with("No incidents.\n")
    expect outcome.stderr.contains("ends in the middle of a sample")
  })
}

test "a report that can't be written isn't a success" with scenarios {
  with_tool(() => {
    process = start_command("good.raw plan.csv {settings}")
    process.close_output()
    expect process.wait_for_exit(1m) == 3
  })
}

// Gives the command time to read each piece before the next one comes.
fn check_in_pieces(input: [u8], size: Size) -> CommandResult {
  process = start_command("- plan.csv {settings}")
  for piece in input.chunks(size) {
    process.type_bytes(piece)
    _ = tasks.sleep(1ms)
  }

  process.close_input()
  exit_code = process.wait_for_exit(1m) else panic("it ends with its input")
  CommandResult { exit_code, stdout: process.stdout(), stderr: process.stderr() }
}

test "a slow pipe gives the same answer as a fast one" with scenarios {
  night = encode(music(123) + looped(music(77), 1500) + silence(5200)) + [7]
  with_tool(() => {
    expect check_input(night).stdout.contains("stuck buffer of 77 samples")
    expect check_in_pieces(night, each(99, 401)) == check_input(night)
    expect check_in_pieces("RIFF", 1) == check_input("RIFF")
  })
}

test "a slow pipe is refused as a fast one is" with scenarios {
  input = each(concat(["1234ftyp"]), encode(music(900)) + mp3_capture(4))
  with_tool(() => {
    expect check_input(input).stderr.contains("decode it")
    expect check_in_pieces(input, each(5, 401)) == check_input(input)
  })
}
