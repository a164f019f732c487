// These tests run the real main on a simulated machine.
import tasks
import server/scenarios { CommandResult, run_command, start_command }
import ./pcm { Frame }
import ./sounds { encode, hiss, hum, inverted, looped, music, silence }

const plan = """
  start,end,kind,title
  2027-01-07 23:00,2027-01-08 00:00,show,Night Owls
  2027-01-08 00:00,2027-01-08 01:00,show,Slow Hours
  2027-01-08 00:00:30,2027-01-08 00:00:50,silence,Transmitter check
  """

const settings = "--start '2027-01-07 23:59:30' --rate 1000"

// Runs a scene on a machine that has plan.csv, bad.csv and good.raw, which is 3 s of music.
pub fn with_tool(scene: fn()) {
  recording = encode(music(3000))
  files: List<(Str, [u8])> = [
    ("plan.csv", plan.bytes),
    ("bad.csv", "x".bytes),
    ("good.raw", recording[..]),
  ]
  scenarios.run(main, autostart: false, files: files, scene)
}

// Runs the command on a recording. `schedule` and `grid` are the rows of those files, without their
// headers. It runs twice, since a file and standard input have to give the same answer.
pub fn check(
  recording: [u8],
  schedule: Str? = none,
  grid: Str? = none,
  start: Str = "2027-01-08",
  until: Str? = none,
  rate: Int = sounds.rate,
) -> CommandResult {
  var arguments = "--start '{start}' --rate {rate}", outcome = CommandResult {}
  if until is some(time) { arguments += " --until '{time}'" }

  scenarios.run(main, autostart: false, () => {
    if schedule is some(rows) {
      scenarios.write_file("schedule.csv", "start,end,kind,title\n{rows}\n")
      arguments += " schedule.csv"
    }

    if grid is some(rows) {
      scenarios.write_file("week.csv", "days,start,end,kind,title\n{rows}\n")
      arguments += " --weekly week.csv"
    }

    outcome = run_command("- {arguments}", input: recording)
    scenarios.write_file("night.raw", recording)
    expect run_command("night.raw {arguments}") == outcome
  })

  outcome
}

// A report opens with the "Checked" line and a blank one. If it has incidents, their count and the
// names of the columns come next.
const opening_lines = 2
const table_heading_lines = 2

pub fn has_no_incidents(outcome: CommandResult) -> Bool {
  outcome.exit_code == 0 and outcome.stdout.lines()[opening_lines..] == ["No incidents."]
}

// The lines of a report from its first incident to its end.
pub fn incident_lines(outcome: CommandResult) -> List<Text> {
  expect outcome.exit_code == 1
  outcome.stdout.lines()[opening_lines + table_heading_lines..].map(line => "{line}")
}

fn check_input(input: [u8]) -> CommandResult { run_command("- plan.csv {settings}", input: input) }

test "a healthy recording has no incidents" with scenarios {
  with_tool(() => {
    expect run_command("good.raw plan.csv {settings}") == CommandResult {
      stdout: """
        Checked 2027-01-07 23:59:30 to 2027-01-07 23:59:33 (3000 samples at 1000 Hz).

        No incidents.

        """,
    }
  })
}

test "a bad night gives each incident's time, probable kind and show" with scenarios {
  night = music(10_000)
    + inverted(music(4000, seed: 3))
    + music(11_500, seed: 4)
    + looped(music(256, seed: 5), 1500)
    + silence(8000)
    + music(25_000, -52.0)
    + silence(22_000)  // The declared silence, which overruns a little.
    + music(5000, seed: 6)
    + looped(music(100, seed: 7), 2000)
  with_tool(() => {
    expect check_input(encode(night)) == CommandResult {
      exit_code: 1,
      stdout: """
        Checked 2027-01-07 23:59:30 to 2027-01-08 00:00:59 (89000 samples at 1000 Hz).

        3 incidents:
        #  Time                 Length       Probable kind                  Show                     Samples
        1  2027-01-07 23:59:40  0:00:04.000  canceling channels             Night Owls               10000-14000
        2  2027-01-07 23:59:55  0:00:09.500  dead air                       Night Owls / Slow Hours  25500-35000
           2027-01-07 23:59:55  0:00:01.500  - stuck buffer of 256 samples                           25500-27000
           2027-01-07 23:59:57  0:00:08.000  - dead air                                              27000-35000
        3  2027-01-08 00:00:57  0:00:02.000  stuck buffer of 100 samples    Slow Hours               87000-89000

        Quiet, but probably not a fault:
          2027-01-08 00:00:05  0:00:25.000  quiet passage  Slow Hours  35000-60000

        """,
    }
  })
}

// Checks a recording that starts at midnight, against a schedule with these rows.
fn check_night(night: [Frame], rows: Str) -> CommandResult {
  scenarios.write_file("night.csv", "start,end,kind,title\n{rows}\n")
  run_command("- night.csv --start 2027-01-08 --rate 1000", input: encode(night))
}

fn refused(message: Str) -> CommandResult {
  CommandResult { exit_code: 2, stderr: "aircheck: {message}\n" }
}

test "it refuses input that it can't use" with scenarios {
  with_tool(() => {
    expect run_command("x plan.csv {settings}") == refused("\"x\": no such file or folder")
    expect run_command("good.raw x {settings}") == refused("\"x\": no such file or folder")
    expect check_input("RIFF1234WAVE")
      == refused("the recording is in WAV format: decode it to raw samples first")
    expect check_input("ID3\u{4}1234")
      == refused("the recording is in MP3 format: decode it to raw samples first")
    expect check_input([]) == refused("the recording is empty")
    expect run_command("good.raw bad.csv {settings}")
      == refused("line 1 of the schedule: the header has to name the columns start,end,kind,title")
    expect run_command("good.raw plan.csv --start 22:00")
      == refused("--start isn't a date and time such as 2027-01-07 22:00")
    expect run_command("good.raw plan.csv --start 2027-01-07 --rate 48").exit_code == 2
    expect run_command("TZ=Nowhere/City good.raw plan.csv {settings}").exit_code == 2
  })
}

// Checks a recording against a grid with these rows.
fn check_week(night: [Frame], rows: Str, arguments: Str) -> CommandResult {
  scenarios.write_file("week.csv", "days,start,end,kind,title\n{rows}\n")
  run_command("- {arguments} --weekly week.csv --rate 1000", input: encode(night))
}

test "ignored columns may share a name, but one that's read may not" with scenarios {
  special = """
    days,start,end,kind,title,Host,Notes,Host,days
    Mon,2027-01-08 00:00:10,2027-01-08 00:30,show,Special,Ann,,Bo,Tue
    """
  week = "Host,days,start,end,kind,title,Host\nAnn,Fri,00:00,01:00,show,Night Owls,Bo\n"
  command = "- special.csv --weekly week.csv --start 2027-01-08 --rate 1000"
  night = encode(music(5000) + silence(10_000) + music(5000))
  with_tool(() => {
    scenarios.write_file("special.csv", special)
    scenarios.write_file("week.csv", week)
    outcome = run_command(command, input: night)
    expect outcome.exit_code == 1
      and outcome.stdout.lines()[4..]
        == ["1  2027-01-08 00:00:05  0:00:10.000  dead air       Night Owls / Special  5000-15000"]

    scenarios.write_file("week.csv", "days,start,end,kind,title,days\nFri,00:00,01:00,show,A,Sat\n")
    expect run_command("good.raw -w week.csv {settings}")
      == refused("line 1 of the grid: two columns have the same name")
  })
}

test "a bad grid is refused before the recording is opened" with scenarios {
  (rows, message) = each(
    (
      "Mon,01:00,04:00,show,Slow Hours\nSun,22:00,02:00,show,Night Owls",
      "line 2 of the grid: this show overlaps the one on line 3",
    ),
    (
      "daily,22:00,06:00,show,Overnight\ndaily,*:59:53,*:00:03,tone,Pips\nWed,04:00,04:00,silence,Check",
      "line 4 of the grid: the end is the same as the start",
    ),
  )
  with_tool(() => {
    expect check_week(music(3000), rows, "-s 2027-01-08") == refused(message)
    expect run_command("missing.raw plan.csv -w week.csv {settings}") == refused(message)
  })
}

test "it needs a schedule or a grid, and each one that's named has to be there" with scenarios {
  with_tool(() => {
    neither = run_command("good.raw {settings}")
    expect neither.exit_code == 2 and neither.stdout == ""
    expect neither.stderr.contains("a SCHEDULE or a --weekly GRID is needed")
    expect run_command("good.raw plan.csv -w x {settings}")
      == refused("can't read the grid: \"x\": no such file or folder")
    expect check_week(music(3000), "", "x -s 2027-01-08")
      == refused("\"x\": no such file or folder")
  })
}

const four_shows = """
  2027-01-07 22:00,2027-01-08 00:00,show,Night Owls
  2027-01-08 00:00,2027-01-08 03:00,show,Slow Hours
  2027-01-08 03:00,2027-01-08 06:00,show,Dawn Chorus
  2027-01-08 06:00,2027-01-08 09:00,show,Breakfast
  """

// Checks a recording at 100 Hz, against a schedule with these rows.
fn check_until(input: [u8], arguments: Str, rows: Str = four_shows) -> CommandResult {
  scenarios.write_file("night.csv", "start,end,kind,title\n{rows}\n")
  scenarios.write_file("night.raw", input)
  run_command("night.raw night.csv {arguments} --rate 100")
}

const two_to_six = "--start '2027-01-08 02:00' --until '2027-01-08 06:00'"

test "a recording that stops early is dead air until it should have ended" with scenarios {
  with_tool(() => {
    expect check_until(encode(music(1000)), two_to_six) == CommandResult {
      exit_code: 1,
      stdout: """
        Checked 2027-01-08 02:00:00 to 2027-01-08 02:00:10 (1000 samples at 100 Hz).

        1 incident:
        #  Time                 Length       Probable kind            Show                      Samples
        1  2027-01-08 02:00:10  3:59:50.000  dead air (not recorded)  Slow Hours / Dawn Chorus  1000-1440000

        """,
    }
  })
}

const ten_seconds = "--start '2027-01-08 02:00' -u '2027-01-08 02:00:10'"

test "it has to be five seconds short" with scenarios {
  with_tool(() => {
    short = check_until(encode(music(500)), ten_seconds)
    expect short.exit_code == 1
      and short.stdout.lines()[4..]
        == ["1  2027-01-08 02:00:05  0:00:05.000  dead air (not recorded)  Slow Hours  500-1000"]

    expect check_until(encode(music(501)), ten_seconds) == CommandResult {
      stdout: """
        Checked 2027-01-08 02:00:00 to 2027-01-08 02:00:05 (501 samples at 100 Hz).

        No incidents.

        """,
    }
  })
}

test "a recording that runs past --until is checked whole" with scenarios {
  night = encode(music(600) + silence(600) + music(200))
  with_tool(() => {
    outcome = check_until(night, "--start '2027-01-08 02:00' --until '2027-01-08 02:00:03'")
    expect outcome == check_until(night, "--start '2027-01-08 02:00'")
    expect outcome.exit_code == 1
      and outcome.stdout.lines()[4..]
        == ["1  2027-01-08 02:00:06  0:00:06.000  dead air       Slow Hours  600-1200"]
  })
}

test "missing time has the shows of both files, and joins no dead air that was heard"
    with scenarios {
  week = """
    days,start,end,kind,title
    Mon-Fri,22:00,02:00,show,Night Owls
    daily,02:00,06:00,show,Dawn Chorus
    daily,06:00,09:00,show,Breakfast
    """
  with_tool(() => {
    scenarios.write_file("week.csv", week)
    outcome = check_until(
      encode(music(300) + silence(750)),
      "--weekly week.csv --start '2027-01-08 01:00' --until '2027-01-08 06:30'",
      "2027-01-08 03:00,2027-01-08 04:00,show,Meteor Watch",
    )
    expect outcome.exit_code == 1
      and outcome.stdout.lines() == [
        "Checked 2027-01-08 01:00:00 to 2027-01-08 01:00:10 (1050 samples at 100 Hz).",
        "",
        "2 incidents:",
        "#  Time                 Length       Probable kind            Show                                                               Samples",
        "1  2027-01-08 01:00:03  0:00:07.500  dead air                 Night Owls                                                         300-1050",
        "2  2027-01-08 01:00:10  5:29:49.500  dead air (not recorded)  Night Owls / Dawn Chorus / Meteor Watch / Dawn Chorus / Breakfast  1050-1980000",
      ]
  })
}

test "the recurring groups and their show changes describe the recording alone" with scenarios {
  rows = """
    2027-01-07 22:00,2027-01-08 00:00,show,Night Owls
    2027-01-08 00:00,2027-01-08 00:02:05,show,News
    2027-01-08 00:02:05,2027-01-08 03:00,show,Slow Hours
    2027-01-08 03:00,2027-01-08 06:00,show,Dawn Chorus
    """
  night = encode(music(500) + silence(600) + music(11_900) + silence(600) + music(400))
  with_tool(() => {
    outcome = check_until(night, "--start '2027-01-07 23:59:55' --until '2027-01-08 06:00'", rows)
    expect outcome == CommandResult {
      exit_code: 1,
      stdout: """
        Checked 2027-01-07 23:59:55 to 2027-01-08 00:02:15 (14000 samples at 100 Hz).

        3 incidents:
        #  Time                 Length       Probable kind            Show                      Samples
        1  2027-01-08 00:00:00  0:00:06.000  dead air                 News                      500-1100
        2  2027-01-08 00:02:05  0:00:06.000  dead air                 Slow Hours                13000-13600
        3  2027-01-08 00:02:15  5:57:45.000  dead air (not recorded)  Slow Hours / Dawn Chorus  14000-2160500

        Recurring dead air, at 2 of 2 show changes:
          2027-01-08 00:00:00  Night Owls -> News  #1
          2027-01-08 00:02:05  News -> Slow Hours  #2

        """,
    }
  })
}

test "silence that either file declares isn't dead air, even if it wasn't recorded" with scenarios {
  rows = "{four_shows}\n2027-01-08 02:30,2027-01-08 03:00,silence,Transmitter check"
  with_tool(() => {
    scenarios.write_file("week.csv", "days,start,end,kind,title\nFri,05:00,07:00,silence,")
    outcome = check_until(encode(music(1000)), "{two_to_six} -w week.csv", rows)
    expect outcome.exit_code == 1
      and outcome.stdout.lines()[4..] == [
        "1  2027-01-08 02:00:10  0:29:50.000  dead air (not recorded)  Slow Hours   1000-180000",
        "2  2027-01-08 03:00:00  2:00:00.000  dead air (not recorded)  Dawn Chorus  360000-1080000",
      ]

    off_air = "2027-01-08 02:00:10,2027-01-08 06:00,silence,"
    excused = check_until(encode(music(1000)), two_to_six, off_air)
    expect excused.exit_code == 0 and excused.stdout.lines()[2..] == ["No incidents."]
  })
}

test "with --until, an empty recording is refused, and a cut sample is flagged" with scenarios {
  with_tool(() => {
    expect check_until(each("", "123"), ten_seconds) == refused("the recording is empty")

    cut = check_until(encode(music(500)) + [1, 2, 3], ten_seconds)
    expect cut.exit_code == 2 and cut.stderr.contains("ends in the middle of a sample")
    expect cut.stdout == check_until(encode(music(500)), ten_seconds).stdout
  })
}

test "a bad --until is refused before the recording is opened" with scenarios {
  (until, problem) = each(
    ("06:00", "isn't a date and time such as 2027-01-07 22:00"),
    ("", "isn't a date and time such as 2027-01-07 22:00"),
    ("2027-01-08 06:00:00.5", "isn't a whole second"),
    ("2027-01-08 02:00", "isn't after the start"),
    ("0001-01-01", "isn't after the start"),
    ("2027-02-08 02:00:01", "is more than 744 hours after the start"),
    ("9999-12-31", "is more than 744 hours after the start"),
  )
  with_tool(() => {
    expect run_command("missing.raw plan.csv -s '2027-01-08 02:00' -u '{until}' -r 384000")
      == refused("--until {problem}")
  })
}

fn check_in_new_york(start: Str, until: Str) -> CommandResult {
  run_command("TZ=EST5EDT,M3.2.0,M11.1.0 good.raw plan.csv -s '{start}' -u '{until}' -r 1000")
}

test "--until is read as --start is, and counts the hours that pass as the clocks change"
    with scenarios {
  with_tool(() => {
    expect check_in_new_york("2027-03-14", "2027-03-14 02:30")
      == refused("--until never comes, as the clocks go forward")
    expect check_in_new_york("2027-11-07", "2027-11-07 01:30") == refused(
      "--until comes twice, as the clocks go back: add its UTC offset, as in 01:30-04:00"
    )
    expect check_in_new_york("2027-11-07 01:45-04:00", "2027-11-07 01:15-05:00").stdout.lines()[4..]
      == [
        "1  2027-11-07 01:45:03-04:00  0:29:57.000  dead air (not recorded)  (no show)  3000-1800000",
      ]

    expect check_in_new_york("2027-11-01", "2027-12-02")
      == refused("--until is more than 744 hours after the start")
    expect check_in_new_york("2027-03-01", "2027-04-01 01:00").stdout.lines()[4..] == [
      "1  2027-03-01 00:00:03  743:59:57.000  dead air (not recorded)  (no show)  3000-2678400000",
    ]
  })
}

test "a schedule whose stray quotes swallow a declared silence is refused" with scenarios {
  rows = """
    2027-01-08 00:00,2027-01-08 01:00,show,"Night Owls
    2027-01-08 00:00:02,2027-01-08 00:00:12,silence,Transmitter check
    2027-01-08 01:00,2027-01-08 02:00,show,Twelve Inch"
    """
  with_tool(() => {
    expect check_night(music(2000) + silence(10_000) + music(2000), rows)
      == refused("line 2 of the schedule: a cell has a line break: look for a stray quote")
  })
}

// Made-up frames of 384 bytes, with the first 100 bytes cut off.
fn mp3_capture(frames: Size) -> List<u8> {
  frame = concat([[0xff, 0xfb, 0x94, 0x00], encode(music(95))[..]])
  copy List.filled_by(384 * frames, at => frame[at % 384])[100..]
}

test "M4A and untagged MP3 are refused, from a file or from standard input" with scenarios {
  m4a = concat(["\u{0}\u{0}\u{0} ftypM4A ", encode(music(200))])
  (input, format) = each((m4a, "M4A"), (mp3_capture(4), "MP3"))
  expected = refused("the recording is in {format} format: decode it to raw samples first")
  with_tool(() => {
    scenarios.write_file("night", input)
    expect run_command("night plan.csv {settings}") == expected
    expect check_input(input) == expected
  })
}

test "an MP3 with a long ID3v2.2 tag is refused" with scenarios {
  var tag = concat(["ID3", [2, 0, 0, 0, 0, 0x20, 0], "TT2", [0, 0, 6, 0], "Night"])
  tag.grow_to(10 + 4096, 0)
  with_tool(() => {
    expect check_input(tag + each(mp3_capture(4), encode(music(300))) + [0, 0])
      == refused("the recording is in MP3 format: decode it to raw samples first")
  })
}

test "samples with only one or two MP3 headers in a row are scanned" with scenarios {
  with_tool(() => {
    outcome = check_input(mp3_capture(each(2, 3)) + encode(music(2000)))
    expect outcome.exit_code == 0 and outcome.stdout.ends_with("No incidents.\n")
  })
}

test "a recording that's cut off is reported on, and then flagged" with scenarios {
  with_tool(() => {
    outcome = check_input("12345")
    expect outcome.exit_code == 2 and outcome.stdout.ends_with("No incidents.\n")
    expect outcome.stderr.contains("ends in the middle of a sample")
  })
}

test "a report that can't be written isn't a success" with scenarios {
  with_tool(() => {
    process = start_command("good.raw plan.csv {settings}")
    process.close_output()
    expect process.wait_for_exit(1m) == 3
  })
}

// Gives the command time to read each piece before the next one comes.
fn check_in_pieces(input: [u8], size: Size) -> CommandResult {
  process = start_command("- plan.csv {settings}")
  for piece in input.chunks(size) {
    process.type_bytes(piece)
    _ = tasks.sleep(1ms)
  }

  process.close_input()
  exit_code = process.wait_for_exit(1m) else panic("it ends with its input")
  CommandResult { exit_code, stdout: process.stdout(), stderr: process.stderr() }
}

test "a slow pipe gives the same answer as a fast one" with scenarios {
  night = encode(music(123) + looped(music(77), 1500) + silence(5200)) + [7]
  with_tool(() => {
    expect check_input(night).stdout.contains("stuck buffer of 77 samples")
    expect check_in_pieces(night, each(99, 401)) == check_input(night)
    expect check_in_pieces("RIFF", 1) == check_input("RIFF")
  })
}

test "a slow pipe is refused as a fast one is" with scenarios {
  input = each(concat(["1234ftyp"]), encode(music(900)) + mp3_capture(4))
  with_tool(() => {
    expect check_input(input).stderr.contains("decode it")
    expect check_in_pieces(input, each(5, 401)) == check_input(input)
  })
}
