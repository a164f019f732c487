// The input that the command refuses, and what it says.
import server/scenarios { CommandResult, run_command }
import ../main { check, has_no_incidents, new_york, pipe_in_pieces, settings, with_tool }
import ../sounds { encode, music, silence }

with scenarios

fn refused(message: Str) -> CommandResult {
  CommandResult { exit_code: 2, stderr: "aircheck: {message}\n" }
}

test "a bad --start, --rate or time zone is refused" {
  with_tool(() => {
    expect run_command("good.raw plan.csv --start 22:00")
      == refused("--start isn't a date and time such as 2027-01-07 22:00")
    expect run_command("good.raw plan.csv --start 2027-01-07 --rate 48").exit_code == 2
    expect run_command("TZ=Nowhere/City good.raw plan.csv {settings}").exit_code == 2
  })
}

test "a bad --until is refused before the recording is opened" {
  (until, problem) = each(
    ("06:00", "isn't a date and time such as 2027-01-07 22:00"),
    ("", "isn't a date and time such as 2027-01-07 22:00"),
    ("2027-01-08 06:00:00.5", "isn't a whole second"),
    ("2027-01-08 02:00", "isn't after the start"),
    ("0001-01-01", "isn't after the start"),
    ("2027-02-08 02:00:01", "is more than 744 hours after the start"),
    ("9999-12-31", "is more than 744 hours after the start"),
  )
  with_tool(() => {
    expect run_command("missing.raw plan.csv -s '2027-01-08 02:00' -u '{until}' -r 384000")
      == refused("--until {problem}")
  })
}

test "an --until that the clocks skip, repeat or put over 744 hours away is refused" {
  (start, until, problem) = each(
    ("2027-03-14", "2027-03-14 02:30", "never comes, as the clocks go forward"),
    (
      "2027-11-07",
      "2027-11-07 01:30",
      "comes twice, as the clocks go back: add its UTC offset, as in 01:30-04:00",
    ),
    ("2027-11-01", "2027-12-02", "is more than 744 hours after the start"),
  )
  expect check(encode(music(3000)), schedule: "", start: start, until: until, zone: new_york)
    == refused("--until {problem}")
}

test "a command with neither a schedule nor a grid is refused" {
  outcome = check(encode(music(3000)))
  expect outcome.exit_code == 2 and outcome.stdout == ""
  expect outcome.stderr.contains("a SCHEDULE or a --weekly GRID is needed")
}

test "a recording, a schedule or a grid that's named has to be there" {
  missing = "\"x\": no such file or folder"
  with_tool(() => {
    scenarios.write_file("week.csv", "days,start,end,kind,title\n")
    expect run_command("x plan.csv {settings}") == refused(missing)
    expect run_command("good.raw x {settings}") == refused(missing)
    expect run_command("good.raw x -w week.csv {settings}") == refused(missing)
    expect run_command("good.raw plan.csv -w x {settings}")
      == refused("can't read the grid: {missing}")
  })
}

test "a header that lacks a column, or repeats one that's read, is refused" {
  with_tool(() => {
    scenarios.write_file("bad.csv", "x")
    expect run_command("good.raw bad.csv {settings}")
      == refused("line 1 of the schedule: the header has to name the columns start,end,kind,title")

    scenarios.write_file("week.csv", "days,start,end,kind,title,days\nFri,00:00,01:00,show,A,Sat\n")
    expect run_command("good.raw -w week.csv {settings}")
      == refused("line 1 of the grid: two columns have the same name")
  })
}

test "a schedule whose stray quotes swallow a declared silence is refused" {
  rows = """
    2027-01-08 00:00,2027-01-08 01:00,show,"Night Owls
    2027-01-08 00:00:02,2027-01-08 00:00:12,silence,Transmitter check
    2027-01-08 01:00,2027-01-08 02:00,show,Twelve Inch"
    """
  expect check(encode(music(2000) + silence(10_000) + music(2000)), rows)
    == refused("line 2 of the schedule: a cell has a line break: look for a stray quote")
}

test "a bad grid is refused before the recording is opened" {
  (grid, message) = each(
    (
      "Mon,01:00,04:00,show,Slow Hours\nSun,22:00,02:00,show,Night Owls",
      "line 2 of the grid: this show overlaps the one on line 3",
    ),
    (
      "daily,22:00,06:00,show,Overnight\ndaily,*:59:53,*:00:03,tone,Pips\nWed,04:00,04:00,silence,Check",
      "line 4 of the grid: the end is the same as the start",
    ),
  )
  expect check(encode(music(3000)), grid: grid) == refused(message)
  with_tool(() => {
    scenarios.write_file("week.csv", "days,start,end,kind,title\n{grid}\n")
    expect run_command("missing.raw plan.csv -w week.csv {settings}") == refused(message)
  })
}

test "a recording with no whole sample is refused, with or without --until" {
  until: Str? = each(none, "2027-01-08 00:00:10")
  expect check(each("", "123"), schedule: "", until: until) == refused("the recording is empty")
}

fn refused_as(format: Str) -> CommandResult {
  refused("the recording is in {format} format: decode it to raw samples first")
}

// Made-up frames of 384 bytes, with the first 100 bytes cut off.
fn mp3_capture(frames: Size) -> List<u8> {
  frame = concat([[0xff, 0xfb, 0x94, 0x00], encode(music(95))[..]])
  copy List.filled_by(384 * frames, at => frame[at % 384])[100..]
}

test "WAV, M4A and MP3 with or without a tag are refused" {
  (recording, format) = each(
    (concat(["RIFF1234WAVE"]), "WAV"),
    (concat(["RIFF1234WAVEfmt ", encode(music(300))]), "WAV"),
    (concat(["\u{0}\u{0}\u{0} ftypM4A ", encode(music(200))]), "M4A"),
    (concat(["ID3\u{4}1234"]), "MP3"),
    (mp3_capture(4), "MP3"),
  )
  expect check(recording, schedule: "") == refused_as(format)
}

test "an MP3 with a long ID3v2.2 tag is refused" {
  var tag = concat(["ID3", [2, 0, 0, 0, 0, 0x20, 0], "TT2", [0, 0, 6, 0], "Night"])
  tag.grow_to(10 + 4096, 0)
  expect check(tag + each(mp3_capture(4), encode(music(300))) + [0, 0], schedule: "")
    == refused_as("MP3")
}

test "samples with only one or two MP3 headers in a row aren't refused" {
  expect has_no_incidents(check(mp3_capture(each(2, 3)) + encode(music(2000)), schedule: ""))
}

test "a format is refused from a slow pipe as it is from a fast one" {
  (recording, format) = each(
    (concat(["RIFF"]), "WAV"),
    (concat(["1234ftyp"]), "M4A"),
    (encode(music(900)) + mp3_capture(4), "MP3"),
  )
  expect check(recording, schedule: "") == refused_as(format)
  expect pipe_in_pieces(recording, each(1, 5, 401)) == refused_as(format)
}
