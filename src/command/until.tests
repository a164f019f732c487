// The command with --until, which reports the time that's missing from a recording.
import server/scenarios { CommandResult }
import ../main { check, has_no_incidents, incident_lines, new_york }
import ../sounds { encode, music, silence }

with scenarios

const four_shows = """
  2027-01-07 22:00,2027-01-08 00:00,show,Night Owls
  2027-01-08 00:00,2027-01-08 03:00,show,Slow Hours
  2027-01-08 03:00,2027-01-08 06:00,show,Dawn Chorus
  2027-01-08 06:00,2027-01-08 09:00,show,Breakfast
  """

const rate = 100
const two = "2027-01-08 02:00"
const six = "2027-01-08 06:00"
const ten_seconds_later = "2027-01-08 02:00:10"

test "a recording that stops early is dead air until it should have ended" {
  expect check(encode(music(1000)), four_shows, start: two, until: six, rate: rate)
    == CommandResult {
      exit_code: 1,
      stdout: """
        Checked 2027-01-08 02:00:00 to 2027-01-08 02:00:10 (1000 samples at 100 Hz).

        1 incident:
        #  Time                 Length       Probable kind            Show                      Samples
        1  2027-01-08 02:00:10  3:59:50.000  dead air (not recorded)  Slow Hours / Dawn Chorus  1000-1440000

        """,
    }
}

test "a recording has to stop five seconds before --until to be an incident" {
  short = check(encode(music(500)), four_shows, start: two, until: ten_seconds_later, rate: rate)
  expect incident_lines(short)
    == ["1  2027-01-08 02:00:05  0:00:05.000  dead air (not recorded)  Slow Hours  500-1000"]

  expect check(encode(music(501)), four_shows, start: two, until: ten_seconds_later, rate: rate)
    == CommandResult {
      stdout: """
        Checked 2027-01-08 02:00:00 to 2027-01-08 02:00:05 (501 samples at 100 Hz).

        No incidents.

        """,
    }
}

test "a recording that runs past --until is checked whole" {
  night = encode(music(600) + silence(600) + music(200))
  outcome = check(night, four_shows, start: two, until: "2027-01-08 02:00:03", rate: rate)
  expect outcome == check(night, four_shows, start: two, rate: rate)
  expect incident_lines(outcome)
    == ["1  2027-01-08 02:00:06  0:00:06.000  dead air       Slow Hours  600-1200"]
}

test "missing time has the shows of both files, and joins no dead air that was heard" {
  grid = """
    Mon-Fri,22:00,02:00,show,Night Owls
    daily,02:00,06:00,show,Dawn Chorus
    daily,06:00,09:00,show,Breakfast
    """
  special = "2027-01-08 03:00,2027-01-08 04:00,show,Meteor Watch"
  night = encode(music(300) + silence(750))
  expect check(
    night,
    special,
    grid,
    start: "2027-01-08 01:00",
    until: "2027-01-08 06:30",
    rate: rate,
  )
    == CommandResult {
      exit_code: 1,
      stdout: """
        Checked 2027-01-08 01:00:00 to 2027-01-08 01:00:10 (1050 samples at 100 Hz).

        2 incidents:
        #  Time                 Length       Probable kind            Show                                                               Samples
        1  2027-01-08 01:00:03  0:00:07.500  dead air                 Night Owls                                                         300-1050
        2  2027-01-08 01:00:10  5:29:49.500  dead air (not recorded)  Night Owls / Dawn Chorus / Meteor Watch / Dawn Chorus / Breakfast  1050-1980000

        """,
    }
}

test "with --until, the recurring groups and their show changes describe the recording alone" {
  rows = """
    2027-01-07 22:00,2027-01-08 00:00,show,Night Owls
    2027-01-08 00:00,2027-01-08 00:02:05,show,News
    2027-01-08 00:02:05,2027-01-08 03:00,show,Slow Hours
    2027-01-08 03:00,2027-01-08 06:00,show,Dawn Chorus
    """
  night = encode(music(500) + silence(600) + music(11_900) + silence(600) + music(400))
  expect check(night, rows, start: "2027-01-07 23:59:55", until: six, rate: rate) == CommandResult {
    exit_code: 1,
    stdout: """
      Checked 2027-01-07 23:59:55 to 2027-01-08 00:02:15 (14000 samples at 100 Hz).

      3 incidents:
      #  Time                 Length       Probable kind            Show                      Samples
      1  2027-01-08 00:00:00  0:00:06.000  dead air                 News                      500-1100
      2  2027-01-08 00:02:05  0:00:06.000  dead air                 Slow Hours                13000-13600
      3  2027-01-08 00:02:15  5:57:45.000  dead air (not recorded)  Slow Hours / Dawn Chorus  14000-2160500

      Recurring dead air, at 2 of 2 show changes:
        2027-01-08 00:00:00  Night Owls -> News  #1
        2027-01-08 00:02:05  News -> Slow Hours  #2

      """,
  }
}

test "silence that either file declares isn't dead air, even if it wasn't recorded" {
  night = encode(music(1000))
  rows = "{four_shows}\n2027-01-08 02:30,2027-01-08 03:00,silence,Transmitter check"
  outcome = check(night, rows, "Fri,05:00,07:00,silence,", start: two, until: six, rate: rate)
  expect incident_lines(outcome) == [
    "1  2027-01-08 02:00:10  0:29:50.000  dead air (not recorded)  Slow Hours   1000-180000",
    "2  2027-01-08 03:00:00  2:00:00.000  dead air (not recorded)  Dawn Chorus  360000-1080000",
  ]

  off_air = "2027-01-08 02:00:10,2027-01-08 06:00,silence,"
  expect has_no_incidents(check(night, off_air, start: two, until: six, rate: rate))
}

test "with --until, a recording that ends in the middle of a sample is reported on, and flagged" {
  night = encode(music(500))
  whole = check(night, four_shows, start: two, until: ten_seconds_later, rate: rate)
  cut = check(night + [1, 2, 3], four_shows, start: two, until: ten_seconds_later, rate: rate)
  expect cut.exit_code == 2 and cut.stderr.contains("ends in the middle of a sample")
  expect cut.stdout == whole.stdout
}

test "--until counts the hours that pass as the clocks change" {
  night = encode(music(3000))
  (start, until, expected) = each(
    (
      "2027-11-07 01:45-04:00",
      "2027-11-07 01:15-05:00",
      "1  2027-11-07 01:45:03-04:00  0:29:57.000  dead air (not recorded)  (no show)  3000-1800000",
    ),
    (
      "2027-03-01",
      "2027-04-01 01:00",
      "1  2027-03-01 00:00:03  743:59:57.000  dead air (not recorded)  (no show)  3000-2678400000",
    ),
  )
  expect incident_lines(check(night, four_shows, start: start, until: until, zone: new_york))
    == [expected]
}
