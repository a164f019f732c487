// The command with a weekly grid, alone or with a schedule.
import server/scenarios { CommandResult, run_command }
import ../main { check, incident_lines, with_tool }
import ../sounds { encode, music, silence }

with scenarios

test "a grid can stand in for the schedule, and the options have short names" {
  grid = """
    Mon-Fri,22:00,00:00,show,Night Owls
    Mon-Fri,00:00,02:00,show,Slow Hours
    sat SUN Sat,00:00,02:00,show,Weekend
    """
  night = encode(music(15_000) + silence(12_000) + music(5000))
  outcome = check(night, grid: grid, start: "2027-01-08 23:59:40")
  expect outcome == CommandResult {
    exit_code: 1,
    stdout: """
      Checked 2027-01-08 23:59:40 to 2027-01-09 00:00:12 (32000 samples at 1000 Hz).

      1 incident:
      #  Time                 Length       Probable kind  Show                  Samples
      1  2027-01-08 23:59:55  0:00:12.000  dead air       Night Owls / Weekend  15000-27000

      """,
  }

  with_tool(() => {
    scenarios.write_file("week.csv", "days,start,end,kind,title\n{grid}")
    expect run_command("- -w week.csv -s '2027-01-08 23:59:40' -r 1000", input: night) == outcome
  })
}

test "a weekly row's days are those on which it starts" {
  grid = """
    Fri-Mon,23:00,03:00,show,Long Weekend
    Tue-Thu,23:00,03:00,show,Midweek
    Tue,01:00:05,01:00:15,silence,
    Mon,01:00:15,01:00:30,silence,
    """
  night = music(5000) + silence(20_000) + music(5000)
  expect incident_lines(check(encode(night), grid: grid, start: "2027-01-12 01:00"))
    == ["1  2027-01-12 01:00:15  0:00:10.000  dead air       Long Weekend  15000-25000"]
}

test "a one-off show moves the show changes, and the grid's silence still applies" {
  grid = """
    Thu,22:00,00:01,show,Night Owls
    Fri,00:01,03:00,show,Slow Hours
    daily,*:00:40,*:00:50,silence,
    """
  special = "2027-01-08 00:00:10,2027-01-08 00:02:20,show,Election Special"
  night = music(7000)
    + silence(6000)
    + music(27_000)
    + silence(10_000)
    + music(88_000)
    + silence(6000)
    + music(6000)
  expect incident_lines(check(encode(night), special, grid)) == [
    "1  2027-01-08 00:00:07  0:00:06.000  dead air       Night Owls / Election Special  7000-13000",
    "2  2027-01-08 00:02:18  0:00:06.000  dead air       Election Special / Slow Hours  138000-144000",
    "",
    "Recurring dead air, at 2 of 2 show changes:",
    "  2027-01-08 00:00:10  Night Owls -> Election Special  #1",
    "  2027-01-08 00:02:20  Election Special -> Slow Hours  #2",
  ]
}

test "weekly shows that are just outside the recording still make show changes" {
  grid = """
    Sun,23:00,23:59,show,A minute before
    Sun,23:59:30,23:59:40,show,Before
    Mon,00:02:20,00:02:30,show,After
    Mon,00:03:10,01:00,show,A minute after
    """
  night = music(3000) + silence(6000) + music(112_000) + silence(6000) + music(3000)
  expect incident_lines(check(encode(night), grid: grid, start: "2027-01-11")) == [
    "1  2027-01-11 00:00:03  0:00:06.000  dead air       (no show)  3000-9000",
    "2  2027-01-11 00:02:01  0:00:06.000  dead air       (no show)  121000-127000",
    "",
    "Recurring dead air, at 2 of 6 show changes:",
    "  2027-01-10 23:59:40  Before -> (no show)  #1",
    "  2027-01-11 00:02:20  (no show) -> After   #2",
  ]
}
