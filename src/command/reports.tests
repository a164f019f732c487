// What the command prints for each kind of night.
import server/scenarios { CommandResult }
import ../main { check }
import ../pcm { Frame }
import ../sounds { encode, hiss, inverted, looped, music, shaped_noise, silence }

with scenarios

const around_midnight = """
  2027-01-07 23:00,2027-01-08 00:00,show,Night Owls
  2027-01-08 00:00,2027-01-08 01:00,show,Slow Hours
  2027-01-08 00:00:30,2027-01-08 00:00:50,silence,Transmitter check
  """

test "a healthy recording has no incidents" {
  expect check(encode(music(3000)), around_midnight, start: "2027-01-07 23:59:30")
    == CommandResult {
      stdout: """
        Checked 2027-01-07 23:59:30 to 2027-01-07 23:59:33 (3000 samples at 1000 Hz).

        No incidents.

        """,
    }
}

test "a bad night gives each incident's time, probable kind and show" {
  night = music(10_000)
    + inverted(music(4000, seed: 3))
    + music(11_500, seed: 4)
    + looped(music(256, seed: 5), 1500)
    + silence(8000)
    + music(25_000, -52.0)
    + silence(22_000)  // The declared silence, which overruns a little.
    + music(5000, seed: 6)
    + looped(music(100, seed: 7), 2000)
  expect check(encode(night), around_midnight, start: "2027-01-07 23:59:30") == CommandResult {
    exit_code: 1,
    stdout: """
      Checked 2027-01-07 23:59:30 to 2027-01-08 00:00:59 (89000 samples at 1000 Hz).

      3 incidents:
      #  Time                 Length       Probable kind                  Show                     Samples
      1  2027-01-07 23:59:40  0:00:04.000  canceling channels             Night Owls               10000-14000
      2  2027-01-07 23:59:55  0:00:09.500  dead air                       Night Owls / Slow Hours  25500-35000
         2027-01-07 23:59:55  0:00:01.500  - stuck buffer of 256 samples                           25500-27000
         2027-01-07 23:59:57  0:00:08.000  - dead air                                              27000-35000
      3  2027-01-08 00:00:57  0:00:02.000  stuck buffer of 100 samples    Slow Hours               87000-89000

      Quiet, but probably not a fault:
        2027-01-08 00:00:05  0:00:25.000  quiet passage  Slow Hours  35000-60000

      """,
  }
}

const two_shows = """
  2027-01-08 00:00,2027-01-08 03:00,show,Slow Hours
  2027-01-08 03:00,2027-01-08 06:00,show,Dawn Chorus
  """

const two = "2027-01-08 02:00"

// Both channels are the same, since at 100 Hz unrelated ones can cancel by chance.
fn loud(length: Size, seed: u64 = 1) -> List<Frame> {
  hiss(length, -12.0, seed).map(frame => Frame { ..frame, right: frame.left })
}

// At 100 Hz this changes its level twice a second, so it's never steady.
fn soft(length: Size) -> List<Frame> {
  shaped_noise(length, 1, at => if at % 100 < 50 { -47.0 } else { -62.0 })
}

test "canceling channels are reported when their spells add up to two seconds" {
  too_short = loud(300) + inverted(loud(190)) + loud(700)
  night = too_short + inverted(loud(100)) + loud(200) + inverted(loud(100)) + loud(300)
  expect check(encode(night), two_shows, start: two, rate: 100) == CommandResult {
    exit_code: 1,
    stdout: """
      Checked 2027-01-08 02:00:00 to 2027-01-08 02:00:18 (1890 samples at 100 Hz).

      1 incident:
      #  Time                 Length       Probable kind       Show        Samples
      1  2027-01-08 02:00:11  0:00:04.000  canceling channels  Slow Hours  1190-1590

      """,
  }
}

test "a channel that's lost for ten seconds is reported with its side" {
  no_left = loud(1000).map(frame => Frame { ..frame, left: 0 })
  no_right = loud(1000).map(frame => Frame { ..frame, right: 0 })
  night = loud(200) + no_left + loud(600) + no_right[..990] + loud(600) + no_right + loud(200)
  expect check(encode(night), two_shows, start: two, rate: 100) == CommandResult {
    exit_code: 1,
    stdout: """
      Checked 2027-01-08 02:00:00 to 2027-01-08 02:00:45 (4590 samples at 100 Hz).

      2 incidents:
      #  Time                 Length       Probable kind       Show        Samples
      1  2027-01-08 02:00:02  0:00:10.000  lost left channel   Slow Hours  200-1200
      2  2027-01-08 02:00:33  0:00:10.000  lost right channel  Slow Hours  3390-4390

      """,
  }
}

test "an incident with mixed symptoms lists each of them" {
  night = loud(300) + looped(loud(7, seed: 2), 200) + silence(800) + loud(300)
  expect check(encode(night), two_shows, start: "2027-01-08 02:59:52", rate: 100) == CommandResult {
    exit_code: 1,
    stdout: """
      Checked 2027-01-08 02:59:52 to 2027-01-08 03:00:08 (1600 samples at 100 Hz).

      1 incident:
      #  Time                 Length       Probable kind                Show                      Samples
      1  2027-01-08 02:59:55  0:00:10.000  dead air                     Slow Hours / Dawn Chorus  300-1300
         2027-01-08 02:59:55  0:00:02.000  - stuck buffer of 7 samples                            300-500
         2027-01-08 02:59:57  0:00:08.000  - dead air                                             500-1300

      """,
  }
}

test "an incident counts a symptom that comes again within five seconds" {
  stuck = looped(loud(7, seed: 2), 150)
  night = loud(300) + stuck + loud(500) + stuck + loud(501) + stuck + loud(300)
  expect check(encode(night), two_shows, start: two, rate: 100) == CommandResult {
    exit_code: 1,
    stdout: """
      Checked 2027-01-08 02:00:00 to 2027-01-08 02:00:20 (2051 samples at 100 Hz).

      2 incidents:
      #  Time                 Length       Probable kind                       Show        Samples
      1  2027-01-08 02:00:03  0:00:08.000  stuck buffer of 7 samples, 2 times  Slow Hours  300-1100
      2  2027-01-08 02:00:16  0:00:01.500  stuck buffer of 7 samples           Slow Hours  1601-1751

      """,
  }
}

test "a quiet passage beside declared silence is listed where ten seconds of it are left" {
  rows = "{two_shows}\n2027-01-08 02:00:12,2027-01-08 02:00:23,silence,Minute of calm"
  night = loud(200) + soft(3000) + loud(200)
  expect check(encode(night), rows, start: two, rate: 100) == CommandResult {
    stdout: """
      Checked 2027-01-08 02:00:00 to 2027-01-08 02:00:34 (3400 samples at 100 Hz).

      No incidents.

      Quiet, but probably not a fault:
        2027-01-08 02:00:02  0:00:10.000  quiet passage  Slow Hours  200-1200

      """,
  }
}

test "declared silence is cut out of quiet passages, dead air and missing time alike" {
  rows = """
    {two_shows}
    2027-01-08 02:00:04,2027-01-08 02:00:07,silence,
    2027-01-08 02:00:25,2027-01-08 02:00:30,silence,
    2027-01-08 02:00:44,2027-01-08 02:01:05,silence,
    """
  night = loud(200) + soft(1500) + loud(300) + silence(1400) + loud(600)
  expect check(encode(night), rows, start: two, until: "2027-01-08 02:01:10", rate: 100)
    == CommandResult {
      exit_code: 1,
      stdout: """
        Checked 2027-01-08 02:00:00 to 2027-01-08 02:00:40 (4000 samples at 100 Hz).

        2 incidents:
        #  Time                 Length       Probable kind            Show        Samples
        1  2027-01-08 02:00:20  0:00:05.000  dead air                 Slow Hours  2000-2500
        2  2027-01-08 02:01:05  0:00:05.000  dead air (not recorded)  Slow Hours  6500-7000

        Quiet, but probably not a fault:
          2027-01-08 02:00:07  0:00:10.000  quiet passage  Slow Hours  700-1700

        """,
    }
}

test "a recording that ends in the middle of a sample still has its incidents reported" {
  night = encode(loud(300) + silence(600) + loud(100)) + [1, 2]
  expect check(night, two_shows, start: two, rate: 100) == CommandResult {
    exit_code: 2,
    stdout: """
      Checked 2027-01-08 02:00:00 to 2027-01-08 02:00:10 (1000 samples at 100 Hz).

      1 incident:
      #  Time                 Length       Probable kind  Show        Samples
      1  2027-01-08 02:00:03  0:00:06.000  dead air       Slow Hours  300-900

      """,
    stderr: "aircheck: the recording ends in the middle of a sample: it's cut off, or not 16-bit stereo\n",
  }
}
