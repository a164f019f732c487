// What the command calls dead air, and how declared silence bears on it.
import server/scenarios { CommandResult }
import ../main { check, has_no_incidents, incident_lines }
import ../pcm { Frame }
import ../sounds { encode, hiss, hum, music, silence }

with scenarios

const one_show = "2027-01-08 00:00,2027-01-08 01:00,show,Night Owls"

test "a declared silence is no incident, but an overrun of five seconds is" {
  rows = "{one_show}\n2027-01-08 00:00:10,2027-01-08 00:00:30,silence,Transmitter check"
  declared = music(2000) + silence(4980) + music(200)
  expect has_no_incidents(check(encode(declared), rows, rate: 200))

  overrun = music(2000) + silence(5000) + music(200)
  expect incident_lines(check(encode(overrun), rows, rate: 200))
    == ["1  2027-01-08 00:00:30  0:00:05.000  dead air       Night Owls  6000-7000"]
}

const silent_minute = "2027-01-08 00:00,2027-01-08 00:01,silence,"

fn announcer_after_a_minute(speech: Size, pause: Size) -> List<u8> {
  encode(silence(60_000) + music(speech) + silence(pause) + music(1000))
}

test "an announcer who follows a declared silence isn't dead air" {
  (speech, pause) = each((2100, 3000), (2000, 2900))
  expect has_no_incidents(check(announcer_after_a_minute(speech, pause), silent_minute))
}

test "2 s of speech and a pause of 3 s after a declared silence are dead air, like a dropout" {
  expect incident_lines(check(announcer_after_a_minute(2000, 3000), silent_minute))
    == ["1  2027-01-08 00:01:00  0:00:05.000  dead air       (no show)  60000-65000"]
}

test "a lost input that hums or hisses loudly is dead air" {
  night = each(hum(130_000, -30.0), hiss(130_000, -35.0))
  expect incident_lines(check(encode(night), one_show))
    == ["1  2027-01-08 00:00:00  0:02:10.000  dead air       Night Owls  0-130000"]
}

// Three seconds of loud sound on each side of the hum.
fn humming_night(seconds: Size) -> List<u8> {
  encode(hiss(3000, -12.0) + hum(1000 * seconds, -30.0) + hiss(3000, -12.0))
}

test "loud hum has to last two minutes to be dead air" {
  expect check(humming_night(120), one_show) == CommandResult {
    exit_code: 1,
    stdout: """
      Checked 2027-01-08 00:00:00 to 2027-01-08 00:02:06 (126000 samples at 1000 Hz).

      1 incident:
      #  Time                 Length       Probable kind  Show        Samples
      1  2027-01-08 00:00:03  0:02:00.000  dead air       Night Owls  3000-123000

      """,
  }

  expect has_no_incidents(check(humming_night(119), one_show))
}

test "declared silence counts toward the two minutes of loud hum, but isn't dead air" {
  rows = "{one_show}\n2027-01-08 00:00:20,2027-01-08 00:01:50,silence,Transmitter check"
  expect incident_lines(check(humming_night(120), rows)) == [
    "1  2027-01-08 00:00:03  0:00:17.000  dead air       Night Owls  3000-20000",
    "2  2027-01-08 00:01:50  0:00:13.000  dead air       Night Owls  110000-123000",
  ]
}

test "hum in a declared silence is no incident, however loud it is" {
  night = hum(130_000, each(-45.0, -26.0, -10.0))
  expect has_no_incidents(check(encode(night), "2027-01-08 00:00,2027-01-08 00:02:10,silence,"))
}

// Holes of digital silence, with sound between each one and the next.
fn dropouts(count: Size, hole: Size, between: Size) -> List<Frame> {
  var sound = silence(hole)
  for seed in 1..count { sound += music(between, seed: u64(seed)) + silence(hole) }
  sound
}

test "a stream that keeps dropping out is dead air throughout" {
  night = music(5000) + dropouts(8, 4000, 1000) + music(5000)
  expect incident_lines(check(encode(night), one_show))
    == ["1  2027-01-08 00:00:05  0:00:39.000  dead air       Night Owls  5000-44000"]
}

test "a run of dropouts has to last half a minute" {
  shorter = silence(2000) + music(1900) + dropouts(7, 2000, 2000)
  night = music(3000) + dropouts(8, 2000, 2000) + music(7000) + shorter + music(3000)
  expect incident_lines(check(encode(night), one_show))
    == ["1  2027-01-08 00:00:03  0:00:30.000  dead air       Night Owls  3000-33000"]
}

test "holes under two seconds, or further apart than that, make no run of dropouts" {
  night =
    music(3000) + dropouts(12, 1900, 1000) + music(3000) + dropouts(6, 4000, 2100) + music(3000)
  expect has_no_incidents(check(encode(night), one_show))
}

test "declared silence counts toward a run of dropouts, but isn't dead air" {
  rows = "{one_show}\n2027-01-08 00:00:15,2027-01-08 00:00:40,silence,"
  night = music(5000) + dropouts(8, 4000, 1000) + music(5000)
  expect incident_lines(check(encode(night), rows))
    == ["1  2027-01-08 00:00:05  0:00:10.000  dead air       Night Owls  5000-15000"]
}
