// What a declared tone excuses.
import server/scenarios
import ../main { check, has_no_incidents, incident_lines }
import ../sounds { encode, looped, music, silence }

with scenarios

test "tones that touch hide a stuck buffer, but one that overruns is reported whole" {
  rows = """
    2027-01-08 00:00,2027-01-08 01:00,show,Night Owls
    2027-01-08 00:00:03,2027-01-08 00:00:05,tone,
    2027-01-08 00:00:05,2027-01-08 00:00:07,tone,
    2027-01-08 00:00:20,2027-01-08 00:00:24,tone,Line-up
    """
  block = music(7, seed: 5)
  night = music(3000) + looped(block, 4000) + music(13_000) + looped(block, 4001) + music(5999)
  expect incident_lines(check(encode(night), rows))
    == ["1  2027-01-08 00:00:20  0:00:04.001  stuck buffer of 7 samples  Night Owls  20000-24001"]
}

test "the hourly pips are no incident on a day when they're declared" {
  grid = "daily,22:00,06:00,show,Overnight\nFri,*:59:53,*:00:03,tone,Pips"
  night = encode(music(4000) + looped(music(1000, seed: 5), 8000) + music(4000))
  (friday, saturday) = ("2027-01-08 23:59:50", "2027-01-09 23:59:50")
  expect has_no_incidents(check(night, grid: grid, start: friday))
  expect check(night, grid: grid, start: saturday).stdout.contains("stuck buffer")
}

test "a tone is left out before symptoms are joined, and excuses no dead air" {
  grid = "daily,03:00,06:00,show,Dawn Chorus\ndaily,04:00,04:01,tone,Line-up"
  night =
    music(5000) + silence(6000) + looped(music(7, seed: 5), 8000) + silence(6000) + music(5000)
  expect incident_lines(check(encode(night), grid: grid, start: "2027-01-08 04:00")) == [
    "1  2027-01-08 04:00:05  0:00:06.000  dead air       Dawn Chorus  5000-11000",
    "2  2027-01-08 04:00:19  0:00:06.000  dead air       Dawn Chorus  19000-25000",
  ]
}
