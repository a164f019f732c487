fn in_new_york(start: Str) -> Timeline {
  Timeline(start, zone.parse_posix("EST5EDT,M3.2.0,M11.1.0") else panic("that's a zone"), 1000)
}

test "positions run on past midnight, and back before the start" {
  night = in_new_york("2027-01-07 22:00")
  expect night.position_of("2027-01-08 00:00:01") == 7_201_000
  expect night.position_of("2027-01-07T21:59") == -60_000
  expect night.position_of("2027-01-08 03:00Z") == 0
  expect night.time_at(7_201_999) == "2027-01-08 00:00:01"
}

test "the night that the clocks go forward is an hour short" {
  night = in_new_york("2027-03-14 00:00")
  expect night.position_of("2027-03-14 03:00") == 7_200_000
  expect night.position_of("2027-03-14 02:30") fails :skipped
}

test "the hour that comes twice needs an offset, and is shown with one" {
  night = in_new_york("2027-11-07 00:00")
  expect night.position_of("2027-11-07 01:30") fails :ambiguous
  expect night.time_at(5_400_000) == "2027-11-07 01:30:00-04:00"
  expect night.time_at(9_000_000) == "2027-11-07 01:30:00-05:00"
}

test "a time that's shown reads back as the same second" (second: u16) {
  night = in_new_york(each("2027-03-13 22:00", "2027-11-06 22:00"))
  expect night.position_of(night.time_at(Int(second) * 1000)) == Int(second) * 1000
}

test "it refuses what isn't a date and a whole second" {
  expect in_new_york(each("", "22:00", "2200", "2027-02-30 22:00")) fails :malformed
  expect in_new_york("2027-01-07 22:00:00.5") fails :fractional
}

fn wall(time: Str) -> WallTime {
  parse_seconds(time, Zone.new_utc()) catch _ { panic("that's a time") }
}

test "a skipped time is reached at the jump, and never comes" {
  night = in_new_york("2027-03-14 00:00")
  expect night.first_reaching(wall("2027-03-14 01:59:59")) == 7_199_000
  expect night.first_reaching(wall("2027-03-14 {each("02:00", "02:30", "03:00")}")) == 7_200_000
  expect night.first_reaching(wall("2027-03-14 03:00:01")) == 7_201_000
  expect night.comings_of(wall("2027-03-14 {each("02:00", "02:59:59")}")) == []
  expect night.comings_of(wall("2027-03-14 03:00")) == [7_200_000]
}

test "a time that comes twice is reached at its first coming" {
  night = in_new_york("2027-11-07 00:00")
  expect night.first_reaching(wall("2027-11-07 01:30")) == 5_400_000
  expect night.first_reaching(wall("2027-11-07 02:00")) == 10_800_000
  expect night.comings_of(wall("2027-11-07 01:00")) == [3_600_000, 7_200_000]
  expect night.comings_of(wall("2027-11-07 02:00")) == [10_800_000]
}

test "the bounds on the wall time hold far from UTC" {
  local = zone.parse_posix(each("AAA-24", "AAA24")) else panic("that's a zone")
  times = Timeline("2027-01-07 22:00", local, 1000).times_around(Span { start: -1, end: 1001 })
  expect times.start <= wall("2027-01-07 21:59:59") and wall("2027-01-07 22:00:01") < times.end
}
