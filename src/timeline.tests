fn in_new_york(start: Str) -> Timeline {
  Timeline(start, zone.parse_posix("EST5EDT,M3.2.0,M11.1.0") else panic("that's a zone"), 1000)
}

test "positions run on past midnight, and back before the start" {
  night = in_new_york("2027-01-07 22:00")
  expect night.position_of("2027-01-08 00:00:01") == 7_201_000
  expect night.position_of("2027-01-07T21:59") == -60_000
  expect night.position_of("2027-01-08 03:00Z") == 0
  expect night.time_at(7_201_999) == "2027-01-08 00:00:01"
}

test "the night that the clocks go forward is an hour short" {
  night = in_new_york("2027-03-14 00:00")
  expect night.position_of("2027-03-14 03:00") == 7_200_000
  expect night.position_of("2027-03-14 02:30") fails :skipped
}

test "the hour that comes twice needs an offset, and is shown with one" {
  night = in_new_york("2027-11-07 00:00")
  expect night.position_of("2027-11-07 01:30") fails :ambiguous
  expect night.time_at(5_400_000) == "2027-11-07 01:30:00-04:00"
  expect night.time_at(9_000_000) == "2027-11-07 01:30:00-05:00"
}

test "a time that's shown reads back as the same second" (second: u16) {
  night = in_new_york(each("2027-03-13 22:00", "2027-11-06 22:00"))
  expect night.position_of(night.time_at(Int(second) * 1000)) == Int(second) * 1000
}

test "it refuses what isn't a date and a whole second" {
  expect in_new_york(each("", "22:00", "2200", "2027-02-30 22:00")) fails :malformed
  expect in_new_york("2027-01-07 22:00:00.5") fails :fractional
}
