// The input that the command refuses, and what it says.
import server/scenarios { run_command }
import ../main { check, new_york, refused, with_tool }
import ../sounds { encode, music }

with scenarios

test "a bad --until is refused before the recording is opened" {
  (until, problem) = each(
    ("06:00", "isn't a date and time such as 2027-01-07 22:00"),
    ("", "isn't a date and time such as 2027-01-07 22:00"),
    ("2027-01-08 06:00:00.5", "isn't a whole second"),
    ("2027-01-08 02:00", "isn't after the start"),
    ("0001-01-01", "isn't after the start"),
    ("2027-02-08 02:00:01", "is more than 744 hours after the start"),
    ("9999-12-31", "is more than 744 hours after the start"),
  )
  with_tool(() => {
    expect run_command("missing.raw plan.csv -s '2027-01-08 02:00' -u '{until}' -r 384000")
      == refused("--until {problem}")
  })
}

test "an --until that the clocks skip, repeat or put over 744 hours away is refused" {
  (start, until, problem) = each(
    ("2027-03-14", "2027-03-14 02:30", "never comes, as the clocks go forward"),
    (
      "2027-11-07",
      "2027-11-07 01:30",
      "comes twice, as the clocks go back: add its UTC offset, as in 01:30-04:00",
    ),
    ("2027-11-01", "2027-12-02", "is more than 744 hours after the start"),
  )
  expect check(encode(music(3000)), schedule: "", start: start, until: until, zone: new_york)
    == refused("--until {problem}")
}

test "a recording with no whole sample is refused, even with --until" {
  expect check(each("", "123"), schedule: "", until: "2027-01-08 00:00:10")
    == refused("the recording is empty")
}
