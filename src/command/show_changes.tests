// Which faults the command says recur at show changes.
import server/scenarios
import ../main { check, incident_lines }
import ../pcm { Frame }
import ../sounds { encode, music, silence }

with scenarios

// A recording of 140 s, which is silent between each pair of seconds.
fn with_outages(outages: [(Int, Int)]) -> List<u8> {
  var night = music(140_000)
  for (start, end) in outages {
    night[1000 * start..1000 * end].fill(Frame { left: 0, right: 0 })
  }

  encode(night)
}

const ending_with_the_recording = """
  2027-01-07 23:00,2027-01-08 00:00:10,show,Night Owls
  2027-01-08 00:00:10,2027-01-08 00:02:20,show,Slow Hours
  """

const starting_with_the_recording = """
  2027-01-08 00:00,2027-01-08 00:02:10,show,Night Owls
  2027-01-08 00:02:10,2027-01-08 01:00,show,Slow Hours
  """

test "an outage that lasts until the recording stops doesn't count for a show change there" {
  expect incident_lines(check(with_outages([(5, 15), (75, 140)]), ending_with_the_recording)) == [
    "1  2027-01-08 00:00:05  0:00:10.000  dead air       Night Owls / Slow Hours  5000-15000",
    "2  2027-01-08 00:01:15  0:01:05.000  dead air       Slow Hours               75000-140000",
  ]
}

test "an outage that began before the recording doesn't count for a show change at its start" {
  night = with_outages([(0, 65), (125, 135)])
  expect incident_lines(check(night, starting_with_the_recording)) == [
    "1  2027-01-08 00:00:00  0:01:05.000  dead air       Night Owls               0-65000",
    "2  2027-01-08 00:02:05  0:00:10.000  dead air       Night Owls / Slow Hours  125000-135000",
  ]
}

test "a fault that the recording cuts off still counts for a show change at its other end" {
  night = with_outages([(0, 10), (125, 140)])
  expect incident_lines(check(night, starting_with_the_recording)) == [
    "1  2027-01-08 00:00:00  0:00:10.000  dead air       Night Owls               0-10000",
    "2  2027-01-08 00:02:05  0:00:15.000  dead air       Night Owls / Slow Hours  125000-140000",
    "",
    "Recurring dead air, at 2 of 2 show changes:",
    "  2027-01-08 00:00:00  (no show) -> Night Owls   #1",
    "  2027-01-08 00:02:10  Night Owls -> Slow Hours  #2",
  ]
}

test "an outage that declared silence splits is listed in parts, but is one time elsewhere" {
  rows = """
    2027-01-07 23:00,2027-01-08 00:00:10,show,A
    2027-01-08 00:00:10,2027-01-08 00:02:20,show,B
    2027-01-08 00:02:20,2027-01-08 01:00,show,C
    2027-01-08 00:03:32,2027-01-08 00:03:36,silence,
    2027-01-08 00:03:42,2027-01-08 00:03:46,silence,
    """
  at_changes = music(10_000) + silence(6000) + music(124_000) + silence(6000)
  night = at_changes + music(59_000) + silence(30_000) + music(5000)
  expect incident_lines(check(encode(night), rows)) == [
    "1  2027-01-08 00:00:10  0:00:06.000  dead air       B     10000-16000",
    "2  2027-01-08 00:02:20  0:00:06.000  dead air       C     140000-146000",
    "3  2027-01-08 00:03:25  0:00:07.000  dead air       C     205000-212000",
    "4  2027-01-08 00:03:36  0:00:06.000  dead air       C     216000-222000",
    "5  2027-01-08 00:03:46  0:00:09.000  dead air       C     226000-235000",
    "",
    "Recurring dead air, at 2 of 2 show changes, and 1 time elsewhere:",
    "  2027-01-08 00:00:10  A -> B  #1",
    "  2027-01-08 00:02:20  B -> C  #2",
  ]
}
