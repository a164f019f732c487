// What the command prints for each kind of night.
import server/scenarios { CommandResult }
import ../main { check }
import ../sounds { encode, inverted, looped, music, silence }

with scenarios

const around_midnight = """
  2027-01-07 23:00,2027-01-08 00:00,show,Night Owls
  2027-01-08 00:00,2027-01-08 01:00,show,Slow Hours
  2027-01-08 00:00:30,2027-01-08 00:00:50,silence,Transmitter check
  """

test "a healthy recording has no incidents" {
  expect check(encode(music(3000)), around_midnight, start: "2027-01-07 23:59:30")
    == CommandResult {
      stdout: """
        Checked 2027-01-07 23:59:30 to 2027-01-07 23:59:33 (3000 samples at 1000 Hz).

        No incidents.

        """,
    }
}

test "a bad night gives each incident's time, probable kind and show" {
  night = music(10_000)
    + inverted(music(4000, seed: 3))
    + music(11_500, seed: 4)
    + looped(music(256, seed: 5), 1500)
    + silence(8000)
    + music(25_000, -52.0)
    + silence(22_000)  // The declared silence, which overruns a little.
    + music(5000, seed: 6)
    + looped(music(100, seed: 7), 2000)
  expect check(encode(night), around_midnight, start: "2027-01-07 23:59:30") == CommandResult {
    exit_code: 1,
    stdout: """
      Checked 2027-01-07 23:59:30 to 2027-01-08 00:00:59 (89000 samples at 1000 Hz).

      3 incidents:
      #  Time                 Length       Probable kind                  Show                     Samples
      1  2027-01-07 23:59:40  0:00:04.000  canceling channels             Night Owls               10000-14000
      2  2027-01-07 23:59:55  0:00:09.500  dead air                       Night Owls / Slow Hours  25500-35000
         2027-01-07 23:59:55  0:00:01.500  - stuck buffer of 256 samples                           25500-27000
         2027-01-07 23:59:57  0:00:08.000  - dead air                                              27000-35000
      3  2027-01-08 00:00:57  0:00:02.000  stuck buffer of 100 samples    Slow Hours               87000-89000

      Quiet, but probably not a fault:
        2027-01-08 00:00:05  0:00:25.000  quiet passage  Slow Hours  35000-60000

      """,
  }
}
