#!/usr/bin/env python3
"""Pipes a whole night at 48 kHz, which is 5.5 GB, through the built program, $PROGRAM."""
import array
import os
import random
import subprocess

RATE = 48_000
HOUR = 3600 * RATE
rng = random.Random(1)


def noise(frames, peak):
    return array.array("h", (rng.randint(-peak, peak) for _ in range(2 * frames)))


def canceling(sound):
    sound[1::2] = array.array("h", (-sample for sample in sound[0::2]))
    return sound


# The clocks go back in this night, so its eight hours end at five.
SCHEDULE = """start,end,kind,title
2027-11-06 22:00,2027-11-07 00:00,show,Night Owls
2027-11-07 00:00,2027-11-07 02:00,show,Slow Hours
2027-11-07 02:00,2027-11-07 05:00,show,Dawn Chorus
2027-11-07 03:00,2027-11-07 03:30,silence,Transmitter check
"""

# Seven seconds are too long a loop to be a stuck buffer.
PROGRAM_SOUND = noise(7 * RATE, 8000)

# Each has a start, a length, and a block that's looped to fill it.
EVENTS = [
    (HOUR + 12_345, 100_001, noise(1024, 8000)),
    (2 * HOUR, 42 * RATE, noise(3 * RATE, 40)),
    (3 * HOUR + 7, 480, array.array("h", [32767, 0])),
    (4 * HOUR + HOUR // 2, 300 * RATE, canceling(noise(3 * RATE, 8000))),
    (5 * HOUR - 10 * RATE, 25 * RATE, array.array("h", [0, 0] * RATE)),
    (6 * HOUR, HOUR // 2, array.array("h", [0, 0] * RATE)),
    # Steady hiss at -45 dBFS is a quiet passage for 20 s, and dead air for 30 s.
    (7 * HOUR, 20 * RATE, noise(3 * RATE, 319)),
    (7 * HOUR + HOUR // 2, 30 * RATE, noise(3 * RATE, 319)),
    # At -35 dBFS it's nothing for 119 s, and dead air for 120 s.
    (7 * HOUR + 2400 * RATE, 119 * RATE, noise(3 * RATE, 1009)),
    (7 * HOUR + 3000 * RATE, 120 * RATE, noise(3 * RATE, 1009)),
]

EXPECTED = """\
Checked 2027-11-06 22:00:00 to 2027-11-07 05:00:00 (1382400000 samples at 48000 Hz).

7 incidents:
#  Time                       Length       Probable kind                 Show                      Samples
1  2027-11-06 23:00:00        0:00:02.083  stuck buffer of 1024 samples  Night Owls                172812345-172912346
2  2027-11-07 00:00:00        0:00:42.000  dead air                      Slow Hours                345600000-347616000
3  2027-11-07 01:00:00-04:00  0:00:00.010  clipping                      Slow Hours                518400007-518400487
4  2027-11-07 01:30:00-05:00  0:05:00.000  canceling channels            Slow Hours                777600000-792000000
5  2027-11-07 01:59:50-05:00  0:00:25.000  dead air                      Slow Hours / Dawn Chorus  863520000-864720000
6  2027-11-07 04:30:00        0:00:30.000  dead air                      Dawn Chorus               1296000000-1297440000
7  2027-11-07 04:50:00        0:02:00.000  dead air                      Dawn Chorus               1353600000-1359360000

Recurring dead air, at 2 of 4 show changes, and 2 times elsewhere:
  2027-11-07 00:00:00  Night Owls -> Slow Hours   #2
  2027-11-07 02:00:00  Slow Hours -> Dawn Chorus  #5

Quiet, but probably not a fault:
  2027-11-07 04:00:00  0:00:20.000  quiet passage  Dawn Chorus  1209600000-1210560000
"""


def play(out, block, frames):
    data = block.tobytes()
    whole, rest = divmod(4 * frames, len(data))
    for _ in range(whole):
        out.write(data)
    out.write(data[:rest])


with open("schedule.csv", "w") as file:
    file.write(SCHEDULE)

checker = subprocess.Popen(
    [os.environ["PROGRAM"], "-", "schedule.csv", "--start", "2027-11-06 22:00"],
    stdin=subprocess.PIPE,
    stdout=subprocess.PIPE,
    env={**os.environ, "TZ": "EST5EDT,M3.2.0,M11.1.0"},
)
position = 0
for start, length, block in EVENTS:
    play(checker.stdin, PROGRAM_SOUND, start - position)
    play(checker.stdin, block, length)
    position = start + length
play(checker.stdin, PROGRAM_SOUND, 8 * HOUR - position)

report = checker.communicate()[0].decode()
assert report == EXPECTED, report
assert checker.returncode == 1, checker.returncode
