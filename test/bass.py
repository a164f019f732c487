#!/usr/bin/env python3
"""Plays a soft bass line over a held chord, at 48 kHz, through the built program, $PROGRAM."""
import array
import math
import os
import random
import subprocess

RATE = 48_000
BASS = [55, 69.3, 82.4, 61.7, 73.4, 49, 65.4, 41.2]
rng = random.Random(1)


def note(hertz, time):
    return sum(math.sin(math.tau * hertz * h * time) / h**2 for h in (1, 2, 3))


def wave(at):
    time, bass = at / RATE, BASS[at // (RATE // 2) % 8]
    return 3 * note(bass, time) + note(220, time) + note(277.2, time) + note(329.6, time)


# The music repeats after 20 s, which is too long a loop to be a stuck buffer.
MUSIC = [wave(at) for at in range(20 * RATE)]


def check(gain, seconds):
    samples = array.array("h")
    for value in MUSIC:
        samples.extend([round(gain * value + rng.gauss(0, 1))] * 2)

    outcome = subprocess.run(
        [os.environ["PROGRAM"], "-", "schedule.csv", "--start", "2027-01-08"],
        input=(samples.tobytes() * 7)[: 4 * seconds * RATE],
        stdout=subprocess.PIPE,
    )
    report = outcome.stdout.decode()
    assert outcome.returncode == 0, report
    return report.splitlines()[2:]


def only_quiet(seconds):
    row = f"  2027-01-08 00:00:00  0:00:{seconds}.000  quiet passage  (no show)  0-{seconds * RATE}"
    return ["No incidents.", "", "Quiet, but probably not a fault:", row]


with open("schedule.csv", "w") as file:
    file.write("start,end,kind,title\n")

assert check(500, 130) == ["No incidents."]  # -28 dBFS
assert check(90, 40) == only_quiet(40)  # -43 dBFS
assert check(30, 20) == only_quiet(20)  # -53 dBFS
