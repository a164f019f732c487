#!/usr/bin/env python3
"""Checks that a grid gives $PROGRAM the same report as its rows do when they're written out, and
that --until adds just the time that those rows leave missing."""
import array
import calendar
import itertools
import os
import random
import re
import subprocess
import time

RATE = 100
HOUR = 3600
DAY = 24 * HOUR
DAYS = ["Mon", "Tue", "Wed", "Thu", "Fri", "Sat", "Sun"]
rng = random.Random(1)

# Each has a zone, a start in UTC and a length in hours. The clocks change during all of them.
NIGHTS = [
    ("EST5EDT,M3.2.0,M11.1.0", "2027-03-14 04:00", 6),
    ("EST5EDT,M3.2.0,M11.1.0", "2027-11-07 03:00", 6),
    ("EST5EDT,M3.2.0,M11.1.0", "2027-11-07 06:20", 1),
    ("AAA-10:30BBB-11,M10.1.0,M4.1.0", "2027-04-03 13:00", 4),
    ("AAA-10:30BBB-11,M10.1.0,M4.1.0", "2027-10-02 13:00", 4),
    ("AAA3BBB,M3.2.1/0,M11.1.1/0:15", "2027-11-01 00:00", 4),
]
LONG_WEEK = ("CET-1CEST,M3.5.0,M10.5.0/3", "2027-10-24 20:00", 8 * 24)


def noise(frames):
    return array.array("h", (rng.randint(-8000, 8000) for _ in range(2 * frames))).tobytes()


def ten_minutes():
    """Dead air, a stuck buffer, and then sound in too long a loop to be another."""
    sound = noise(7 * RATE) * 86
    return (bytes(4 * 20 * RATE) + noise(10) * 200 + sound)[: 4 * 600 * RATE]


def random_rows():
    """Each is (days, start, end, kind, is_hourly), with its times in seconds."""
    rows = []
    edges = sorted({600 * rng.randrange(144) + rng.choice([0, 0, 10, 540]) for _ in range(60)})
    for start, end in zip(edges, edges[1:] + edges[:1]):
        rows.append((rng.sample(DAYS, 6), start, end, "show", False))
    for kind in ["silence", "tone"]:
        for is_hourly, cycle in [(True, HOUR)] * 2 + [(False, DAY)] * 20:
            start = 600 * rng.randrange(cycle // 600) + rng.choice([0, 8, 20, 21, 590])
            end = start + rng.choice([12, 20, 40, 630, 1220])
            rows.append((rng.sample(DAYS, 5), start, end % cycle, kind, is_hourly))
    rng.shuffle(rows)
    return rows


def grid_text(rows):
    text = "days,start,end,kind,title\n"
    for number, (days, start, end, kind, is_hourly) in enumerate(rows):
        pattern = "*:%M:%S" if is_hourly else "%H:%M:%S"
        times = ",".join(time.strftime(pattern, time.gmtime(at)) for at in (start, end))
        text += f"{' '.join(days)},{times},{kind},Row {number}\n"
    return text


def written_out(rows, begins, ends):
    """Reads the clock each minute, and returns (start, end, kind, title) in seconds since 1970."""
    minutes = range(begins - 3 * DAY, ends + 3 * DAY, 60)
    clock = [(at, calendar.timegm(time.localtime(at))) for at in minutes]
    first_coming = {wall: at for at, wall in reversed(clock)}

    def moment(wall):
        if wall - wall % 60 in first_coming:
            return first_coming[wall - wall % 60] + wall % 60
        return next(at for at, shown in clock if shown > wall)

    dated = []
    for number, (days, start, end, kind, is_hourly) in enumerate(rows):
        if is_hourly:
            starts = [
                at + start % 60
                for at, wall in clock
                if wall % HOUR == start - start % 60 and DAYS[time.gmtime(wall).tm_wday] in days
            ]
            spans = [(at, at + (end - start) % HOUR) for at in starts]
        else:
            spans = [
                (moment(date * DAY + start), moment((date + (end < start)) * DAY + end))
                for date in range(clock[0][1] // DAY + 1, clock[-1][1] // DAY - 1)
                if DAYS[time.gmtime(date * DAY).tm_wday] in days
            ]
        dated += [(a, b, kind, f"Row {number}") for a, b in spans if a < b]
    return dated


def random_changes(begins, ends):
    edges = sorted(rng.sample(range(begins - 600, ends + 601, 300), 8))
    kinds = rng.sample(["show", "show", "silence", "tone"], 4)
    return [(edges[2 * at], edges[2 * at + 1], kinds[at], f"One-off {at}") for at in range(4)]


def with_changes(dated, changes):
    for start, end, kind, _ in changes:
        if kind == "show":
            shows = [row for row in dated if row[2] == "show"]
            dated = [row for row in dated if row[2] != "show"]
            dated += [(a, min(b, start), "show", title) for a, b, _, title in shows if a < start]
            dated += [(max(a, end), b, "show", title) for a, b, _, title in shows if end < b]
    return dated + changes


def utc(second):
    return time.strftime("%Y-%m-%d %H:%M:%SZ", time.gmtime(second))


def schedule_text(dated):
    rows = (f"{utc(start)},{utc(end)},{kind},{title}\n" for start, end, kind, title in dated)
    return "start,end,kind,title\n" + "".join(rows)


def save(name, text):
    with open(name, "w") as file:
        file.write(text)
    return name


def report(arguments, begins, hours):
    command = [os.environ["PROGRAM"], "-", *arguments, "--start", utc(begins), "--rate", str(RATE)]
    checker = subprocess.Popen(command, stdin=subprocess.PIPE, stdout=subprocess.PIPE)
    for _ in range(6 * hours):
        checker.stdin.write(SOUND)
    text = checker.communicate()[0].decode()
    assert checker.returncode == (0 if "No incidents" in text else 1), checker.returncode
    return text


def random_plan(zone, start, hours):
    """Returns the start in seconds, the arguments that name both files, and their dated rows."""
    os.environ["TZ"] = zone
    time.tzset()
    begins = calendar.timegm(time.strptime(start, "%Y-%m-%d %H:%M"))
    ends = begins + hours * HOUR
    rows, changes = random_rows(), random_changes(begins, ends)
    files = [save("changes.csv", schedule_text(changes)), "-w", save("week.csv", grid_text(rows))]
    return begins, files, with_changes(written_out(rows, begins, ends), changes)


def compare(zone, start, hours):
    begins, files, dated = random_plan(zone, start, hours)
    actual = report(files, begins, hours)
    expected = report([save("dated.csv", schedule_text(dated))], begins, hours)
    assert actual == expected, f"{zone} from {start}:\n{actual}\nbut expected:\n{expected}"
    return actual


def missing_rows(dated, begins, stops, until):
    """Goes a second at a time, and returns the cells that each row has after its length."""
    silent = {at for a, b, kind, _ in dated if kind == "silence" for at in range(a, b)}
    shows = sorted(row for row in dated if row[2] == "show")
    rows = []
    for is_silent, run in itertools.groupby(range(stops, until), lambda at: at in silent):
        seconds = list(run)
        if not is_silent and len(seconds) >= 5:
            start, end = seconds[0], seconds[-1] + 1
            titles = " / ".join(title for a, b, _, title in shows if a < end and start < b)
            samples = f"{(start - begins) * RATE}-{(end - begins) * RATE}"
            rows.append(["dead air (not recorded)", titles or "(no show)", samples])
    return rows


def cells(text):
    return [re.split(" {2,}", line.strip()) for line in text.splitlines()]


def stop_early(zone, start, hours):
    """Records just the first hour."""
    begins, files, dated = random_plan(zone, start, hours)
    until = begins + hours * HOUR
    plain = cells(report(files, begins, 1))
    actual = cells(report([*files, "--until", utc(until)], begins, 1))
    missing = missing_rows(dated, begins, begins + HOUR, until)

    heard = int(plain[2][0].split()[0])
    added = [row for row in actual if "dead air (not recorded)" in row]
    assert [row[3:] for row in added] == missing, f"{zone} from {start}:\n{added}\n{missing}"
    assert [int(row[0]) - heard for row in added] == list(range(1, len(missing) + 1)), added

    # The rest of the report is as it was.
    plain[2] = [f"{heard + len(missing):,} incidents:"]
    table_end = (plain + [[""]]).index([""], 2)
    assert actual == plain[:table_end] + added + plain[table_end:], f"{zone} from {start}"
    return added


SOUND = ten_minutes()

for night in NIGHTS * 4:
    compare(*night)

week = compare(*LONG_WEEK)
assert "Recurring dead air" in week and "Recurring stuck buffer" in week, week

for night in NIGHTS * 2:
    stop_early(*night)

# This is the most that --until allows.
assert len(stop_early(*LONG_WEEK[:2], 744)) > 744
