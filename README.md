# aircheck

Nobody at a student radio station listens to the whole overnight stream, so aircheck does. It scans
the station's recorded output for dead air, stuck buffers, clipping, lost channels, and stereo
channels that cancel each other on a single speaker. It tells the engineer each incident's time,
probable kind and show, and groups the faults that recur at show changes. Eight hours take about
half a minute, or up to 40 seconds if the whole night is faulty.

How the report follows from what's heard is mostly proved, while the hearing itself is mostly just
tested, on made-up sound. [What's proved, and what's tested](#whats-proved-and-whats-tested) has the
details.

## Try it
Run these commands in this folder. They build the program, and make a schedule and a recording of
28 s. The recording is loud noise, with 8 s of silence in the middle.

    stet release -o out/aircheck
    mkdir -p tmp
    second=192000  # bytes, at 48000 Hz
    head -c $((10 * second)) /dev/urandom > tmp/night.raw
    head -c $((8 * second)) /dev/zero >> tmp/night.raw
    head -c $((10 * second)) /dev/urandom >> tmp/night.raw
    echo "start,end,kind,title" > tmp/schedule.csv
    echo "2027-01-07 22:00,2027-01-08 00:00,show,Night Owls" >> tmp/schedule.csv
    echo "2027-01-08 00:00,2027-01-08 03:00,show,Slow Hours" >> tmp/schedule.csv
    out/aircheck tmp/night.raw tmp/schedule.csv --start "2027-01-07 23:59:45"

The last command prints this report:

    Checked 2027-01-07 23:59:45 to 2027-01-08 00:00:13 (1344000 samples at 48000 Hz).

    1 incident:
    #  Time                 Length       Probable kind  Show                     Samples
    1  2027-01-07 23:59:55  0:00:08.000  dead air       Night Owls / Slow Hours  480000-864000

The silence began 5 s before midnight, so both shows are named. A range of samples leaves out its
end. The program exits with 0 for no incidents, 1 for some, 2 for bad input, and 3 if the report
can't be written.

## Checking your own recording
    out/aircheck RECORDING [SCHEDULE] [--weekly GRID] --start TIME [--until TIME] [--rate HZ]

- It needs a schedule, a weekly grid (`--weekly` or `-w`), or both.
- The recording is signed 16-bit little-endian stereo with no header, or `-` for standard input.
  It's taken as 48000 Hz unless you pass `--rate`, which may be from 100 to 384000. Decode any other
  format first. WAV, AIFF, FLAC, Ogg, M4A and MP3 are recognized and refused.
- `--start` is the time of its first sample.
- `--until` (`-u`) is the time at which it should have ended, if you want to be told that it stopped
  early. It's written like `--start`, and has to be after it, by 744 hours (31 days) at most.
- If an option is repeated, the last one wins, with no warning. So a second `--weekly` drops the
  first grid, and its declared silences with it.
- Times are in the machine's zone, or the one in `TZ`. In the hour that comes twice when the clocks
  go back, add the UTC offset, as in `2027-11-07 01:30-04:00`.

### The report
A whole night's report can look like this. Faults that keep coming at show changes are grouped below
the incidents, and any quiet passages are listed last.

    Checked 2027-01-07 22:00:00 to 2027-01-08 06:00:00 (1382400000 samples at 48000 Hz).

    3 incidents:
    #  Time                 Length       Probable kind                 Show                      Samples
    1  2027-01-07 23:00:00  0:00:02.083  stuck buffer of 1024 samples  Night Owls                172812345-172912346
    2  2027-01-08 00:00:00  0:00:42.000  dead air                      Slow Hours                345600000-347616000
    3  2027-01-08 02:59:50  0:00:25.000  dead air                      Slow Hours / Dawn Chorus  863520000-864720000

    Recurring dead air, at 2 of 4 show changes:
      2027-01-08 00:00:00  Night Owls -> Slow Hours   #2
      2027-01-08 03:00:00  Slow Hours -> Dawn Chorus  #3

If the recording ends 5 s or more before `--until`, the missing time is the last incident:

    #  Time                 Length       Probable kind            Show                      Samples
    1  2027-01-08 02:00:10  3:59:50.000  dead air (not recorded)  Slow Hours / Dawn Chorus  480000-691200000

Its samples are counted on as if the recording had continued. Declared silence is cut out of it, and
each part that's left is an incident if it lasts 5 s. It isn't joined with anything that was heard.
The "Checked" line, the recurring groups and their show changes describe the recording alone. A
recording that runs past `--until` is checked whole.

### The schedule
The schedule is CSV. Each row is a `show`, a `silence` or a `tone`. Shows need a title and can't
overlap each other, but a silence or a tone can be anywhere. A cell in quotes can have commas and
doubled quotes, but no line break. Other columns are ignored, whatever they're called.

    start,end,kind,title
    2027-01-07 22:00,2027-01-08 00:00,show,Night Owls
    2027-01-08 00:00,2027-01-08 03:00,show,Slow Hours
    2027-01-08 03:00,2027-01-08 06:00,show,Dawn Chorus
    2027-01-08 04:00,2027-01-08 04:30,silence,Transmitter check

A declared silence is never called dead air. A stuck buffer is left out if every sample of it is in
declared tone, and otherwise it's reported whole. A tone excuses nothing else.

### The weekly grid
The grid is read by the same rules, and has what repeats each week:

    days,start,end,kind,title
    Mon-Fri,22:00,02:00,show,Night Owls
    Sun Wed,04:00,04:30,silence,Transmitter check
    daily,*:59:53,*:00:03,tone,Pips

- `days` are those on which the row starts: `daily`, or three-letter names and ranges with spaces
  between them, in any letter case. A range may wrap, as `Fri-Mon` does.
- Times are local, `HH:MM` or `HH:MM:SS`, from 00:00 to 23:59:59. An end before the start is on the
  next day, and one that equals it is refused.
- A silence or a tone may be hourly, with `*:MM` or `*:MM:SS` for both times. An end before the
  start is then in the next hour.
- When the clocks change, a time that comes twice means its first coming, and a skipped one means
  the moment of the jump. A row that's left with no length is dropped for that day. An hourly row
  starts whenever the clock shows its start, and keeps its usual length.
- Shows that overlap anywhere in the week are refused, whichever night is checked.
- With both files, a show in the schedule replaces weekly shows for just the time that it covers.
  The silences and tones of both apply.

## What it listens for
| Kind | Rule |
|-|-|
| Stuck buffer | A block that isn't silent repeats exactly: for 1 s if it's up to 1/3 s long, for 3 s if up to 1 s, and for 6 s if up to 2 s. |
| Dead air | Silence, or an unchanging hiss, hum or rumble, lasts 5 s below -50 dBFS, 30 s below -40 dBFS, or 2 minutes below -25 dBFS. |
| Dead air, from dropouts | A *hole* is 2 s or more below -70 dBFS. Holes at most 2 s apart make a run, and a run of 30 s is dead air throughout, including the sound between its holes. |
| Lost left or right channel | One is below -60 dBFS while the other is above -40 dBFS, in spells that add up to 10 s. |
| Canceling channels | A single speaker would lose 6 dB or more, in spells that add up to 2 s. |
| Clipping | Runs of three or more samples at full scale add up to 5 ms. |
| Quiet passage | Any other sound that stays below -40 dBFS for 10 s is listed, but isn't an incident. |

Spells and runs add up if they're within 2 s of each other.
Stuck buffers and clipping are placed to the sample, and the rest in steps of a tenth of a second.
Symptoms within 5 s of each other are one incident, unless it would then have both dead air and
declared silence in it. A kind recurs if it starts or ends within a minute of two show changes
that are more than two minutes apart. A start in the recording's first 2 s doesn't count, and nor
does an end in its last 2 s.

### Music that can be called dead air
Not all soft music can be told from hum. Sound isn't steady while its midrange keeps changing, or
while its loudest part steps between clear notes, as a bass line does under a held chord. Those notes
have to be above 35 Hz, at least a semitone apart and about 0.4 to 1.5 s long, with no more than
0.4 s between them. So these can be called dead air, if they're soft and long enough:
- A held note or chord, or slow chords that are much alike.
- A line over a held chord, if its notes are quicker or slower than that, slide or die away at once,
  or if it's softer than the chord.
- A very deep line, over hiss or hum that's nearly as loud.

## What "No incidents" leaves out
These aren't found:
- A recording that stops early, unless you pass `--until`. Even then, not one that stops during a
  declared silence which lasts until that time.
- Under 5 s of silence at the end of the recording, with under 5 s missing after it.
- A silence under 5.1 s that's out of step with the tenths of a second.
- Shorter dropouts: holes under 2 s, however many there are, and holes under 5 s that are more than
  2 s apart or whose run is under 30 s.
- A lost input that hums or hisses above -25 dBFS, or above -40 dBFS for less than 2 minutes.
- A lost input that ticks once a second or more.
- A lost input that flutters between silence and faint hiss, whose hum beats slowly or wavers by a
  semitone, or that hisses between -50 and -40 dBFS for less than 30 s. At most it's listed as a
  quiet passage.
- One lost channel that still hisses above -60 dBFS, or while the other is below -40 dBFS.
- One inverted channel on wide stereo, whose channels had a correlation under 0.5.
- A buffer that's stuck in one channel only, or that's longer than 2 s.
- A stuck buffer whose samples are changed afterward, as by dither. A lossy encoder is likely to do
  that too, which matters if the logger records the public stream.
- A buffer that really is stuck, but only during declared tone. Nor is a missing tone noticed.
- Clipping just below full scale, or that happened upstream and was then turned down.
- Full-scale hash, as when a byte slips in the middle of the recording and later slips back.
- Any fault in a format that isn't recognized, such as big-endian samples, MP2, bare AAC or MPEG-2.5.
  Those are read as healthy noise.

## What else can mislead
- One long fault can be shown as recurring at show changes, if something breaks it for over 5 s at
  each, such as an hourly tone during an outage. For a channel fault, a 3 s pause is enough.
- A tone that exactly fills its declared time, and is followed by digital silence, can be reported as
  a stuck buffer, since the first zero continues its wave. Declare a second more.
- What's added to a file during the scan isn't checked, and there's no warning that it grew.
- A fault that comes every few seconds for days on end makes the report slow: half a minute for a
  week, and several minutes or more for a month.

The thresholds haven't been tried on a real station's output.

## What's proved, and what's tested
The proofs cover what goes into the report, for any input. A *symptom* is one stretch of one kind of
fault, and an incident is made of one or more.

These limits apply to all of them:
- Printing the report is only tested, and so are the exit codes and messages.
- Splitting the CSV into rows, reading days and times, and accepting every good file are only tested
  too. The time zone's offsets are taken on trust.
- The recording mustn't change while it's read. What's added to it meanwhile isn't scanned, so
  `--until` can call it "not recorded".
- Overflow and indexes are checked at run time where they aren't proved.

### Listening
| Proved | Only tested |
|-|-|
| The whole recording is scanned. What's found, and where, doesn't depend on how it arrives in chunks. Nor does whether it's refused for its format. One that starts with an ID3v2.2, 2.3 or 2.4 tag is always refused. | Each of the other formats is recognized. The MP3 frames in the tests are made up. |
| Where a stuck buffer is found, a block that isn't silent plays exactly, at least three times. | Every stuck buffer is found, from its first sample to its last, and it has to last 1, 3 or 6 s. |
| Given how each tenth of a second sounds, dead air and quiet passages are found exactly by rule 4 in NOTES.md, and no sample is both. So 5 s that measure below -70 dBFS are always heard as dead air, and so is every run of dropouts. | The program measures each tenth of a second in dBFS, judges whether two tenths sound alike, and hears steps between notes. That is how it tells soft music from hiss and hum. |

That rule counts whole tenths, so a silence under 5.1 s can be missed. It also lets 8% of a steady
stretch be other sound, such as ticks. Finding clipping, canceling and lost channels is only tested.

### The schedule and the grid
| Proved | Only tested |
|-|-|
| Each row of the schedule applies at its own times. Each row of the grid applies on each of its days, by the rules for when the clocks change. Nothing is added. | A grid gives the same report as its rows written out with dates. |
| A show in the schedule replaces weekly shows for just the time that it covers. Two shows are never on at once. The silences and tones of both files all apply. | |
| Looking up a stretch of time gives just the shows that were on during it. | Each row of the report looks up its own stretch, and names its shows in order of time. |
| Tones hide the stuck buffers that lie wholly within declared tone, and nothing else. | |
| An incident with dead air in it never overlaps a declared silence. A silence hides only the dead air within it, and any part under 5 s that's left over. | |
| A quiet passage is listed just where it goes on for 10 s or more outside declared silence. | No part of one is listed twice. |

### Incidents and groups
| Proved | Only tested |
|-|-|
| Each symptom that was heard is in exactly one incident, apart from what a silence or a tone hides. None is made up. | The scan doesn't hear the same fault twice. That's proved for dead air alone. |
| An incident runs from the first sample of its symptoms to the last, and never goes more than 5 s without one. Two incidents are more than 5 s apart, unless joining them would put dead air and declared silence in one. | A symptom that two incidents could take goes to the one that starts later. |
| The probable kind is the most serious one that lasts at least half as long as any other. | The kinds rank in the order that NOTES.md gives. |
| A kind is grouped just when it comes up at two show changes more than two minutes apart. The group lists just the changes at which it came up, and their incidents. | Dead air that a declared silence splits counts for one change at most, or else as one time elsewhere. |

### A recording that stops early
| Proved | Only tested |
|-|-|
| "Not recorded" is just the time from the last whole sample to `--until`, outside declared silence, in stretches of 5 s or more. Each has just the shows that were on during it. It never has a sample that was scanned, and there's none without `--until`. | A bad time is refused before the scan. |
| `--until` plays no part in finding the incidents that were heard, the quiet passages or the groups. | They're printed the same with it, apart from the count of incidents and the columns' widths. |

### The tests
Run the proofs with `stet prove --thorough`, and the tests with `stet test --thorough --scripts`. A
module's tests are beside it in src/, those of the whole command are in src/command/, and the
scripts in test/ try the built program.

All the tests use made-up sound. Stuck buffers are checked against a search of every start and block
length. Dropouts, clipping, channel faults and up to 744 hours of missing time are checked against
plain models. Random tunes over a held chord or hiss must not be dead air, and six kinds of hum
must. One test pipes a whole night through the built program. Another compares its reports from
random grids with those from the same rows with dates, for up to eight days and across changes of
the clocks. A third runs the example at the top of this page.
