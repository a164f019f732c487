# Reviews

## 2027-01-09, at e929380

Tried, through the built program and all with made-up sound:
- `--until` at each limit and in odd forms, with declared silence, and across both clock changes.
- Odd zones, years, titles and CSV, and compressed formats.
- Eleven kinds of hiss, hum and rumble at four levels, at 44100 and 48000 Hz. All were dead air.
- Pipes, 7-byte writes, a link, a 35 s stall, a full disk, the report piped back in, and a file
  that's replaced, cut short or added to during the scan.
- Eight hours at 48000 Hz (27 to 34 s, 36 MB), and 744 hours at 100 Hz (16 to 25 s, 2.9 GB).

### Bugs
**1. An MP3 with an ID3v2.2 tag of 4 KB or more gets "No incidents".**

    python3 -c "
    import random, sys
    tag = b'ID3\2\0\0\0\0\x4f\x76' + b'TT2\0\0\6\0Night'.ljust(10230, b'\0')
    frames = b''.join(b'\xff\xfb\x94\0' + random.randbytes(380) for _ in range(5000))
    sys.stdout.buffer.write(tag + frames)" > night.mp3
    echo start,end,kind,title > schedule.csv
    tmp/main night.mp3 schedule.csv --start 2027-01-08

- Right: no report, "the recording is in MP3 format", and exit 2. README.md says that MP3 is
  refused, and NOTES.md says so of a tagged MP3. `file` calls this one "ID3 version 2.2.0, contains:
  MPEG ADTS, layer III, v1". A tag is that long if it has cover art or much padding.
- Seen: "Checked … (482560 samples at 48000 Hz)", "No incidents." and exit 0, though none of the
  sound was checked. The same frames are refused after a 2 KB tag, or a 10 KB one of version 2.3 or
  2.4.

**2. One outage that declared silence splits is counted once for each part in "times elsewhere".**
This is minor.

Take 35 minutes of loud noise, with `--rate 100 --start "2027-01-08 02:00"`. Make it silent for 10 s
at 02:10, for 10 s at 02:20, and from 02:25 to 02:30. The schedule is:

    start,end,kind,title
    2027-01-08 02:00,2027-01-08 02:10,show,A
    2027-01-08 02:10,2027-01-08 02:20,show,B
    2027-01-08 02:20,2027-01-08 03:00,show,C
    2027-01-08 02:26,2027-01-08 02:27,silence,
    2027-01-08 02:28,2027-01-08 02:29,silence,

- Right: "Recurring dead air, at 2 of 3 show changes, and 1 time elsewhere", as it is without the
  two silences. NOTES.md says that split dead air "is listed in parts, but is one symptom for those
  rules", and the rule on "elsewhere" is one of those.
- Seen: "and 3 times elsewhere", which makes the pattern at the changes look weaker than it is. The
  test "dead air that's split goes by the start of its first part and the end of its last" expects
  a count for each part too, so it disagrees with NOTES.md.

### For the owner to decide
Each of these follows the written rules or is a named gap, and each was seen.

Listeners would notice these, but the report is "No incidents", with exit 0:
- A lost input that hisses at -22 dBFS for 200 s, or at -35 dBFS for 100 s.
- Five minutes of silence with a tick each second.
- 200 s that flutter between silence and -65 dBFS, or 25 s of hiss at -45 dBFS. These two are
  listed as "Quiet, but probably not a fault".
- A minute in which the left channel is only hiss at -55 dBFS, or is the only one that's stuck.
- A 3 s block that plays 30 times.
- 20 s of clipping at 32700, just below full scale.
- An MP2 or bare AAC file, whatever is in it. Stream loggers can save those.
- 5.05 s of silence that's out of step with the windows of a tenth of a second.
- 4.9 s of silence at the end of the recording, and then 4.1 s missing before `--until`.

These could mislead in other ways:
- A 1 kHz tone that fills its declared 10 s exactly, and is followed by digital silence, is reported
  as a 10 s stuck buffer. The first zero after it continues the wave, so the repeat ends one sample
  outside the declaration. With music after it, it's excused. Declaring a second more avoids it.
- What's added to a file during the scan is called "not recorded" if it's before `--until`, with no
  warning that the file grew. That could happen if a copy or a decoder hasn't finished.
- Declared silence is cut out of the missing time, though the ticket has one incident that runs to
  TIME. So a logger that quits for a silence which lasts until TIME gets "No incidents". This is
  the open question in NOTES.md.
- A fault that comes every 3 s without a break gets slow over days. At 100 Hz, such clipping takes
  1 s for a day and 35 s for a week, and 744 hours were stopped after 200 s. A night is unaffected.

## 2027-01-09, second review, at c3c88d3

The code hasn't changed since the review above, so its two bugs are still open.

Tried, through the built program and all with made-up sound:
- Soft music at three levels: piano, flute, bass lines and birdsong, alone and over a held chord or
  hiss. Bug 1 came from these.
- Sixteen kinds of hiss, hum, room noise and crackle, with both channels the same, at five rates
  from 8000 to 96000 Hz. All were dead air but hum that beats, and crackle at 8000 and 11025 Hz.
- 168 planted stuck buffers, at the limits of block and length, at seven rates from 8000 to
  384000 Hz. Each was found to the sample, or rightly left out. Full scale at 384000 Hz is fine too.
- Spreadsheets' CSV (a BOM, CRLF, spare and repeated columns, a file pasted twice), control codes in
  titles, the two files swapped, mistyped days and times, and 14 forms of `TZ`.
- Closed and non-blocking input, closed output, a schedule from a pipe, and signals during the scan.
- A grid with up to 60 hourly silences, over 744 hours of missing time (8 s at most).

### Bugs
**1. Soft music with a moving bass line over a held chord is called dead air.**

    python3 -c "
    import math, random, struct, sys
    def note(hz, t): return sum(math.sin(math.tau * hz * h * t) / h**2 for h in (1, 2, 3))
    for i in range(130 * 48000):
        t, bass = i / 48000, [55, 69.3, 82.4, 61.7, 73.4, 49, 65.4, 41.2][i // 24000 % 8]
        v = 500 * (3 * note(bass, t) + note(220, t) + note(277.2, t) + note(329.6, t))
        sys.stdout.buffer.write(struct.pack('<hh', *[round(v + random.gauss(0, 1))] * 2))" > night.raw
    echo start,end,kind,title > schedule.csv
    tmp/main night.raw schedule.csv --start 2027-01-08

This is at -28 dBFS. The bass plays a new note twice a second, over an octave, and is 5 dB louder
than the whole chord.

- Right: "No incidents" and exit 0, which is what the same bass gets without the chord. SPEC.md has
  the program tell a quiet passage from a lost input, and README.md keeps dead air for "silence, or
  an unchanging hiss, hum or rumble". NOTES.md allows for a held, unchanging chord and for slow
  chords, but here the loudest part never holds for more than half a second.
- Seen: "dead air" for all of the 2:10, and exit 1.
- Softer and shorter, it should be a quiet passage, and is dead air too: 40 s with 90 in place of
  500 (-43 dBFS), and 20 s with 30 (-53 dBFS).
- It also happens with a plucked bass, with a hi-hat added, and an octave up if the bass is only as
  loud as one note of the chord. Chirps at 4 kHz, 5 dB above a steady background, are dead air at
  about the same three levels.

**2. A schedule or a grid is refused if two of its ignored columns have the same name.** This is
minor.

    start,end,kind,title,Host,Notes,Host
    2027-01-08 00:00,2027-01-08 01:00,show,A,Ann,,Bo

- Right: the usual report, since NOTES.md says that "other columns are ignored". Two spare columns
  with no name are accepted.
- Seen: "line 1 of the schedule: two columns have the same name", no report, and exit 2.

### For the owner to decide
Each of these follows the written rules, and each was seen.

Listeners would notice these, but the report is "No incidents", with exit 0. README.md doesn't name
them under what that leaves out:
- A buffer that's stuck for 5 minutes, with dither of one sample value added after it. SPEC.md asks
  for exact repeats. But TICKET.md says that the logger records the public stream, and if that's
  lossy, a buffer that sticks before the encoder is unlikely to repeat exactly in the recording.
- Five minutes of dropouts: 4 s of digital silence in every 5 s, or 0.2 s in every 0.4 s.
- A minute of full-scale hash, from a byte that slips in the middle of the recording and slips back.
- One inverted channel on wide stereo. It's found if the channels' correlation was 0.55, but not 0.45.
- A dead left channel while the right plays at -45 dBFS, and 5 minutes of hum at -58 dBFS that beats
  slowly (100 and 100.4 Hz). These two are listed as "Quiet, but probably not a fault".

These could mislead in other ways:
- One long fault can be shown as a pattern at the show changes. An outage from 02:20 to 04:30, in
  which the declared tone still plays for 8 s on each hour, gives three incidents and "Recurring
  dead air, at 2 of 3 show changes". Six short pips don't split it. A channel that's inverted all
  night "recurs" too, if there's a 3 s pause at each handover.
- If `--weekly` is given twice, the first grid is dropped without a word, so its declared silence is
  called dead air. The last `--start` wins in the same way.
