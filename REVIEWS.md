# Reviews

## 2027-01-09, at e929380

Tried, through the built program and all with made-up sound:
- `--until` at each limit and in odd forms, with declared silence, and across both clock changes.
- Odd zones, years, titles and CSV, and compressed formats.
- Eleven kinds of hiss, hum and rumble at four levels, at 44100 and 48000 Hz. All were dead air.
- Pipes, 7-byte writes, a link, a 35 s stall, a full disk, the report piped back in, and a file
  that's replaced, cut short or added to during the scan.
- Eight hours at 48000 Hz (27 to 34 s, 36 MB), and 744 hours at 100 Hz (16 to 25 s, 2.9 GB).

### Bugs
**1. An MP3 with an ID3v2.2 tag of 4 KB or more gets "No incidents".**

    python3 -c "
    import random, sys
    tag = b'ID3\2\0\0\0\0\x4f\x76' + b'TT2\0\0\6\0Night'.ljust(10230, b'\0')
    frames = b''.join(b'\xff\xfb\x94\0' + random.randbytes(380) for _ in range(5000))
    sys.stdout.buffer.write(tag + frames)" > night.mp3
    echo start,end,kind,title > schedule.csv
    tmp/main night.mp3 schedule.csv --start 2027-01-08

- Right: no report, "the recording is in MP3 format", and exit 2. README.md says that MP3 is
  refused, and NOTES.md says so of a tagged MP3. `file` calls this one "ID3 version 2.2.0, contains:
  MPEG ADTS, layer III, v1". A tag is that long if it has cover art or much padding.
- Seen: "Checked … (482560 samples at 48000 Hz)", "No incidents." and exit 0, though none of the
  sound was checked. The same frames are refused after a 2 KB tag, or a 10 KB one of version 2.3 or
  2.4.

**2. One outage that declared silence splits is counted once for each part in "times elsewhere".**
This is minor.

Take 35 minutes of loud noise, with `--rate 100 --start "2027-01-08 02:00"`. Make it silent for 10 s
at 02:10, for 10 s at 02:20, and from 02:25 to 02:30. The schedule is:

    start,end,kind,title
    2027-01-08 02:00,2027-01-08 02:10,show,A
    2027-01-08 02:10,2027-01-08 02:20,show,B
    2027-01-08 02:20,2027-01-08 03:00,show,C
    2027-01-08 02:26,2027-01-08 02:27,silence,
    2027-01-08 02:28,2027-01-08 02:29,silence,

- Right: "Recurring dead air, at 2 of 3 show changes, and 1 time elsewhere", as it is without the
  two silences. NOTES.md says that split dead air "is listed in parts, but is one symptom for those
  rules", and the rule on "elsewhere" is one of those.
- Seen: "and 3 times elsewhere", which makes the pattern at the changes look weaker than it is. The
  test "dead air that's split goes by the start of its first part and the end of its last" expects
  a count for each part too, so it disagrees with NOTES.md.

### For the owner to decide
Each of these follows the written rules or is a named gap, and each was seen.

Listeners would notice these, but the report is "No incidents", with exit 0:
- A lost input that hisses at -22 dBFS for 200 s, or at -35 dBFS for 100 s.
- Five minutes of silence with a tick each second.
- 200 s that flutter between silence and -65 dBFS, or 25 s of hiss at -45 dBFS. These two are
  listed as "Quiet, but probably not a fault".
- A minute in which the left channel is only hiss at -55 dBFS, or is the only one that's stuck.
- A 3 s block that plays 30 times.
- 20 s of clipping at 32700, just below full scale.
- An MP2 or bare AAC file, whatever is in it. Stream loggers can save those.
- 5.05 s of silence that's out of step with the windows of a tenth of a second.
- 4.9 s of silence at the end of the recording, and then 4.1 s missing before `--until`.

These could mislead in other ways:
- A 1 kHz tone that fills its declared 10 s exactly, and is followed by digital silence, is reported
  as a 10 s stuck buffer. The first zero after it continues the wave, so the repeat ends one sample
  outside the declaration. With music after it, it's excused. Declaring a second more avoids it.
- What's added to a file during the scan is called "not recorded" if it's before `--until`, with no
  warning that the file grew. That could happen if a copy or a decoder hasn't finished.
- Declared silence is cut out of the missing time, though the ticket has one incident that runs to
  TIME. So a logger that quits for a silence which lasts until TIME gets "No incidents". This is
  the open question in NOTES.md.
- A fault that comes every 3 s without a break gets slow over days. At 100 Hz, such clipping takes
  1 s for a day and 35 s for a week, and 744 hours were stopped after 200 s. A night is unaffected.
