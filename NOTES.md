# Notes

## Open questions
None.

## Rules that must always hold
1. A stuck buffer is reported only when samples that aren't silent repeat exactly.
2. An incident starts and ends on whole sample positions, which are the same however the input
   arrives in chunks. Nor does a refusal depend on the chunks.
3. Silence that the schedule or the grid declares is never called dead air, even if it wasn't
   recorded or is among dropouts.
4. Undeclared sound is dead air exactly where it holds steady for 5 s from a start below -50 dBFS,
   or for 30 s from a start below -40 dBFS, or where it's in a drone or a run of dropouts.
   - A drone is 2 minutes or more that are wholly covered by steady stretches of 30 s, each starting
     below -25 dBFS.
   - A hole is 2 s or more that are all below -70 dBFS. Holes at most 2 s apart make a run, from the
     first one's start to the last one's end, and it's dead air throughout if it lasts 30 s.
   - Both are measured before declared silence is taken out.
   - Any other 10 s below -40 dBFS is a quiet passage, and no sample is both. So 5 s below -70 dBFS
     is always dead air, but steady hiss between -50 and -40 dBFS is a quiet passage until it has
     lasted 30 s.
   - All of this is counted in whole windows of a tenth of a second, except that a drone's 2 minutes
     are counted in samples.
5. No symptom is lost, repeated or made up when symptoms are joined: each is in exactly one
   incident, apart from dead air and stuck buffers that a declaration excuses.
6. An incident is blamed only on the shows that were on while it lasted.
7. With a grid, the report is exactly the one that its rows would give if they were written out
   with dates, and the schedule's one-off changes were made.
8. Two shows are never on at once, even when the clocks change.
9. A tone hides only the stuck buffers that lie wholly within declared tone.
10. `--until` changes nothing that's reported about the sound that was recorded.
11. No sample that was recorded is ever called "not recorded".
12. What an ignored column is called makes no difference, so several may share a name.

## Other rules
- A block is silent unless a channel spans 64 sample values and reaches -70 dBFS. So a constant
  offset is dead air, and a steady loop below -25 dBFS can be both a stuck buffer and dead air.
- Anything below -70 dBFS is silence, even if it's music. Hum that stays above -25 dBFS is never
  dead air.
- A drone's sound may change, if each part holds for 30 s. One window that's in no steady stretch
  starts its 2 minutes again.
- Noise in a band of 100 Hz or less, other than rumble, can pass for a quiet passage.
- A stretch is steady if its last window is within 10 dB of its first, and 92% of its windows are
  like the first in level and texture. Its first 5 s and its last 5 s have to be steady too. The
  other windows, such as ticks, count as dead air however loud they are: up to 0.4 s near an end,
  and 2.4 s in the middle of 30 s. Windows below -70 dBFS are all alike.
- Nor is a stretch steady if its loudest part steps between clear notes more than twice in its first
  or last 5 s, or more than 12 times in 30 s.
- A clear note is one tone, above about 35 Hz, that has 40% of the power and twice that of any other,
  and keeps its pitch to 1.5% from window to window for three windows. A step is by more than 4.5%,
  with at most 0.4 s between the notes. If they're over 18 Hz apart, neither may go on sounding
  under the other. No notes are heard at a rate of 990 Hz or less, or below -70 or above -15 dBFS.
- A declared silence can be a hole in a run of dropouts. So if a long one is followed by 2 s of
  speech and then a silent pause of 3 s, those 5 s are dead air.
- If the recording ends partway through a tenth of a second, that part can end a hole, but doesn't
  count toward a hole's 2 s or a run's 30 s.
- A digital test tone, or a bar that's looped bit for bit, is reported as a stuck buffer, unless it's
  wholly within declared tone. A declared tone that's quiet and long enough is still dead air.
- Healthy sound between the spells of a channel fault doesn't count against them, so that a loose
  cable is found. So a very wide solo instrument can be called canceling, and sound that swaps
  sides a lost channel.
- Canceling is ignored below -50 dBFS.
- Silence that overruns its declaration is dead air only if the overrun is 5 s or more.
- A declared silence excuses only dead air and quiet passages. Dead air is never joined across one.
- Silence while no show is scheduled is dead air, unless it's declared.
- An incident's probable kind is the first of stuck buffer, dead air, lost channel, canceling and
  clipping that lasts at least half as long as any other. If its symptoms differ, each is listed.
- A symptom that two incidents could take goes to the one that starts later.
- Each start or end of a show is a show change. A symptom counts for one change at most: the nearest
  to its start, or if none is within a minute of that, to its end. A tie goes to the earlier change.
- A symptom's start doesn't count if it's 2 s or less from the recording's start, and nor does its
  end if it's 2 s or less from the recording's end. If neither end counts, it's "elsewhere".
- Dead air that declared silence splits is listed in parts, but is one symptom for those rules, from
  the start of its first part to the end of its last. So it's one time "elsewhere" at most.
- The 744 hours that `--until` allows are hours that pass, whatever the clocks do. So 31 days by
  the calendar are refused if the clocks go back in them.
- Times are whole seconds, and a date with no time means midnight.
- The rows and columns of a schedule or a grid may be in any order, and other columns are ignored.
  So is a `days` column in the schedule. A column that's read is refused if it comes twice, in any
  letter case.
- Either file is refused if any cell has a line break (LF or CR), even in the header, a blank row or
  an ignored column. The message gives the line on which that row starts.
- In a grid, `daily` stands alone, a range has no spaces in it, and `Mon-Mon` is just Monday. Each
  part of a time has two digits, so `9:00` is refused, and midnight is `00:00`, never `24:00`.
- A weekly row's time means the first moment at which the clock shows that time or a later one. So a
  row that ends in a repeated hour ends in its first pass, and one that spans it is an hour longer.
- An hourly row doesn't start at a time that the clocks skip. Its days are those of each start, so
  `Fri,*:59:53,*:00:03` runs into Saturday, and doesn't cover Friday's first 3 s.
- Weekly shows that overlap are refused even if a one-off show replaces them that night.
- Weekly shows that meet make a show change, even if they have the same title.
- An empty recording is refused, and so is one that starts like a WAV, AIFF, FLAC or Ogg file. One
  that ends in the middle of a sample gets its report, and then exits with 2.
- A recording that starts with an ID3v2.2, 2.3 or 2.4 tag is refused as MP3, whatever the tag's
  length and whatever follows it.
- A recording is refused as M4A if its fifth to eighth bytes are `ftyp`. It's refused as MP3 if
  three headers of MPEG-1 or MPEG-2 Layer III follow each other, each where the frame before ends,
  and the first starts in the first 4096 bytes. The third frame may be cut off. Raw samples that
  happen to do that, such as `FF FB 94 00` over and over, are refused too.
