# Notes

## Open questions
None.

## Rules that must always hold
1. A stuck buffer is reported only when samples that aren't silent repeat exactly.
2. An incident starts and ends on whole sample positions, which are the same however the input
   arrives in chunks. Nor does a refusal depend on the chunks.
3. Silence that the schedule or the grid declares is never called dead air, even if it wasn't
   recorded or is among dropouts.
4. Undeclared sound is dead air exactly where it's in a steady stretch, a drone or a run of dropouts.
   Any other 10 s below -40 dBFS is a quiet passage, and no sample is both.
   - A steady stretch has to last 5 s from a start below -50 dBFS, or 30 s from a start below
     -40 dBFS. So 5 s below -70 dBFS is always dead air, even if it's music.
   - A drone is 2 minutes or more that are wholly covered by steady stretches of 30 s, each starting
     below -25 dBFS. Its sound may change from one of those to the next.
   - A hole is 2 s or more that are all below -70 dBFS. Holes at most 2 s apart make a run, from the
     first one's start to the last one's end, and it's dead air throughout if it lasts 30 s.
   - All three are measured before declared silence is taken out. So if a long declared silence is
     followed by 2 s of speech and then a silent pause of 3 s, those 5 s are dead air.
   - Lengths are counted in whole windows of a tenth of a second, except that a drone's 2 minutes
     are counted in samples. A last window that's cut short can end a hole, but doesn't count toward
     a hole's 2 s or a run's 30 s.
5. No symptom is lost, repeated or made up when symptoms are joined: each is in exactly one
   incident, apart from dead air and stuck buffers that a declaration excuses.
6. An incident is blamed only on the shows that were on while it lasted.
7. With a grid, the report is exactly the one that its rows would give if they were written out
   with dates, and the schedule's one-off shows were laid over them.
8. Two shows are never on at once, even when the clocks change.
9. A tone hides only the stuck buffers that lie wholly within declared tone.
10. No sample that was recorded is ever called "not recorded", and `--until` changes nothing that's
    reported about those samples.
11. What an ignored column is called makes no difference, so several may share a name.

## Other rules
### Listening
- A block is silent unless a channel spans 64 sample values and reaches -70 dBFS. So a constant
  offset is dead air, and a steady loop below -25 dBFS can be both a stuck buffer and dead air. A
  digital test tone is a stuck buffer, and so is a bar that's looped bit for bit.
- A stretch is steady if its last window is within 10 dB of its first, 92% of its windows are like
  the first in level and texture, and no more than 4% step between clear notes. Its first 5 s and
  its last 5 s have to be steady too. Windows below -70 dBFS are all alike.
- The other windows of a steady stretch, such as ticks, count as dead air however loud they are: up
  to 0.4 s near an end, and 2.4 s in the middle of 30 s.
- A clear note is one tone that has 40% of the power and twice that of any other, and keeps its
  pitch to 1.5% from window to window for three windows. A step is by more than 4.5%. If the notes
  are over 18 Hz apart, neither may go on sounding under the other. No notes are heard at a rate of
  990 Hz or less, or below -70 or above -15 dBFS.
- Noise in a band of 100 Hz or less, other than rumble, can pass for a quiet passage.
- Healthy sound between the spells of a channel fault doesn't count against them, so that a loose
  cable is found. So a very wide solo instrument can be called canceling, and sound that swaps
  sides a lost channel.
- Canceling is ignored below -50 dBFS.

### Incidents and groups
- A declared silence excuses only dead air and quiet passages. Each part that it leaves of a quiet
  passage has to last 10 s by itself.
- Silence while no show is scheduled is dead air, unless it's declared.
- From the most serious to the least, the kinds are stuck buffer, dead air, lost left channel, lost
  right channel, canceling and clipping. If an incident's symptoms differ, each is listed.
- A symptom that two incidents could take goes to the one that starts later.
- Each start or end of a show is a show change, even between two shows with the same title.
- A symptom counts for one change at most: the nearest to its start, or if none is within a minute
  of that, to its end. A tie goes to the earlier change. If neither end counts, it's "elsewhere".
  Dead air that declared silence splits is one symptom for this, from the start of its first part to
  the end of its last.

### Input
- Times are whole seconds, and a date with no time means midnight.
- The 744 hours that `--until` allows are hours that pass. So 31 days by the calendar are refused if
  the clocks go back in them.
- The rows and columns of a schedule or a grid may be in any order. A column that's read is refused
  if it comes twice, in any letter case.
- A line break (LF or CR) is refused even in a cell of the header, a blank row or an ignored column.
  The message gives the line on which that row starts.
- In a grid, `daily` stands alone, a range has no spaces in it, and `Mon-Mon` is just Monday. Each
  part of a time has two digits, so `9:00` is refused.
- An empty recording is refused. One that ends in the middle of a sample gets its report, and then
  exits with 2.
- A recording is taken for M4A if its fifth to eighth bytes are `ftyp`. With no tag, it's taken for
  MP3 if three headers of MPEG-1 or MPEG-2 Layer III follow each other, each where the frame before
  ends, and the first starts in the first 4096 bytes. The third frame may be cut off. Raw samples
  that happen to do that, such as `FF FB 94 00` over and over, are refused too.
