# Notes

## Open questions
- **What is "raw"?** The spec names no format. We read signed 16-bit little-endian stereo, at a rate
  that the engineer gives.
- **What does a schedule look like?** The spec doesn't say. We read a CSV file of shows and declared
  silences, each with a start and an end.
- **How quiet, and for how long?** The spec gives no thresholds. Ours are guesses that haven't been
  tried on a real station's output.

## Rules that must always hold
1. A stuck buffer is reported only when samples that aren't silent repeat exactly.
2. An incident starts and ends on whole sample positions, which are the same however the input
   arrives in chunks.
3. Silence that the schedule declares is never called dead air.
4. A quiet passage isn't called a lost input, and a lost input isn't passed off as a quiet passage.
5. No symptom gets lost when symptoms are joined: each is in exactly one incident.
6. An incident is blamed only on the shows that were on while it lasted.
