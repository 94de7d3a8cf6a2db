# Notes

## Open questions about the spec
1. **What is the meter's cross-coupling model?** The spec gives none. The correction is minus a gain
   times the product of the two accelerations. The gain belongs to the meter, so it's an option,
   `--cross-coupling`. Its default of 1 is a placeholder, and not any meter's calibration.
2. **How does the longest tolerated gap relate to the filter's length?** It's taken to tighten the
   spec's rule. It defaults to the filter's length in time, and any longer gap is counted and marks
   a window invalid. A setting above the filter's length would break rule 2, so it's refused.
3. **Is a sample's predecessor the last line, or the last accepted sample?** The last accepted
   sample, or else the log could go back in time. So after one timestamp that's wrongly far in the
   future, every sample is rejected, and reported, until the clock passes it.
4. **Should a stalled standard error hold up the log?** Today it does: if a rejection's report can't
   be written yet, as on a paused terminal or a pipe that nobody reads, the program waits, just as
   for a stalled disk. To carry on in fixed memory, it would have to drop reports, against rule 3.

## Rules that must always hold
1. Every accepted sample gets exactly one record, valid or not.
2. After a gap longer than the filter, exactly one filter length of records is invalid, starting
   with the first sample after the gap. No valid value mixes readings from both sides of such a gap.
3. A sample that isn't later than the one before it is rejected and reported. It's never reordered,
   and it changes no later record.
4. A ship at rest gets no Eötvös correction, and going east raises it.
5. Memory is set aside at startup. Handling a sample never allocates or frees, and a stalled disk
   makes the program wait, and not grow or drop samples.
6. The filter doesn't drift, however long the cruise: steady gravity comes out unchanged.

## Other rules
- The stream's first filter length of records is invalid too, but the start isn't counted as a gap.
- A gap is the whole time between two accepted samples. One exactly as long as the limit is tolerated.
- Samples that come on time never make a gap. So a filter of one sample has its length rounded up to
  a whole millisecond, and at 3 Hz it tolerates 334 ms.
- A gap inside an invalid window starts a whole new window.
- A tolerated gap isn't filled in or counted. The filter takes the samples on its two sides as
  neighbors.
- A last line needs no newline. A line of 64 KiB or more is rejected.
- A rejection's line number counts every line, including comments and blank ones.
- If a write to standard error fails, the records are still written.
- When a signal or a read error stops the input partway through a line, that line is rejected.
- After a signal, the program waits as long as it takes to write the records that it owes. A second
  Ctrl-C ends it at once, without them.
- When output is lost, the summary still counts the records that couldn't be written.
