# Notes

## Open questions about the spec
1. **What is the meter's cross-coupling model?** The spec gives none. The correction is minus a gain
   times the product of the two accelerations. The gain belongs to the meter, so it's an option,
   `--cross-coupling`. Its default of 1 is a placeholder, and not any meter's calibration.
2. **How does the longest tolerated gap relate to the filter's length?** It's taken to tighten the
   spec's rule. It defaults to the filter's length in time, and any longer gap is counted and marks
   a window invalid. A setting above the filter's length would break rule 2, so it's refused.
3. **Is a sample's predecessor the last line, or the last accepted sample?** The last accepted
   sample, or else the log could go back in time. So after one timestamp that's wrongly far in the
   future, every sample is rejected, and reported, until the clock passes it.
4. **Should a stalled standard error hold up the log?** Today it does: if a rejection's report can't
   be written yet, as on a paused terminal or a pipe that nobody reads, the program waits, just as
   for a stalled disk. To carry on in fixed memory, it would have to drop reports, against rule 3.
5. **Should a last line with no newline be rejected?** Today it's accepted, as hand-made files need.
   But if a file is cut short, or the feeding program dies, a last field of `12.5` can be read as `1`,
   and give a wrong record that's flagged valid, with exit code 0. Rejecting such lines would be safer.
6. **Should a signal first read what's waiting in the pipe?** Today it doesn't. After a stall that
   can be a full pipe, about 1,000 samples, which get no record and aren't in the summary. Reading on
   would need a rule for when to stop, since the meter may still be sending.
7. **Should the timestamps be checked against `--rate`?** Today it's trusted. If it's too low, the
   filter is shorter in time than it seems, and a gap that's longer than it can go unflagged.
8. **Does any meter end its lines with CR alone?** Today such a stream is one long line. It's only
   reported at its end, and not at all if it starts with `#` and is under 64 KiB.
9. **Should a run repair a log that ends in half a record?** A full disk can leave one, with exit
   code 3. Today the next run's first record is appended to that same line.

## Rules that must always hold
1. Every accepted sample gets exactly one record, valid or not.
2. After a gap longer than the filter, exactly one filter length of records is invalid, starting
   with the first sample after the gap. No valid value mixes readings from both sides of such a gap.
3. A sample that isn't later than the one before it is rejected and reported. It's never reordered,
   and it changes no later record.
4. A ship at rest gets no Eötvös correction, and going east raises it.
5. Memory is set aside at startup. Handling a sample never allocates or frees, and a stalled disk
   makes the program wait, and not grow or drop samples.
6. The filter doesn't drift, however long the cruise: steady gravity comes out unchanged.

## Other rules
- The stream's first filter length of records is invalid too, but the start isn't counted as a gap.
- A gap is the whole time between two accepted samples. One exactly as long as the limit is tolerated.
- Samples that come on time never make a gap. So a filter of one sample has its length rounded up to
  a whole millisecond, and at 3 Hz it tolerates 334 ms.
- A gap inside an invalid window starts a whole new window.
- A tolerated gap isn't filled in or counted. The filter takes the samples on its two sides as
  neighbors.
- A last line needs no newline. A line of 64 KiB or more is rejected.
- A rejection's line number counts every line, including comments and blank ones.
- If a write to standard error fails, the records are still written.
- When a signal or a read error stops the input partway through a line, that line is rejected.
- After a signal, the program waits as long as it takes to write the records that it owes. A second
  Ctrl-C ends it at once, without them.
- When output is lost, the summary still counts the records that couldn't be written.
