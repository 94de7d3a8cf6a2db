# Notes

## Open questions about the spec
None.

## Rules that must always hold
1. Every accepted sample gets exactly one record, valid or not.
2. After a gap longer than the filter, exactly one filter length of records is invalid, starting
   with the first sample after the gap. No valid value mixes readings from both sides of such a gap,
   or with `--bridge`, of a hole that wasn't filled.
3. A sample that isn't later than the one before it is rejected and reported. It's never reordered,
   and it changes no later record.
4. A heading, speed or latitude that a sample gives is always the one that's used, so a ship at rest
   gets no Eötvös correction, and going east raises it.
5. No field is carried for more than 10,000 ms, or across a gap.
6. Memory is set aside at startup. Handling a sample never allocates or frees, and a stalled disk
   makes the program wait, and not grow or drop samples.
7. The filter doesn't drift, however long the cruise: steady gravity comes out unchanged.
8. A line that didn't arrive whole is always reported, and never gets a record, wherever the input
   ends. A whole line is skipped without a report only if it's blank or a single comment.
9. Samples that come on time never draw the warning about `--rate`, and it never changes a record.
10. Bridging never adds, drops or delays a record, and never changes a record's timestamp, its
    corrected value or whether it's invalid. It changes no record if the samples come on time.
11. A pause on a port never ends a run.

## Other rules
- A line of 64 KiB or more is rejected. If it also has no newline, the report gives that reason.
- Text counts as after a comment's CR even if white space comes between them, or it starts with `#`.
- The report of a sample that's rejected for lacking a fix has the same words as if the empty field
  weren't a number. A line with any other fault in its fields is reported for that fault.
- After one timestamp that's wrongly far in the future, every sample is rejected, and reported,
  until the clock passes it.
- A filter of one sample has its length rounded up to a whole millisecond, so at 3 Hz it tolerates a
  step of 334 ms. The period isn't rounded in counting lost samples, or for the warning.
- Holes in an invalid or suspect window are filled too.
- For the warning about `--rate`, a gap or a hole is a step like any other, even if it's filled.
  Rejected and skipped lines neither count nor break the row.
- Every report, and the warning, is written as soon as its line has been read. Its line number
  counts every line, including comments and blank ones.
- A stalled standard error holds up the log, just as a stalled disk does. No report is dropped.
- After a signal, there's no time limit on writing the records that are owed.
- If standard error goes to the input file, the line that refuses the run is added to that file.
