# Notes

## Open questions about the spec
None.

## Rules that must always hold
1. Every accepted sample gets exactly one record, valid or not.
2. After a gap longer than the filter, exactly one filter length of records is invalid, starting
   with the first sample after the gap. No valid value mixes readings from both sides of such a gap.
3. A sample that isn't later than the one before it is rejected and reported. It's never reordered,
   and it changes no later record.
4. A heading, speed or latitude that a sample gives is always the one that's used, so a ship at rest
   gets no Eötvös correction, and going east raises it.
5. Memory is set aside at startup. Handling a sample never allocates or frees, and a stalled disk
   makes the program wait, and not grow or drop samples.
6. The filter doesn't drift, however long the cruise: steady gravity comes out unchanged.
7. No record ever comes from a line that didn't arrive whole, wherever the input ends.
8. Samples that come on time never draw the warning about `--rate`, and it never changes a record.
9. A line is skipped without a report only if its newline arrived, and it's blank or a single
   comment.
10. With `--bridge`, no valid record's filtered value mixes readings from both sides of a hole that
    wasn't filled.
11. Bridging never adds, drops or delays a record, and never changes a record's timestamp, its
    corrected value or whether it's invalid.
12. Samples that come on time give the same records with `--bridge` as without it.
13. No field is carried for more than 10,000 ms, or across a gap.
14. Carrying plays no part in a stream in which every sample has a fix.
15. A pause on a port never ends a run.

## Other rules
- The cross-coupling correction is minus a gain times the product of the two accelerations. The
  default gain is 1, and README.md has to warn that it's a placeholder.
- When a sample is rejected for lacking a fix, the report names the first of the three fields that's
  empty, in the same words as for one that isn't a number. A line with any other fault in its fields
  is reported for that fault.
- `--max-gap` only tightens the limit for gaps. A setting above the filter's length is refused.
- A sample's predecessor is the last accepted sample. So after one timestamp that's wrongly far in
  the future, every sample is rejected, and reported, until the clock passes it.
- A stalled standard error holds up the log, just as a stalled disk does. No report is dropped.
- A signal doesn't read what's left in the pipe. Those samples get no record, and aren't counted.
- A log that ends in half a record isn't repaired.
- The stream's first filter length of records is invalid too, but the start isn't counted as a gap.
- A gap is the whole time between two accepted samples. One exactly as long as the limit is tolerated.
- Samples that come on time never make a gap. So a filter of one sample has its length rounded up to
  a whole millisecond, and at 3 Hz it tolerates 334 ms.
- A gap inside an invalid window starts a whole new window.
- A tolerated gap isn't counted in `gaps`. Unless `--bridge` fills it, the filter takes the samples
  on its two sides as neighbors.
- The number of samples that a hole has lost is worked out from the unrounded period.
- Holes in an invalid or suspect window are filled too. Both windows are counted in records, never in
  made-up values.
- An unfilled hole inside a suspect window starts a whole new one. An invalid record stays invalid,
  and uses up its place in a suspect window.
- The report of a hole or a gap is written as promptly as a rejection's.
- If one line draws both such a report and the warning about `--rate`, the warning comes second.
- For the warning about `--rate`, the period isn't rounded, and a gap or a hole is a step like any
  other, even if it's filled. Rejected and skipped lines neither count nor break the row. The warning
  is written as promptly as a rejection's report.
- Text counts as after a comment's CR even if white space comes between them, or it starts with `#`.
- A line of 64 KiB or more is rejected. If it also has no newline, the report gives that reason.
- The line number in a report or the warning counts every line, including comments and blank ones.
- If a write to standard error fails, the records are still written.
- When a signal or a read error stops the input partway through a line, that line is rejected.
- After a signal, the program waits as long as it takes to write the records that it owes. A second
  Ctrl-C ends it at once, without them.
- When output is lost, the summary still counts the records that couldn't be written.
