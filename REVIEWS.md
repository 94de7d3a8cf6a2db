# Reviews

## 2027-01-07, after the ticket on navigation outages
**No bug was found.** The program did what README.md and NOTES.md say in every case below. Some of
what they allow can hurt a user, though, and the first of those goes against the ticket.

### For the owner to decide
The figures are from a made-up line of two hours at 10 Hz, run with `-n 2400 -r 10`. The ship makes
10 knots at latitude 30°, yawing 2° each way every 11 s, in a swell of 20,000 mGal every 8.3 s. The
navigation drops out once in every ten minutes. With no outage, the worst valid record is 0.02 mGal
out.

1. **On a north-south line, losing only the latitude still loses readings.** This is the second
   exception in NOTES.md's open question. Ordinary yaw sets it off, with no turn. With `-n 3 -r 1`:

       0,100,359,10,60,0,0
       1000,100,1,10,,0,0

   The ticket would accept line 2, as `1000,99.761,99.761,invalid`. The program rejects it, with
   "the latitude isn't a number from -90 to 90", and exits with 1. It accepts `1000,100,,,,0,0`,
   which says less. With outages of 5 s:

   | Course | Empty fields | Rejected | Valid, but over 1 mGal out | Worst, in mGal |
   |-|-|-|-|-|
   | North | All three | 0 | 0 | 0.16 |
   | North | The latitude | 96 | 7,677 | 418 |
   | South | The latitude | 144 | 12,593 | 456 |

   `--bridge 2` makes 9,600 and 14,400 records suspect instead. That's the harm that the ticket set
   out to end. Should these samples be accepted, although the carried correction is negative?
2. **A sample's own fields can contradict the carried correction, and its record is still valid.**
   With `-n 1 -r 1`, after `0,100,90,10,60,0,0`, the westward `1000,100,270,10,,0,0` gives 137.929,
   where its own course would give 62.902. After a westward fix, `1000,100,90,,60,0,0` heads east and
   is lowered by 37 mGal. Both follow the ticket, so the exception above catches few such turns. On
   a line without yaw, turning from 0° to 30° in an outage of 10 s left valid records up to 1.9 mGal out.
3. **A speed of 0 counts for its own sample alone.** After that eastward fix, `1000,100,,0,,0,0`
   gives 100.000, where the ticket would give 137.929. Then `2000,100,,,,0,0` gives 137.929 again.
   Both are valid. That matters if a logger writes 0 for a speed that it doesn't know.
4. **An outage just over 10 s spoils valid records, unless `--bridge` is given.** Outages of 11 s had
   120 samples rejected, as the ticket asks, and left 23,600 valid records over 1 mGal out, the worst
   by 215. With `--bridge 2` the worst valid one was 0.02 out. Should holes be flagged by default?

### What was tried
- 4,000 random streams (161,000 lines) against a separate model: every mix of empty fields, steps at
  the edges of a hole, a gap and 10,000 ms, garbled and repeated lines, and rates from 0.1 to 1000 Hz,
  with and without `--bridge` and `--max-gap`. Records, rejected lines, counts and exit codes agreed.
  The 22 given cases pass too.
- Odd text: `NaN`, `-0`, `1e-400`, tabs, NULs, UTF-16, numbers of 60,000 digits, overlong lines, the
  extreme timestamps, and wrong options.
- A file cut short, given twice, or replaced, emptied or rewritten during a replay. The program piped
  into itself, and writing to its own input. A named pipe, a terminal and non-blocking pipes.
- A full, closed or stalled output or standard error. Signals during a replay, a stall and a line, a
  second Ctrl-C, and `nohup`.
- 5 million samples, nearly all carried, at `-n 1000000`, which took 1.9 s.
