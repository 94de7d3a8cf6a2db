# Reviews

## 2027-01-07, after the ticket on navigation outages
**No bug was found.** The program did what README.md and NOTES.md say in every case below. Some of
what they allow can hurt a user, though, and the first of those goes against the ticket.

### For the owner to decide
The figures are from a made-up line of two hours at 10 Hz, run with `-n 2400 -r 10`. The ship makes
10 knots at latitude 30°, yawing 2° each way every 11 s, in a swell of 20,000 mGal every 8.3 s. The
navigation drops out once in every ten minutes. With no outage, the worst valid record is 0.02 mGal
out.

1. **On a north-south line, losing only the latitude still loses readings.** This is the second
   exception in NOTES.md's open question. Ordinary yaw sets it off, with no turn. With `-n 3 -r 1`:

       0,100,359,10,60,0,0
       1000,100,1,10,,0,0

   The ticket would accept line 2, as `1000,99.761,99.761,invalid`. The program rejects it, with
   "the latitude isn't a number from -90 to 90", and exits with 1. It accepts `1000,100,,,,0,0`,
   which says less. With outages of 5 s:

   | Course | Empty fields | Rejected | Valid, but over 1 mGal out | Worst, in mGal |
   |-|-|-|-|-|
   | North | All three | 0 | 0 | 0.16 |
   | North | The latitude | 96 | 7,677 | 418 |
   | South | The latitude | 144 | 12,593 | 456 |

   `--bridge 2` makes 9,600 and 14,400 records suspect instead. That's the harm that the ticket set
   out to end. Should these samples be accepted, although the carried correction is negative?
2. **A sample's own fields can contradict the carried correction, and its record is still valid.**
   With `-n 1 -r 1`, after `0,100,90,10,60,0,0`, the westward `1000,100,270,10,,0,0` gives 137.929,
   where its own course would give 62.902. After a westward fix, `1000,100,90,,60,0,0` heads east and
   is lowered by 37 mGal. Both follow the ticket, so the exception above catches few such turns. On
   a line without yaw, turning from 0° to 30° in an outage of 10 s left valid records up to 1.9 mGal out.
3. **A speed of 0 counts for its own sample alone.** After that eastward fix, `1000,100,,0,,0,0`
   gives 100.000, where the ticket would give 137.929. Then `2000,100,,,,0,0` gives 137.929 again.
   Both are valid. That matters if a logger writes 0 for a speed that it doesn't know.
4. **An outage just over 10 s spoils valid records, unless `--bridge` is given.** Outages of 11 s had
   120 samples rejected, as the ticket asks, and left 23,600 valid records over 1 mGal out, the worst
   by 215. With `--bridge 2` the worst valid one was 0.02 out. Should holes be flagged by default?

### What was tried
- 4,000 random streams (161,000 lines) against a separate model: every mix of empty fields, steps at
  the edges of a hole, a gap and 10,000 ms, garbled and repeated lines, and rates from 0.1 to 1000 Hz,
  with and without `--bridge` and `--max-gap`. Records, rejected lines, counts and exit codes agreed.
  The 22 given cases pass too.
- Odd text: `NaN`, `-0`, `1e-400`, tabs, NULs, UTF-16, numbers of 60,000 digits, overlong lines, the
  extreme timestamps, and wrong options.
- A file cut short, given twice, or replaced, emptied or rewritten during a replay. The program piped
  into itself, and writing to its own input. A named pipe, a terminal and non-blocking pipes.
- A full, closed or stalled output or standard error. Signals during a replay, a stall and a line, a
  second Ctrl-C, and `nohup`.
- 5 million samples, nearly all carried, at `-n 1000000`, which took 1.9 s.

## 2027-01-07, a second review, where the first didn't look
**No bug was found.** The cases below can hurt a user, though, and the first goes against the words
of rule 7. The four questions above are still open.

### For the owner to decide
The figures are from two hours at 10 Hz, run with `-n 2400 -r 10`, with the ship at rest in the same
swell as above. With no fault, the worst valid record is 0.02 mGal out.

1. **Rule 7 says "wherever the input is cut", but only a cut at its end is noticed.** These aren't
   listed as bugs, since each input is byte for byte one that could have arrived whole.
   - *A cut at the start,* as on joining a live stream in mid-line. If
     `1798761600000,100,0,0,0,0,0` loses its first five bytes, the log gets
     `61600000,100.000,100.000,invalid`. The next sample counts as a gap, and the exit code is 0.
   - *A cut file joined to the next,* as in `cat cut.csv next.csv` after a power cut. A cut four
     digits into a timestamp gave a record at 17981798765200100. All 35,998 samples after it were
     rejected, with exit code 1. After a cut inside a comment, the next sample vanishes unreported.

   Should rule 7 say "wherever the input ends", and README.md warn against joining a cut file?
2. **A clock that's set back spoils valid records, even with `--bridge`.** Setting it back by 1 s,
   once, had 10 samples rejected, as the spec asks. The accepted timestamps then show no hole, although
   a second of swell is missing. That left 2,079 valid records over 1 mGal out, the worst by 210, with
   `--bridge 2` and `--bridge 0` alike, and `suspect=0`. Should the records after such rejections be
   suspect?
3. **With wandering timestamps, `--bridge` is far worse than none.** README.md says only that the
   number lost can be wrong. With evenly taken samples, none lost, and timestamps up to 30 ms out
   either way, `--bridge 2` made up 1,031 values. Of 69,600 valid records, 68,429 were over 1 mGal out,
   the worst by 195, and the exit code was 0. Without `--bridge`, or at 20 ms, the worst was 0.02.
   Should README.md say so?
4. **A long break can pass with no report and exit code 0.** Both cases are documented. A break of
   200 s is tolerated by default, and left valid records up to 150 mGal out. With `-r 5.5` in place
   of 10, which draws no warning, so was one of 400 s, and they were up to 276 out. `--bridge 2`
   flagged both, which bears on question 4 above.
5. **A serial port that's named as FILE can end the run at its first pause, with exit code 0.** That
   happens if the port is set to `min 0 time 0`. On a pseudo-terminal, one sample of three was logged.
   `cat` stops early there too, but giving gravfilter the port as standard input logs all three.
   Should README.md recommend that?

### What was tried
- About 70 spellings of the options' values, such as `1m30s`, `1500.9ms`, `1/60`, `010` and `nan`.
  Each was read rightly or refused. Rates that three places can't give, such as one sample a minute.
- 1.6 million samples in eight styles of number, against the formula. All agreed to the last place's
  rounding. The filter's response to one spike, at 72 lengths, is symmetric, sums to 1 and ends on time.
- Symbolic and hard links, `/dev/stdin`, a folder, a name that isn't UTF-8, and a sparse file of 5 GiB.
  When standard error goes to the input file, the refusal itself is added to that file as one line.
- Pseudo-terminals fed a byte at a time and then hung up, UDP, and one socket as input and output.
- Silences, stalls, Ctrl-S and SIGSTOP lasting 35 to 70 s, and a limit on the log's size.
- A signal during a half-done write or a stalled standard error, and 300 at random moments. Each
  summary matched what was written.
- Both outputs in one slow pipe, and four runs appending to one log at once. No line was torn.
- Memory at `-n 1000000`. Its address space never grew, but the resident part went from 0.5 to 8 MB
  as the filter first filled.
