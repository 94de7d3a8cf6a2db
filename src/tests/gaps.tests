// Gaps, invalid windows and samples that are out of order: examples, and then a model.
import server/scenarios { CommandResult, run_command }
import ../main { with_tool }

test "an unbroken stream has no gaps, though its timestamps are rounded" with scenarios {
  with_tool(() => {
    input = [0, 333, 667, 1000, 1333, 1667].map(time => "{time},5,0,0,0,0,0\n").join("")
    expect run_command("-n 1 -r 3", input: input).stderr
      == "gravfilter: records=6 gaps=0 invalid=1 rejected=0\n"
  })
}

test "a filter of one sample at 3 Hz tolerates 334 ms, and no more" with scenarios {
  input = """
    0,5,0,0,0,0,0
    333,6,0,0,0,0,0
    667,7,0,0,0,0,0
    1002,8,0,0,0,0,0
    1335,9,0,0,0,0,0

    """
  with_tool(() => {
    expect run_command("-n 1 -r 3", input: input) == CommandResult {
      stdout: """
        0,5.000,5.000,invalid
        333,6.000,6.000,valid
        667,7.000,7.000,valid
        1002,8.000,8.000,invalid
        1335,9.000,9.000,valid

        """,
      stderr: "gravfilter: records=5 gaps=1 invalid=2 rejected=0\n",
    }
  })
}

test "a sample from inside a gap is rejected once the gap has ended" with scenarios {
  input = """
    -1000,100,0,0,0,0,0
    0,102,0,0,0,0,0
    1000,104,0,0,0,0,0
    6000,200,0,0,0,0,0
    3000,900,0,0,0,0,0
    6000,900,0,0,0,0,0
    7000,202,0,0,0,0,0
    8000,204,0,0,0,0,0

    """
  with_tool(() => {
    expect run_command("-n 2 -r 1", input: input) == CommandResult {
      exit_code: 1,
      stdout: """
        -1000,100.000,100.000,invalid
        0,102.000,101.000,invalid
        1000,104.000,103.000,valid
        6000,200.000,200.000,invalid
        7000,202.000,201.000,invalid
        8000,204.000,203.000,valid

        """,
      stderr: """
        gravfilter: rejected line 5: timestamp 3000 isn't later than 6000
        gravfilter: rejected line 6: timestamp 6000 isn't later than 6000
        gravfilter: records=6 gaps=1 invalid=4 rejected=2

        """,
    }
  })
}

type Window = Int where 1 <= it <= 4
type Timing = earlier | same | on_time | filter_long | over_filter_long | garbage

// The model follows SPEC.md, for a ship at rest that samples at 1 Hz.
test "the whole run matches a plain model" (window: Window, events: List<(Timing, u8)>)
    with scenarios {
  var input = "", time = 0, accepted = List<(Int, u8)>(), gap_ends = List<Int>()
  for (timing, reading) in events {
    time += match timing {
      :earlier => -1500
      :same | :garbage => 0
      :on_time => 1000
      :filter_long => window * 1000
      :over_filter_long => window * 1000 + 1
    }

    input.add(if timing is :garbage { "{time + 9},?\n" } else { "{time},{reading},0,0,0,0,0\n" })
    if timing is :garbage or accepted.any(((earlier, _)) => earlier >= time) { continue }
    if accepted.last() is some((previous, _)) and time - previous > window * 1000 {
      gap_ends.push(accepted.size)
    }

    accepted.push((time, reading))
  }

  with_tool(() => {
    outcome = run_command("-n {window} -r 1", input: input)
    records = outcome.stdout.lines()
    expect records.size == accepted.size

    var invalid = 0
    for at, (time_ms, reading) in accepted {
      is_invalid = at < window or gap_ends.any(first => first <= at < first + window)
      if is_invalid { invalid += 1 }
      expect records[at].starts_with("{time_ms},{reading}.000,")
      expect records[at].ends_with(if is_invalid { ",invalid" } else { ",valid" })

      // Nothing from before the window or the last gap gets into a value.
      since = max(at + 1 - window, gap_ends.last_where(first => first <= at) else 0)
      filtered = records[at].split(',').get(2)?.to_float() else panic("the third field is a number")
      expect accepted[since..at + 1].any(((_, low)) => F64(low) <= filtered)
      expect accepted[since..at + 1].any(((_, high)) => F64(high) >= filtered)
    }

    rejected = events.size - accepted.size
    expect outcome.stderr.count("rejected line") == rejected
    expect outcome.stderr.lines().last()
      == "gravfilter: records={accepted.size} gaps={gap_ends.size} invalid={invalid} rejected={rejected}"
    expect outcome.exit_code == if rejected > 0 { 1 } else { 0 }
  })
}
