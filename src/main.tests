// These tests run the real main on a simulated machine.
import server/scenarios { CommandResult, becomes_true, run_command, start_command }
import ./pipeline { Settings }
import ./tests/helpers { Filler }

pub const survey_line = "0,100,0,0,0,0,0\n1000,200,0,0,0,2,3\n2000,300,90,10,60,0,0\n"
pub const filtered_line = """
  0,100.000,100.000,invalid
  1000,194.000,147.000,invalid
  2000,337.929,265.965,valid

  """

pub fn with_tool(scene: fn()) {
  scenarios.run(main, autostart: false, files: [("line.csv", survey_line)], scene)
}

test "a file and standard input give the same records" with scenarios {
  expected = CommandResult {
    stdout: filtered_line,
    stderr: "gravfilter: records=3 gaps=0 invalid=2 rejected=0\n",
  }

  with_tool(() => {
    expect run_command("--length 2 --rate 1 line.csv") == expected
    expect run_command("-n 2 -r 1", input: survey_line) == expected
    expect run_command("-n 2 -r 1 -", input: survey_line.replace("\n", "\r\n")) == expected
  })
}

test "the gain and the longest gap can be set" with scenarios {
  with_tool(() => {
    input = "0,100,0,0,0,2,3\n1000,100,0,0,0,0,0\n2501,100,0,0,0,0,0\n"
    expect run_command("-n 2 -r 1 --cross-coupling -5 --max-gap 1.5s", input: input)
      == CommandResult {
        stdout: "0,130.000,130.000,invalid\n1000,100.000,115.000,invalid\n"
          + "2501,100.000,100.000,invalid\n",
        stderr: "gravfilter: records=3 gaps=1 invalid=3 rejected=0\n",
      }
  })
}

test "an unbroken stream has no gaps, though its timestamps are rounded" with scenarios {
  with_tool(() => {
    input = [0, 333, 667, 1000, 1333, 1667].map(time => "{time},5,0,0,0,0,0\n").join("")
    expect run_command("-n 1 -r 3", input: input).stderr
      == "gravfilter: records=6 gaps=0 invalid=1 rejected=0\n"
  })
}

test "a rate that's too low draws a warning, and nothing else changes" with scenarios {
  input = """
    0,100,0,0,0,0,0
    500,102,0,0,0,0,0
    1000,104,0,0,0,0,0
    1500,106,0,0,0,0,0
    2000,108,0,0,0,0,0
    2500,110,0,0,0,0,0
    # halfway
    3000,112,0,0,0,0,0
    3500,114,0,0,0,0,0
    4000,116,0,0,0,0,0
    4500,118,0,0,0,0,0
    5000,120,0,0,0,0,0

    """
  with_tool(() => {
    expect run_command("-n 2 -r 1", input: input) == CommandResult {
      stdout: """
        0,100.000,100.000,invalid
        500,102.000,101.000,invalid
        1000,104.000,103.000,valid
        1500,106.000,105.000,valid
        2000,108.000,107.000,valid
        2500,110.000,109.000,valid
        3000,112.000,111.000,valid
        3500,114.000,113.000,valid
        4000,116.000,115.000,valid
        4500,118.000,117.000,valid
        5000,120.000,119.000,valid

        """,
      stderr: "gravfilter: line 12: the timestamps don't match --rate\n"
        + "gravfilter: records=11 gaps=0 invalid=2 rejected=0\n",
    }
  })
}

test "a rate that's too high draws one warning, across a rejection and a gap" with scenarios {
  input = """
    0,50,0,0,0,0,0
    200,50,0,0,0,0,0
    400,50,0,0,0,0,0
    600,50,0,0,0,0,0
    600,99,0,0,0,0,0
    800,50,0,0,0,0,0
    1800,60,0,0,0,0,0
    2000,60,0,0,0,0,0
    2200,60,0,0,0,0,0
    2400,60,0,0,0,0,0
    2600,60,0,0,0,0,0
    2800,60,0,0,0,0,0

    """
  with_tool(() => {
    expect run_command("-n 3 -r 10", input: input) == CommandResult {
      exit_code: 1,
      stdout: """
        0,50.000,50.000,invalid
        200,50.000,50.000,invalid
        400,50.000,50.000,invalid
        600,50.000,50.000,valid
        800,50.000,50.000,valid
        1800,60.000,60.000,invalid
        2000,60.000,60.000,invalid
        2200,60.000,60.000,invalid
        2400,60.000,60.000,valid
        2600,60.000,60.000,valid
        2800,60.000,60.000,valid

        """,
      stderr: "gravfilter: rejected line 5: timestamp 600 isn't later than 600\n"
        + "gravfilter: line 12: the timestamps don't match --rate\n"
        + "gravfilter: records=11 gaps=1 invalid=6 rejected=1\n",
    }
  })
}

test "a live stream gets its warning with the sample that ends the tenth step" with scenarios {
  with_tool(() => {
    process = start_command("-n 2400 -r 1")
    process.type_text(List.filled_by(10, i => "{i * 100},5,0,0,0,0,0\n").join(""))
    expect becomes_true(1s, () => process.stdout().lines().size == 10)
    expect process.stderr() == ""
    process.type_text("1000,5,0,0,0,0,0\n")
    expect becomes_true(1s, () => process.stdout().lines().size == 11)
    expect process.stderr() == "gravfilter: line 11: the timestamps don't match --rate\n"
  })
}

test "a spike comes out as a bell that's as long as the filter" with scenarios {
  readings = [0, 0, 0, 0, 0, 160, 0, 0, 0, 0, 0]
  input = List.filled_by(readings.size, at => "{1000 * at},{readings[at]},0,0,0,0,0\n").join("")
  with_tool(() => {
    expect run_command("--length 5 --rate 1", input: input) == CommandResult {
      stdout: """
        0,0.000,0.000,invalid
        1000,0.000,0.000,invalid
        2000,0.000,0.000,invalid
        3000,0.000,0.000,invalid
        4000,0.000,0.000,invalid
        5000,160.000,10.000,valid
        6000,0.000,40.000,valid
        7000,0.000,60.000,valid
        8000,0.000,40.000,valid
        9000,0.000,10.000,valid
        10000,0.000,0.000,valid

        """,
      stderr: "gravfilter: records=11 gaps=0 invalid=5 rejected=0\n",
    }
  })
}

test "a half in the fourth place rounds away from zero, and zero has no sign" with scenarios {
  input = """
    0,1.0005,0,0,0,0,0
    1000,-1.0005,0,0,0,0,0
    2000,-0.0004,0,0,0,0,0
    3000,0.9995,0,0,0,0,0
    4000,1.000499,0,0,0,0,0

    """
  with_tool(() => {
    expect run_command("-n 1 -r 1", input: input) == CommandResult {
      stdout: """
        0,1.001,1.001,invalid
        1000,-1.001,-1.001,valid
        2000,0.000,0.000,valid
        3000,1.000,1.000,valid
        4000,1.000,1.000,valid

        """,
      stderr: "gravfilter: records=5 gaps=0 invalid=1 rejected=0\n",
    }
  })
}

test "a filter of one sample at 3 Hz tolerates 334 ms, and no more" with scenarios {
  input = """
    0,5,0,0,0,0,0
    333,6,0,0,0,0,0
    667,7,0,0,0,0,0
    1002,8,0,0,0,0,0
    1335,9,0,0,0,0,0

    """
  with_tool(() => {
    expect run_command("-n 1 -r 3", input: input) == CommandResult {
      stdout: """
        0,5.000,5.000,invalid
        333,6.000,6.000,valid
        667,7.000,7.000,valid
        1002,8.000,8.000,invalid
        1335,9.000,9.000,valid

        """,
      stderr: "gravfilter: records=5 gaps=1 invalid=2 rejected=0\n",
    }
  })
}

test "a sample from inside a gap is rejected once the gap has ended" with scenarios {
  input = """
    -1000,100,0,0,0,0,0
    0,102,0,0,0,0,0
    1000,104,0,0,0,0,0
    6000,200,0,0,0,0,0
    3000,900,0,0,0,0,0
    6000,900,0,0,0,0,0
    7000,202,0,0,0,0,0
    8000,204,0,0,0,0,0

    """
  with_tool(() => {
    expect run_command("-n 2 -r 1", input: input) == CommandResult {
      exit_code: 1,
      stdout: """
        -1000,100.000,100.000,invalid
        0,102.000,101.000,invalid
        1000,104.000,103.000,valid
        6000,200.000,200.000,invalid
        7000,202.000,201.000,invalid
        8000,204.000,203.000,valid

        """,
      stderr: """
        gravfilter: rejected line 5: timestamp 3000 isn't later than 6000
        gravfilter: rejected line 6: timestamp 6000 isn't later than 6000
        gravfilter: records=6 gaps=1 invalid=4 rejected=2

        """,
    }
  })
}

test "a run that can't start says why in one line, and has no summary" with scenarios {
  (arguments, complaint) = each(
    (
      "-g 2001ms",
      "--max-gap is longer than the filter, which lasts --length / --rate seconds (see --help)",
    ),
    ("missing.csv", `"missing.csv": no such file or folder`),
  )

  with_tool(() => {
    expect run_command("-n 2 -r 1 {arguments}", input: "0,100,0,0,0,0,0\n")
      == CommandResult { exit_code: 2, stderr: "gravfilter: {complaint}\n" }
  })
}

test "a wrong setting or a missing file stops it before it starts" with scenarios {
  (arguments, complaint) = each(
    ("-r 1", "--length is needed"),
    ("-n 0 -r 1", "--length must be"),
    ("-n 2 -r 0", "--rate must be"),
    ("-n 2 -r 1 -g 2001ms", "--max-gap is longer than the filter"),
    ("-n 2 -r 1 -g 999ms", "--max-gap is shorter than the time between samples"),
    ("-n 2 -r 1 other.csv", "no such file"),
  )

  with_tool(() => {
    outcome = run_command(arguments, input: survey_line)
    expect outcome.exit_code == 2 and outcome.stdout == "" and outcome.stderr.contains(complaint)
  })
}

// Runs the loop without main, so that a test can put faults in its ports.
pub fn run_on(path: Path?) -> (u8, Counts) {
  var input = Input.open(path)
  var pipeline = Pipeline(Settings { length: 2, rate: 1, max_gap_ms: 2000, gain: 1.0 })
  (run(edit input, edit pipeline), pipeline.counts)
}

type Window = Int where 1 <= it <= 4
type Step = earlier | same | on_time | filter_long | over_filter_long | garbage

// The model is written from the spec's words, for a ship at rest that samples at 1 Hz.
test "the whole run matches a plain model" (window: Window, steps: List<(Step, u8)>)
    with scenarios {
  var input = "", time = 0, accepted = List<(Int, u8)>(), gap_ends = List<Int>()
  for (step, reading) in steps {
    time += match step {
      :earlier => -1500
      :same | :garbage => 0
      :on_time => 1000
      :filter_long => window * 1000
      :over_filter_long => window * 1000 + 1
    }

    input.add(if step is :garbage { "{time + 9},?\n" } else { "{time},{reading},0,0,0,0,0\n" })
    if step is :garbage or accepted.any(((earlier, _)) => earlier >= time) { continue }
    if accepted.last() is some((previous, _)) and time - previous > window * 1000 {
      gap_ends.push(accepted.size)
    }

    accepted.push((time, reading))
  }

  with_tool(() => {
    outcome = run_command("-n {window} -r 1", input: input)
    records = outcome.stdout.lines()
    expect records.size == accepted.size

    var invalid = 0
    for at, (time_ms, reading) in accepted {
      is_invalid = at < window or gap_ends.any(first => first <= at < first + window)
      if is_invalid { invalid += 1 }
      expect records[at].starts_with("{time_ms},{reading}.000,")
      expect records[at].ends_with(if is_invalid { ",invalid" } else { ",valid" })

      // Nothing from before the window or the last gap gets into a value.
      since = max(at + 1 - window, gap_ends.last_where(first => first <= at) else 0)
      filtered = records[at].split(',').get(2)?.to_float() else panic("the third field is a number")
      expect accepted[since..at + 1].any(((_, low)) => F64(low) <= filtered)
      expect accepted[since..at + 1].any(((_, high)) => F64(high) >= filtered)
    }

    rejected = steps.size - accepted.size
    expect outcome.stderr.count("rejected line") == rejected
    expect outcome.stderr.lines().last()
      == "gravfilter: records={accepted.size} gaps={gap_ends.size} invalid={invalid} rejected={rejected}"
    expect outcome.exit_code == if rejected > 0 { 1 } else { 0 }
  })
}

// `half` is the longest step that's at most half the period, and `twice` is the shortest that's at
// least twice it. They're worked out by hand. No step is short enough at 999.999 Hz.
table Meter | rate: Str | half: Int | period: Int | twice: Int {
  slowest   | "0.001"   | 500_000   | 1_000_000   | 2_000_000
  even      | "10"      | 50        | 100         | 200
  third     | "3"       | 166       | 333         | 667
  seventh   | "0.7"     | 714       | 1429        | 2858
  fast      | "500"     | 1         | 2           | 4
  fastest   | "999.999" | 0         | 1           | 3
}

type Pace = half | over_half | period | under_twice | twice | gap
type StretchSize = Int where 1 <= it <= 12

// Samples at one pace, with a line that isn't accepted after each.
data Stretch { pace: Pace, size: StretchSize, filler: Filler }
type Stretches = List<Stretch> where it.size <= 8

test "the warning comes once, at the first ten steps in a row that are too short or too long" (
  meter: Meter,
  stretches: Stretches,
) with scenarios {
  var lines: List<Text> = ["0,5,0,0,0,0,0"], time = 0, steps = List<Int>()
  var warnings = List<Text>(), rejected = 0
  for stretch in stretches {
    step = match stretch.pace {
      :half => max(meter.half, 1)
      :over_half => meter.half + 1
      :period => meter.period
      :under_twice => meter.twice - 1
      :twice => meter.twice
      :gap => meter.period * 100
    }

    for _ in 0..stretch.size {
      time += step
      steps.push(step)
      lines.push("{time},5,0,0,0,0,0")
      row = steps.last_items(10)
      if row.size == 10 and (row.all(ms => ms <= meter.half) or row.all(ms => ms >= meter.twice)) {
        warnings.push("gravfilter: line {lines.size}: the timestamps don't match --rate")
      }

      if stretch.filler.line(time, meter.period) is some(filler) { lines.push(filler) }
      if stretch.filler.is_rejected { rejected += 1 }
    }
  }

  with_tool(() => {
    outcome = run_command("-n 4 -r {meter.rate}", input: "{lines.join("\n")}\n")
    expect outcome.stderr.lines().filter(line => line.contains("--rate")).join("\n")
      == warnings.first_items(1).join("\n")
    expect outcome.stdout.lines().size == steps.size + 1
    expect outcome.stderr.ends_with(" rejected={rejected}\n")
    expect outcome.exit_code == if rejected > 0 { 1 } else { 0 }
  })
}
