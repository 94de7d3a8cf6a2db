// The warning that the timestamps don't match `--rate`: examples, and then a model.
import server/scenarios { CommandResult, becomes_true, run_command, start_command }
import ../main { with_tool }
import ./helpers { Filler }

test "a rate that's too low draws a warning, and nothing else changes" with scenarios {
  input = """
    0,100,0,0,0,0,0
    500,102,0,0,0,0,0
    1000,104,0,0,0,0,0
    1500,106,0,0,0,0,0
    2000,108,0,0,0,0,0
    2500,110,0,0,0,0,0
    # halfway
    3000,112,0,0,0,0,0
    3500,114,0,0,0,0,0
    4000,116,0,0,0,0,0
    4500,118,0,0,0,0,0
    5000,120,0,0,0,0,0

    """
  with_tool(() => {
    expect run_command("-n 2 -r 1", input: input) == CommandResult {
      stdout: """
        0,100.000,100.000,invalid
        500,102.000,101.000,invalid
        1000,104.000,103.000,valid
        1500,106.000,105.000,valid
        2000,108.000,107.000,valid
        2500,110.000,109.000,valid
        3000,112.000,111.000,valid
        3500,114.000,113.000,valid
        4000,116.000,115.000,valid
        4500,118.000,117.000,valid
        5000,120.000,119.000,valid

        """,
      stderr: "gravfilter: line 12: the timestamps don't match --rate\n"
        + "gravfilter: records=11 gaps=0 invalid=2 rejected=0\n",
    }
  })
}

test "a rate that's too high draws one warning, across a rejection and a gap" with scenarios {
  input = """
    0,50,0,0,0,0,0
    200,50,0,0,0,0,0
    400,50,0,0,0,0,0
    600,50,0,0,0,0,0
    600,99,0,0,0,0,0
    800,50,0,0,0,0,0
    1800,60,0,0,0,0,0
    2000,60,0,0,0,0,0
    2200,60,0,0,0,0,0
    2400,60,0,0,0,0,0
    2600,60,0,0,0,0,0
    2800,60,0,0,0,0,0

    """
  with_tool(() => {
    expect run_command("-n 3 -r 10", input: input) == CommandResult {
      exit_code: 1,
      stdout: """
        0,50.000,50.000,invalid
        200,50.000,50.000,invalid
        400,50.000,50.000,invalid
        600,50.000,50.000,valid
        800,50.000,50.000,valid
        1800,60.000,60.000,invalid
        2000,60.000,60.000,invalid
        2200,60.000,60.000,invalid
        2400,60.000,60.000,valid
        2600,60.000,60.000,valid
        2800,60.000,60.000,valid

        """,
      stderr: "gravfilter: rejected line 5: timestamp 600 isn't later than 600\n"
        + "gravfilter: line 12: the timestamps don't match --rate\n"
        + "gravfilter: records=11 gaps=1 invalid=6 rejected=1\n",
    }
  })
}

test "a live stream gets its warning with the sample that ends the tenth step" with scenarios {
  with_tool(() => {
    process = start_command("-n 2400 -r 1")
    process.type_text(List.filled_by(10, i => "{i * 100},5,0,0,0,0,0\n").join(""))
    expect becomes_true(1s, () => process.stdout().lines().size == 10)
    expect process.stderr() == ""
    process.type_text("1000,5,0,0,0,0,0\n")
    expect becomes_true(1s, () => process.stdout().lines().size == 11)
    expect process.stderr() == "gravfilter: line 11: the timestamps don't match --rate\n"
  })
}

// `half` is the longest step that's at most half the period, and `twice` is the shortest that's at
// least twice it. They're worked out by hand. No step is short enough at 999.999 Hz.
table Meter | rate: Str | half: Int | period: Int | twice: Int {
  slowest   | "0.001"   | 500_000   | 1_000_000   | 2_000_000
  even      | "10"      | 50        | 100         | 200
  third     | "3"       | 166       | 333         | 667
  seventh   | "0.7"     | 714       | 1429        | 2858
  fast      | "500"     | 1         | 2           | 4
  fastest   | "999.999" | 0         | 1           | 3
}

type Pace = half | over_half | period | under_twice | twice | gap
type StretchSize = Int where 1 <= it <= 12

// Samples at one pace, with a line that isn't accepted after each.
data Stretch { pace: Pace, size: StretchSize, filler: Filler }
type Stretches = List<Stretch> where it.size <= 8

test "the warning comes once, at the first ten steps in a row that are too short or too long" (
  meter: Meter,
  stretches: Stretches,
) with scenarios {
  var lines: List<Text> = ["0,5,0,0,0,0,0"], time = 0, steps = List<Int>()
  var warnings = List<Text>(), rejected = 0
  for stretch in stretches {
    step = match stretch.pace {
      :half => max(meter.half, 1)
      :over_half => meter.half + 1
      :period => meter.period
      :under_twice => meter.twice - 1
      :twice => meter.twice
      :gap => meter.period * 100
    }

    for _ in 0..stretch.size {
      time += step
      steps.push(step)
      lines.push("{time},5,0,0,0,0,0")
      row = steps.last_items(10)
      if row.size == 10 and (row.all(ms => ms <= meter.half) or row.all(ms => ms >= meter.twice)) {
        warnings.push("gravfilter: line {lines.size}: the timestamps don't match --rate")
      }

      if stretch.filler.line(time, meter.period) is some(filler) { lines.push(filler) }
      if stretch.filler.is_rejected { rejected += 1 }
    }
  }

  with_tool(() => {
    outcome = run_command("-n 4 -r {meter.rate}", input: "{lines.join("\n")}\n")
    expect outcome.stderr.lines().filter(line => line.contains("--rate")).join("\n")
      == warnings.first_items(1).join("\n")
    expect outcome.stdout.lines().size == steps.size + 1
    expect outcome.stderr.ends_with(" rejected={rejected}\n")
    expect outcome.exit_code == if rejected > 0 { 1 } else { 0 }
  })
}
