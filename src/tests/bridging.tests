// Lost samples, with `--bridge` and without: examples, then its effect and limits, then a model.
import server/scenarios { CommandResult, becomes_true, run_command, start_command }
import ../bridge { FillCount }
import ../counts { Counts }
import ../lowpass { LowPass }
import ../main { with_tool }
import ../period { Rate }
import ../pipeline { Settings }
import ./helpers { Filler, Run, run, survey, swell }

test "a lost sample is made up for the filter, and gets no record" with scenarios {
  input = """
    0,100,0,0,0,0,0
    1000,100,0,0,0,0,0
    2000,100,0,0,0,0,0
    3000,104,0,0,0,0,0
    5000,120,0,0,0,0,0
    6000,124,0,0,0,0,0

    """
  with_tool(() => {
    expect run_command("-n 3 -r 1 --bridge 1", input: input) == CommandResult {
      stdout: """
        0,100.000,100.000,invalid
        1000,100.000,100.000,invalid
        2000,100.000,100.000,invalid
        3000,104.000,101.000,valid
        5000,120.000,112.000,valid
        6000,124.000,119.000,valid

        """,
      stderr: "gravfilter: line 5: lost 1 between 3000 and 5000, filled\n"
        + "gravfilter: records=6 gaps=0 invalid=3 rejected=0 filled=1 suspect=0\n",
    }
  })
}

test "without --bridge, a hole is closed up in silence" with scenarios {
  input = """
    0,100,0,0,0,0,0
    1000,100,0,0,0,0,0
    2000,100,0,0,0,0,0
    3000,104,0,0,0,0,0
    5000,120,0,0,0,0,0
    6000,124,0,0,0,0,0

    """
  with_tool(() => {
    expect run_command("-n 3 -r 1", input: input) == CommandResult {
      stdout: """
        0,100.000,100.000,invalid
        1000,100.000,100.000,invalid
        2000,100.000,100.000,invalid
        3000,104.000,101.000,valid
        5000,120.000,107.000,valid
        6000,124.000,117.000,valid

        """,
      stderr: "gravfilter: records=6 gaps=0 invalid=3 rejected=0\n",
    }
  })
}

test "a longer hole makes a window suspect, and holes in that are filled" with scenarios {
  input = """
    0,100,0,0,0,0,0
    1000,100,0,0,0,0,0
    2000,100,0,0,0,0,0
    3000,104,0,0,0,0,0
    6000,120,0,0,0,0,0
    8000,136,0,0,0,0,0
    9000,140,0,0,0,0,0
    10000,140,0,0,0,0,0

    """
  with_tool(() => {
    expect run_command("-n 3 -r 1 --bridge 1", input: input) == CommandResult {
      stdout: """
        0,100.000,100.000,invalid
        1000,100.000,100.000,invalid
        2000,100.000,100.000,invalid
        3000,104.000,101.000,valid
        6000,120.000,107.000,suspect
        8000,136.000,128.000,suspect
        9000,140.000,135.000,suspect
        10000,140.000,139.000,valid

        """,
      stderr: "gravfilter: line 5: lost 2 between 3000 and 6000, not filled\n"
        + "gravfilter: line 6: lost 1 between 6000 and 8000, filled\n"
        + "gravfilter: records=8 gaps=0 invalid=3 rejected=0 filled=1 suspect=3\n",
    }
  })
}

test "a gap is never filled, but a hole in its invalid window is" with scenarios {
  input = """
    0,100,0,0,0,0,0
    1000,100,0,0,0,0,0
    2000,100,0,0,0,0,0
    3000,104,0,0,0,0,0
    6000,200,0,0,0,0,0
    8000,216,0,0,0,0,0
    9000,220,0,0,0,0,0
    10000,220,0,0,0,0,0

    """
  with_tool(() => {
    expect run_command("-n 3 -r 1 -g 2000ms --bridge 5", input: input) == CommandResult {
      stdout: """
        0,100.000,100.000,invalid
        1000,100.000,100.000,invalid
        2000,100.000,100.000,invalid
        3000,104.000,101.000,valid
        6000,200.000,200.000,invalid
        8000,216.000,208.000,invalid
        9000,220.000,215.000,invalid
        10000,220.000,219.000,valid

        """,
      stderr: "gravfilter: line 5: gap between 3000 and 6000\n"
        + "gravfilter: line 6: lost 1 between 6000 and 8000, filled\n"
        + "gravfilter: records=8 gaps=1 invalid=6 rejected=0 filled=1 suspect=0\n",
    }
  })
}

test "a garbled sample leaves a hole, which is filled between corrected values" with scenarios {
  input = """
    0,100,0,0,0,0,0
    1000,100,0,0,0,0,0
    2000,100,0,0,0,0,0
    3500,104,0,0,0,0,0
    5001,120,0,0,0,0,0
    6001,1#4,0,0,0,0,0
    7501,166,0,0,0,2,1.5
    10002,196,0,0,0,0,0
    10003,200,0,0,0,0,0

    """
  with_tool(() => {
    expect run_command("-n 3 -r 1 --cross-coupling 10 --bridge 2", input: input) == CommandResult {
      exit_code: 1,
      stdout: """
        0,100.000,100.000,invalid
        1000,100.000,100.000,invalid
        2000,100.000,100.000,invalid
        3500,104.000,101.000,valid
        5001,120.000,112.000,valid
        7501,136.000,128.000,valid
        10002,196.000,176.000,valid
        10003,200.000,192.000,valid

        """,
      stderr: "gravfilter: line 5: lost 1 between 3500 and 5001, filled\n"
        + "gravfilter: rejected line 6: the reading isn't a number from -10000000 to 10000000\n"
        + "gravfilter: line 7: lost 1 between 5001 and 7501, filled\n"
        + "gravfilter: line 8: lost 2 between 7501 and 10002, filled\n"
        + "gravfilter: records=8 gaps=0 invalid=3 rejected=1 filled=4 suspect=0\n",
    }
  })
}

test "--bridge 0 only flags holes, and an invalid record stays invalid" with scenarios {
  input = """
    0,50,0,0,0,0,0
    1000,50,0,0,0,0,0
    3000,50,0,0,0,0,0
    4000,50,0,0,0,0,0
    5000,50,0,0,0,0,0
    6000,50,0,0,0,0,0
    8000,50,0,0,0,0,0
    10000,50,0,0,0,0,0
    11000,50,0,0,0,0,0
    12000,50,0,0,0,0,0
    13000,50,0,0,0,0,0
    15000,50,0,0,0,0,0
    18001,70,0,0,0,0,0
    19001,70,0,0,0,0,0
    20001,70,0,0,0,0,0
    21001,70,0,0,0,0,0

    """
  with_tool(() => {
    expect run_command("-n 3 -r 1 --bridge 0", input: input) == CommandResult {
      stdout: """
        0,50.000,50.000,invalid
        1000,50.000,50.000,invalid
        3000,50.000,50.000,invalid
        4000,50.000,50.000,suspect
        5000,50.000,50.000,suspect
        6000,50.000,50.000,valid
        8000,50.000,50.000,suspect
        10000,50.000,50.000,suspect
        11000,50.000,50.000,suspect
        12000,50.000,50.000,suspect
        13000,50.000,50.000,valid
        15000,50.000,50.000,suspect
        18001,70.000,70.000,invalid
        19001,70.000,70.000,invalid
        20001,70.000,70.000,invalid
        21001,70.000,70.000,valid

        """,
      stderr: "gravfilter: line 3: lost 1 between 1000 and 3000, not filled\n"
        + "gravfilter: line 7: lost 1 between 6000 and 8000, not filled\n"
        + "gravfilter: line 8: lost 1 between 8000 and 10000, not filled\n"
        + "gravfilter: line 12: lost 1 between 13000 and 15000, not filled\n"
        + "gravfilter: line 13: gap between 15000 and 18001\n"
        + "gravfilter: records=16 gaps=1 invalid=6 rejected=0 filled=0 suspect=7\n",
    }
  })
}

test "a step that's less than 1 ms from the period isn't a hole" with scenarios {
  input = """
    0,100,0,0,0,0,0
    1,100,0,0,0,0,0
    2,100,0,0,0,0,0
    3,104,0,0,0,0,0
    5,120,0,0,0,0,0
    8,150,0,0,0,0,0

    """
  with_tool(() => {
    expect run_command("-n 3 -r 900 --bridge 1000", input: input) == CommandResult {
      stdout: """
        0,100.000,100.000,invalid
        1,100.000,100.000,invalid
        2,100.000,100.000,invalid
        3,104.000,101.000,valid
        5,120.000,107.000,valid
        8,150.000,140.000,valid

        """,
      stderr: "gravfilter: line 6: lost 2 between 5 and 8, filled\n"
        + "gravfilter: records=6 gaps=0 invalid=3 rejected=0 filled=2 suspect=0\n",
    }
  })
}

test "a live stream gets each hole's report at once, and the warning after it" with scenarios {
  with_tool(() => {
    process = start_command("-n 2400 -r 1 --bridge 1")
    process.type_text("# head\n0,5,0,0,0,0,0\n")
    var reports = ""
    for step in 1..=10 {
      (start, end) = (2000 * (step - 1), 2000 * step)
      process.type_text("{end},5,0,0,0,0,0\n")
      reports.add("gravfilter: line {step + 2}: lost 1 between {start} and {end}, filled\n")
      if step == 10 {
        reports.add("gravfilter: line 12: the timestamps don't match --rate\n")
      }

      expect becomes_true(1s, () => process.stdout().lines().size == step + 1)
      expect process.stderr() == reports
    }
  })
}

test "--bridge only takes a whole number from 0 to 1000" with scenarios {
  count = each("1001", "-1", "1.5", "1e2", "2s", "all", "", "99999999999999999999")
  with_tool(() => {
    outcome = run_command("-n 3 -r 1 --bridge {count}", input: "0,100,0,0,0,0,0\n")
    expect outcome.exit_code == 2 and outcome.stdout == "" and outcome.stderr.contains("--bridge")
  })
}

test "samples that come on time give the same records with --bridge" (
  rate: Rate,
  bridge: FillCount,
  samples: List<(u8, Bool)>,
) {
  // Each step is the period, rounded up or down.
  (shortest_ms, longest_ms) = (1_000_000 / rate.units, Int(1_000_000).ceil_div(rate.units))
  var input = "", time = 0
  for (reading, is_rounded_up) in samples {
    time += if is_rounded_up { longest_ms } else { shortest_ms }
    input.add("{time},{reading},0,0,0,0,0\n")
  }

  settings = Settings { length: 3, rate, max_gap_ms: 3_000_000 / rate.units, gain: 1.0 }
  expect run(Settings { ..settings, bridge }, input) == run(settings, input)
}

test "filling one lost sample in 1,000 keeps the swell out of the valid records" {
  var input = ""
  for at in 0..6000 {
    if at % 1000 != 999 { input.add("{100 * at},{swell(100_000.0, at)},0,0,0,0,0\n") }
  }

  expect worst_valid_value(run(survey, input)) > 50.0
  expect worst_valid_value(run(Settings { ..survey, bridge: 1 }, input)) < 1.0
}

test "a clock that's set back has samples rejected, and leaves no hole to bridge" with scenarios {
  input = """
    0,100,0,0,0,0,0
    1000,102,0,0,0,0,0
    2000,104,0,0,0,0,0
    1000,106,0,0,0,0,0
    2000,108,0,0,0,0,0
    3000,110,0,0,0,0,0

    """
  with_tool(() => {
    expect run_command("-n 2 -r 1 --bridge 2", input: input) == CommandResult {
      exit_code: 1,
      stdout: """
        0,100.000,100.000,invalid
        1000,102.000,101.000,invalid
        2000,104.000,103.000,valid
        3000,110.000,107.000,valid

        """,
      stderr: """
        gravfilter: rejected line 4: timestamp 1000 isn't later than 2000
        gravfilter: rejected line 5: timestamp 2000 isn't later than 2000
        gravfilter: records=4 gaps=0 invalid=2 rejected=2 filled=0 suspect=0

        """,
    }
  })
}

test "a clock that's set back spoils one filter length of valid records, and no more" {
  var input = ""
  for at in 0..6000 {
    input.add("{100 * at - if at < 3000 { 0 } else { 1000 }},{swell(20_000.0, at)},0,0,0,0,0\n")
  }

  outcome = run(Settings { ..survey, bridge: 2 }, input)
  expect outcome.counts == Counts { records: 5990, invalid: 2400, rejected: 10 }
  expect worst_valid_value(outcome) > 50.0
  records = outcome.records.lines()
  others = records[..3000].join("\n") + "\n" + records[5400..].join("\n")
  expect worst_valid_value(Run { records: others }) < 1.0
}

test "--bridge only finds false holes if timestamps wander by over a quarter of a period" {
  (wander_ms, filled) = each((25, 0), (26, 50))
  times = List.filled_by(100, at => 100 * at + if at % 2 == 0 { -wander_ms } else { wander_ms })
  settings = Settings { length: 4, rate: 10, max_gap_ms: 400, gain: 1.0, bridge: 2 }
  outcome = run(settings, times.map(time => "{time},5,0,0,0,0,0\n").join(""))
  expect outcome.counts == Counts { records: 100, invalid: 4, filled }
}

fn worst_valid_value(outcome: Run) -> F64 {
  var worst = 0.0
  for record in outcome.records.lines().filter(line => line.ends_with(",valid")) {
    filtered = record.split(',').get(2)?.to_float() else panic("the third field is a number")
    worst = max(worst, filtered.abs())
  }

  worst
}

type BridgedLength = Int where 1 <= it <= 7
type SmallCount = Int where 0 <= it <= 4

// At 10 Hz, a step is up to six periods, and is off by nothing, 49 ms, 50 ms or 51 ms.
type Periods = Int where 1 <= it <= 6

table Wander | ms: Int {
  exact      | 0
  under_half | 49
  half       | 50
  over_half  | 51
  early      | -49
}

data SpacedSample { periods: Periods, wander: Wander, reading: u8, filler: Filler }
type SpacedSamples = List<SpacedSample> where it.size <= 40

// The model follows "Lost samples" in README.md. It fills the holes by hand, and gives the values
// to a new filter. Each reading is a multiple of 60 mGal, so the made-up values are whole numbers.
test "a bridged run matches a plain model" (
  length: BridgedLength,
  count: SmallCount,
  samples: SpacedSamples,
) with scenarios {
  var lines = List<Text>(), reports = "", time = 0, previous = 0, rejected = 0, filled = 0
  var values = List<Int>(), gap_ends = List<Int>(), hole_ends = List<Int>()
  var records = ""
  for at, sample in samples {
    step = 100 * sample.periods + sample.wander.ms
    lost = sample.periods - if sample.wander is :over_half { 0 } else { 1 }
    reading = 60 * Int(sample.reading)
    time += step
    lines.push("{time},{reading},0,0,0,0,0")
    (line, sides) = ("gravfilter: line {lines.size}", "between {time - step} and {time}")
    if at > 0 and step > 100 * length {
      gap_ends.push(at)
      values.clear()
      reports.add("{line}: gap {sides}\n")
    } else if at > 0 and lost > count {
      hole_ends.push(at)
      reports.add("{line}: lost {lost} {sides}, not filled\n")
    } else if at > 0 and lost > 0 {
      for place in 1..=lost {
        values.push(previous + place * ((reading - previous) / (lost + 1)))
      }

      filled += lost
      reports.add("{line}: lost {lost} {sides}, filled\n")
    }

    values.push(reading)
    previous = reading
    var filter = LowPass(length), filtered = 0
    for value in values { filtered = filter.push(value * 1_000_000) }
    flag = if at < length or gap_ends.any(first => at < first + length) {
      "invalid"
    } else if hole_ends.any(first => at < first + length) {
      "suspect"
    } else {
      "valid"
    }

    microgal = (filtered + 500) / 1000
    records.add("{time},{reading}.000,{microgal / 1000}.{(microgal % 1000).zero_pad(3)},{flag}\n")
    if sample.filler.line(time, 100) is some(filler) { lines.push(filler) }
    if sample.filler.is_rejected { rejected += 1 }
  }

  with_tool(() => {
    input = lines.map(line => "{line}\n").join("")
    outcome = run_command("-n {length} -r 10 --bridge {count}", input: input)
    expect outcome.stdout == records
    expect outcome.stderr.lines().filter(line => line.contains("between")) == reports.lines()
    expect outcome.stderr.ends_with(
      "gravfilter: records={samples.size} gaps={gap_ends.size} invalid={records.count("invalid")}"
        + " rejected={rejected} filled={filled} suspect={records.count("suspect")}\n"
    )
    expect outcome.exit_code == if rejected > 0 { 1 } else { 0 }
  })
}
