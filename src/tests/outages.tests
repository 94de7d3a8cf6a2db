// Samples that lack a fix: what's carried to them, when they're refused, and then a model.
import math { tau }
import server/scenarios { CommandResult, run_command }
import ../bridge { FillCount }
import ../main { with_tool }
import ../pipeline { Settings }
import ./helpers { run, survey, swell }

test "empty fields come from the last fix, and the cross-coupling is the sample's own"
    with scenarios {
  input = """
    0,100,90,10,60,0,0
    1000,104,,,,0,0
    2000,102, , , ,0.5,0.2
    3000,100,270,10,60,0,0
    4000,102,,,,0,0

    """
  with_tool(() => {
    expect run_command("-n 2 -r 1", input: input) == CommandResult {
      stdout: """
        0,137.929,137.929,invalid
        1000,141.929,139.929,invalid
        2000,139.829,140.879,valid
        3000,62.902,101.365,valid
        4000,64.902,63.902,valid

        """,
      stderr: "gravfilter: records=5 gaps=0 invalid=2 rejected=0\n",
    }
  })
}

test "a sample that lacks a fix keeps the fields that it gives" with scenarios {
  input = """
    0,100,90,10,60,0,0
    1000,100,,12,60,0,0
    2000,100,80,,60,0,0
    3000,100,80,12,,0,0
    4000,100,,,45,0,0

    """
  with_tool(() => {
    expect run_command("-n 1 -r 1", input: input) == CommandResult {
      stdout: """
        0,137.929,137.929,invalid
        1000,145.615,145.615,valid
        2000,137.359,137.359,valid
        3000,144.931,144.931,valid
        4000,153.468,153.468,valid

        """,
      stderr: "gravfilter: records=5 gaps=0 invalid=1 rejected=0\n",
    }
  })
}

test "a sample that lacks a fix doesn't lend its fields to the next" with scenarios {
  input = """
    0,100,90,10,60,0,0
    1000,100,270,,,0,0
    2000,100,,,,0,0
    3000,100,,0,,0,0
    4000,100,,,0,0,0
    5000,100,,,,0.5,0.2

    """
  with_tool(() => {
    expect run_command("-n 1 -r 1", input: input) == CommandResult {
      stdout: """
        0,137.929,137.929,invalid
        1000,62.902,62.902,valid
        2000,137.929,137.929,valid
        3000,100.000,100.000,valid
        4000,175.443,175.443,valid
        5000,137.829,137.829,valid

        """,
      stderr: "gravfilter: records=6 gaps=0 invalid=1 rejected=0\n",
    }
  })
}

test "losing only the latitude loses no reading" with scenarios {
  input = """
    0,100,359,10,60,0,0
    1000,100,1,10,,0,0

    """
  with_tool(() => {
    expect run_command("-n 3 -r 1", input: input) == CommandResult {
      stdout: """
        0,99.761,99.761,invalid
        1000,101.070,100.088,invalid

        """,
      stderr: "gravfilter: records=2 gaps=0 invalid=2 rejected=0\n",
    }
  })
}

test "a sample isn't corrected against its own course" with scenarios {
  input = """
    0,100,270,10,60,0,0
    1000,100,90,,60,0,0
    2000,100,90,10,,0,0
    3000,100,90,10,60,0,0
    4000,100,270,10,,0,0

    """
  with_tool(() => {
    expect run_command("-n 1 -r 1", input: input) == CommandResult {
      stdout: """
        0,62.902,62.902,invalid
        1000,137.929,137.929,valid
        2000,137.929,137.929,valid
        3000,137.929,137.929,valid
        4000,62.902,62.902,valid

        """,
      stderr: "gravfilter: records=5 gaps=0 invalid=1 rejected=0\n",
    }
  })
}

test "carrying never corrects a ship at rest, or lowers one that's going east" with scenarios {
  input = """
    0,100,270,10,60,0,0
    1000,100,,0,60,0,0
    2000,100,,,,0,0
    2500,100,90,10,,0,0
    3000,100,260,12,,0,0

    """
  with_tool(() => {
    expect run_command("-n 1 -r 1", input: input) == CommandResult {
      stdout: """
        0,62.902,62.902,invalid
        1000,100.000,100.000,valid
        2000,62.902,62.902,valid
        2500,137.929,137.929,valid
        3000,56.265,56.265,valid

        """,
      stderr: "gravfilter: records=5 gaps=0 invalid=1 rejected=0\n",
    }
  })
}

test "a ship gets under way after a fix at rest" with scenarios {
  input = """
    0,100,0,0,60,0,0
    1000,100,90,10,,0,0
    2000,100,90,,,0,0
    3000,100,,10,,0,0

    """
  with_tool(() => {
    expect run_command("-n 1 -r 1", input: input) == CommandResult {
      stdout: """
        0,100.000,100.000,invalid
        1000,137.929,137.929,valid
        2000,100.000,100.000,valid
        3000,100.415,100.415,valid

        """,
      stderr: "gravfilter: records=4 gaps=0 invalid=1 rejected=0\n",
    }
  })
}

test "a field is carried for 10,000 ms from its fix" with scenarios {
  input = """
    0,100,90,10,60,0,0
    5000,102,,,,0,0
    10000,104,,,,0,0
    10001,900,,,,0,0
    15000,100,0,10,60,0,0
    20000,102,,,,0,0

    """
  with_tool(() => {
    expect run_command("-n 2 -r 0.2", input: input) == CommandResult {
      exit_code: 1,
      stdout: """
        0,137.929,137.929,invalid
        5000,139.929,138.929,invalid
        10000,141.929,140.929,valid
        15000,100.415,121.172,valid
        20000,102.415,101.415,valid

        """,
      stderr: """
        gravfilter: rejected line 4: the heading isn't a number from 0 to 360
        gravfilter: records=5 gaps=0 invalid=2 rejected=1

        """,
    }
  })
}

test "nothing is carried before the first fix, or across a gap" with scenarios {
  input = """
    0,900,,,,0,0
    1000,100,90,10,60,0,0
    3000,102,,,,0,0
    5001,900,,,,0,0
    6000,900,,,,0,0
    7000,100,270,10,60,0,0
    8000,102,,,,0,0
    9000,104,,,,0,0

    """
  with_tool(() => {
    expect run_command("-n 2 -r 1", input: input) == CommandResult {
      exit_code: 1,
      stdout: """
        1000,137.929,137.929,invalid
        3000,139.929,138.929,invalid
        7000,62.902,62.902,invalid
        8000,64.902,63.902,invalid
        9000,66.902,65.902,valid

        """,
      stderr: """
        gravfilter: rejected line 1: the heading isn't a number from 0 to 360
        gravfilter: rejected line 4: the heading isn't a number from 0 to 360
        gravfilter: rejected line 5: the heading isn't a number from 0 to 360
        gravfilter: records=5 gaps=1 invalid=4 rejected=3

        """,
    }
  })
}

test "a latitude isn't carried before a fix, for too long or across a gap" with scenarios {
  input = """
    0,900,90,10,,0,0
    5000,100,270,10,60,0,0
    10000,100,90,10,,0,0
    15000,100,90,10,,0,0
    15001,900,90,10,,0,0
    20000,100,270,10,60,0,0
    25001,900,90,10,,0,0
    26000,100,0,10,60,0,0

    """
  with_tool(() => {
    expect run_command("-n 1 -r 0.2", input: input) == CommandResult {
      exit_code: 1,
      stdout: """
        5000,62.902,62.902,invalid
        10000,137.929,137.929,valid
        15000,137.929,137.929,valid
        20000,62.902,62.902,valid
        26000,100.415,100.415,invalid

        """,
      stderr: """
        gravfilter: rejected line 1: the latitude isn't a number from -90 to 90
        gravfilter: rejected line 5: the latitude isn't a number from -90 to 90
        gravfilter: rejected line 7: the latitude isn't a number from -90 to 90
        gravfilter: records=5 gaps=1 invalid=2 rejected=3

        """,
    }
  })
}

test "nothing is carried from a rejected sample, and the other checks still apply" with scenarios {
  input = """
    0,100,90,10,60,0,0
    0,900,270,10,60,0,0
    500,900,400,,60,0,0
    600,,270,10,60,0,0
    700,900,,,,,0
    800,900,,x,,0,0
    1000,102,,,,0,0
    1000,900,,,,0,0
    2000,104,,,,0,0

    """
  with_tool(() => {
    expect run_command("-n 2 -r 1", input: input) == CommandResult {
      exit_code: 1,
      stdout: """
        0,137.929,137.929,invalid
        1000,139.929,138.929,invalid
        2000,141.929,140.929,valid

        """,
      stderr: """
        gravfilter: rejected line 2: timestamp 0 isn't later than 0
        gravfilter: rejected line 3: the heading isn't a number from 0 to 360
        gravfilter: rejected line 4: the reading isn't a number from -10000000 to 10000000
        gravfilter: rejected line 5: the horizontal acceleration isn't a number from -100 to 100
        gravfilter: rejected line 6: the speed isn't a number from 0 to 1000
        gravfilter: rejected line 8: timestamp 1000 isn't later than 1000
        gravfilter: records=3 gaps=0 invalid=2 rejected=6

        """,
    }
  })
}

test "a hole between samples that lack a fix is filled" with scenarios {
  input = """
    0,100,90,10,60,0,0
    1000,100,,,,0,0
    2000,100,,,,0,0
    3000,104,,,,0,0
    5000,120,,,,0,0
    6000,124,90,10,60,0,0

    """
  with_tool(() => {
    expect run_command("-n 3 -r 1 --bridge 1", input: input) == CommandResult {
      stdout: """
        0,137.929,137.929,invalid
        1000,137.929,137.929,invalid
        2000,137.929,137.929,invalid
        3000,141.929,138.929,valid
        5000,157.929,149.929,valid
        6000,161.929,156.929,valid

        """,
      stderr: """
        gravfilter: line 5: lost 1 between 3000 and 5000, filled
        gravfilter: records=6 gaps=0 invalid=3 rejected=0 filled=1 suspect=0

        """,
    }
  })
}

test "swinging through south without a latitude leaves no hole" with scenarios {
  input = """
    0,100,181,10,60,0,0
    1000,100,180,10,,0,0
    2000,100,179,10,,0,0
    3000,100,180,10,60,0,0

    """
  with_tool(() => {
    expect run_command("-n 2 -r 1 --bridge 0", input: input) == CommandResult {
      stdout: """
        0,99.761,99.761,invalid
        1000,100.415,100.088,invalid
        2000,101.070,100.743,valid
        3000,100.415,100.743,valid

        """,
      stderr: "gravfilter: records=4 gaps=0 invalid=2 rejected=0 filled=0 suspect=0\n",
    }
  })
}

test "samples that lack a fix count toward the warning about --rate" {
  input = "0,5,90,10,60,0,0\n" + List.filled_by(10, i => "{100 * (i + 1)},5,,,,0,0\n").join("")
  outcome = run(Settings { length: 2, rate: 1, max_gap_ms: 2000, gain: 1.0 }, input)
  expect outcome.reports == "gravfilter: line 11: the timestamps don't match --rate\n"
}

test "losing the navigation for 5 s on a steady course changes no record" {
  var steady = "", logged = ""
  for at in 0..6000 {
    reading = swell(100_000.0, at)
    steady.add("{100 * at},{reading},270,10,60,0.5,0.2\n")
    navigation = if 3000 <= at < 3050 { ",," } else { "270,10,60" }
    logged.add("{100 * at},{reading},{navigation},0.5,0.2\n")
  }

  settings = Settings { ..survey, bridge: each(none, 2) }
  expect run(settings, logged) == run(settings, steady)
}

test "losing the latitude for 5 s while yawing about north or south changes no record" {
  course = each(360.0, 180.0)
  var whole = "", logged = ""
  for at in 0..3000 {
    reading = swell(20_000.0, at)
    yawed = course + 2.0 * (tau * F64(at) / 110.0).sin()
    heading = (if yawed > 360.0 { yawed - 360.0 } else { yawed }).to_fixed(2)
    latitude = if 2500 <= at < 2550 { "" } else { "30" }
    whole.add("{100 * at},{reading},{heading},10,30,0,0\n")
    logged.add("{100 * at},{reading},{heading},10,{latitude},0,0\n")
  }

  expect run(survey, logged) == run(survey, whole)
}

// A heading, a speed and a latitude.
table Course | fields: [Str; 3] {
  east       | ["90", "10", "60"]
  west       | ["270", "12", "-30"]
  north      | ["0", "8", "45"]
  stopped    | ["135", "0", "10"]
}

table Interval | ms: Int {
  earlier      | -1500
  same         | 0
  instant      | 1
  on_time      | 1000
  one_lost     | 2000
  long         | 5000
  over_long    | 5001
}

// `is_empty` says which of the course's fields the logger left out.
data LoggedSample {
  interval: Interval,
  course: Course,
  is_empty: [Bool; 3],
  reading: u8,
  vertical: i8,
}

// The model follows "Navigation outages" in README.md. It copies each empty field in from the last
// fix by hand, and spoils the lines that have to be rejected.
test "a run with outages matches one whose empty fields were copied in by hand" (
  samples: List<LoggedSample>,
  bridge: FillCount?,
) {
  max_gap_ms = each(2000, 5000, 20_000)
  var logged = "", mended = "", time = 0, previous: Int? = none, last_fix: (Int, Course)? = none
  for sample in samples {
    time += sample.interval.ms
    (own, is_empty) = (sample.course.fields, sample.is_empty)

    // A field that can't be carried is spoiled, so the report names the first that's empty.
    var carried = ["?", "?", "?"]
    if last_fix is some((fix_ms, last)) and previous is some(previous_ms) {
      if time - fix_ms <= 10_000 and time - previous_ms <= max_gap_ms { carried = last.fields }
    }

    given = List.filled_by(3, at => if is_empty[at] { "" } else { own[at] }).join(",")
    copied = List.filled_by(3, at => if is_empty[at] { carried[at] } else { own[at] }).join(",")
    accelerations = "0.5,{F64(sample.vertical) / 2.0}"
    logged.add("{time},{sample.reading},{given},{accelerations}\n")
    mended.add("{time},{sample.reading},{copied},{accelerations}\n")
    if copied.contains("?") or (previous is some(latest) and time <= latest) { continue }
    previous = time
    if not is_empty.has(true) { last_fix = (time, sample.course) }
  }

  settings = Settings { length: 4, rate: 1, max_gap_ms, gain: 3.0, bridge }
  expect run(settings, logged) == run(settings, mended)
}
