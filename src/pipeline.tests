import ./carry { NavigationField }
import ./parse { BadLine }
import ./sample { max_gravity }
import ./tests/helpers { Run, run, two_samples }
import ./timeline { Lapse, LapseKind }

test "a stream with a comment, two rejections and a gap" {
  input = """
    # line 7
    10,100,0,0,0,0,0
    20,200,0,0,0,0.5,0.25
    20,900,0,0,0,0,0
    30,300,90,10,0,0,0
    40,900,999,0,0,0,0
    51,-10,0,0,0,0,0
    60,-20,0,0,0,0,0
    70,-30,0,0,0,0,0

    """
  expect run(two_samples, input) == Run {
    records: """
      10,100.000,100.000,invalid
      20,195.000,147.500,invalid
      30,375.443,285.222,valid
      51,-10.000,-10.000,invalid
      60,-20.000,-15.000,invalid
      70,-30.000,-25.000,valid

      """,
    reports: """
      gravfilter: rejected line 4: timestamp 20 isn't later than 20
      gravfilter: rejected line 6: the heading isn't a number from 0 to 360

      """,
    counts: Counts { records: 6, gaps: 1, invalid: 4, rejected: 2 },
  }
}

test "nothing is lost when the records or the reports fill their buffer" {
  copies = each(1, 2)
  times = List.filled_by(3000, i => 1_700_000_000_000 + i)
  settings = Settings { ..two_samples, rate: 1000 }
  outcome = run(settings, times.map(time => "{time},5,0,0,0,0,0\n".repeat(copies)).join(""))
  expect outcome.records.lines().filter_map(line => line.cut(',').0.to_int()) == times
  expect outcome.reports.lines().size == (copies - 1) * times.size
}

test "nothing is lost when the reports of holes fill their buffer" {
  times = List.filled_by(3000, i => Int.min_value() + 20 * i)
  settings = Settings { ..two_samples, bridge: each(0, 1) }
  outcome = run(settings, times.map(time => "{time},5,0,0,0,0,0\n").join(""))
  expect outcome.records.lines().filter_map(line => line.cut(',').0.to_int()) == times
  expect outcome.reports.count("lost 1 between") == times.size - 1
}

test "the longest record and reports fit in the room that's kept for them" {
  var record = Output(1000), late = Output(1000), unreadable = Output(1000)
  var refused = Output(1000), warning = Output(1000)
  time_ms = Int.min_value()
  low = -max_gravity
  write_record(edit record, Record { time_ms, corrected: low, filtered: low, flag: :invalid })
  write_rejection(edit late, Int.max_value(), :not_later(time_ms, time_ms))
  write_rejection(edit unreadable, Int.max_value(), :unreadable(each(BadLine.all).message))
  write_rejection(edit refused, Int.max_value(), :lacks_fix(each(NavigationField.all)))

  // One line can draw both of these.
  rules = StepRules { max_gap_ms: 1 << 55, rate: 1000, bridge: 1000 }
  (step_ms, kind) =
    each((1001, LapseKind.filled(1000)), (1 << 55, :unfilled((1 << 55) - 1)), (1 << 56, :gap))

  lapse = Lapse { start_ms: time_ms, kind }
  write_lapse(edit warning, Int.max_value(), rules, lapse, time_ms + step_ms)
  write_warning(edit warning, Int.max_value())
  outputs = [record, late, unreadable, refused, warning]
  expect outputs.all(output => output.pending().size <= max_entry_bytes)
}
