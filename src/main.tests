// These tests run the real main on a simulated machine.
import unix { SignalKind }
import server/scenarios { CommandResult, becomes_true, run_command, start_command }

const survey_line = "0,100,0,0,0,0,0\n1000,200,0,0,0,2,3\n2000,300,90,10,60,0,0"
const filtered_line = """
  0,100.000,100.000,invalid
  1000,194.000,147.000,invalid
  2000,337.929,265.965,valid

  """

fn with_tool(scene: fn()) {
  scenarios.run(main, autostart: false, files: [("line.csv", survey_line)], scene)
}

test "a file and standard input give the same records" with scenarios {
  expected = CommandResult {
    stdout: filtered_line,
    stderr: "gravfilter: records=3 gaps=0 invalid=2 rejected=0\n",
  }

  with_tool(() => {
    expect run_command("--length 2 --rate 1 line.csv") == expected
    expect run_command("-n 2 -r 1", input: survey_line) == expected
    expect run_command("-n 2 -r 1 -", input: survey_line.replace("\n", "\r\n")) == expected
  })
}

test "the gain and the longest gap can be set" with scenarios {
  with_tool(() => {
    input = "0,100,0,0,0,2,3\n1000,100,0,0,0,0,0\n2501,100,0,0,0,0,0\n"
    expect run_command("-n 2 -r 1 --cross-coupling -5 --max-gap 1.5s", input: input)
      == CommandResult {
        stdout: "0,130.000,130.000,invalid\n1000,100.000,115.000,invalid\n"
          + "2501,100.000,100.000,invalid\n",
        stderr: "gravfilter: records=3 gaps=1 invalid=3 rejected=0\n",
      }
  })
}

test "a line that's too long is rejected, and the stream goes on" with scenarios {
  with_tool(() => {
    expect run_command("-n 2 -r 1", input: "{"9".repeat(input_bytes)}\n{survey_line}")
      == CommandResult {
        exit_code: 1,
        stdout: filtered_line,
        stderr: "gravfilter: rejected line 1: it's too long\n"
          + "gravfilter: records=3 gaps=0 invalid=2 rejected=1\n",
      }
  })
}

test "a wrong setting or a missing file stops it before it starts" with scenarios {
  (arguments, complaint) = each(
    ("-r 1", "--length is needed"),
    ("-n 0 -r 1", "--length must be"),
    ("-n 2 -r 0", "--rate must be"),
    ("-n 2 -r 1 -g 2001ms", "--max-gap is longer than the filter"),
    ("-n 2 -r 1 -g 999ms", "--max-gap is shorter than the time between samples"),
    ("-n 2 -r 1 other.csv", "no such file"),
  )

  with_tool(() => {
    outcome = run_command(arguments, input: survey_line)
    expect outcome.exit_code == 2 and outcome.stdout == "" and outcome.stderr.contains(complaint)
  })
}

test "a live sample is written at once, and lost output ends the run" with scenarios {
  with_tool(() => {
    process = start_command("-n 2 -r 1")
    process.type_text("0,100,0,0,0,0,0\n1000,2")
    expect becomes_true(1s, () => process.stdout() == "0,100.000,100.000,invalid\n")
    process.close_output()
    process.type_text("00,0,0,0,0,0\n")
    expect process.wait_for_exit(1s) == 3
    expect process.stderr().contains("output was lost")
  })
}

test "a signal ends a live run with its summary, and half a line isn't a sample" with scenarios {
  (signal, exit_code) = each((SignalKind.int, 130), (SignalKind.term, 143), (SignalKind.hup, 129))
  with_tool(() => {
    process = start_command("-n 2 -r 1")
    process.type_text("0,100,0,0,0,0,0\n1000,100,0,0,0,0,1")
    expect becomes_true(1s, () => process.stdout() != "")
    process.signal(signal)
    expect process.wait_for_exit(1s) == exit_code
    expect process.stdout() == "0,100.000,100.000,invalid\n"
    expect process.stderr()
      == "gravfilter: rejected line 2: reading stopped before its end\n"
        + "gravfilter: records=1 gaps=0 invalid=1 rejected=1\n"
  })
}

type Window = Int where 1 <= it <= 4
type Step = earlier | same | on_time | filter_long | over_filter_long | garbage

// The model is written from the spec's words, for a ship at rest that samples at 1 Hz.
test "the whole run matches a plain model" (window: Window, steps: List<(Step, u8)>)
    with scenarios {
  var input = "", time = 0, accepted = List<(Int, u8)>(), gap_ends = List<Int>()
  for (step, reading) in steps {
    time += match step {
      :earlier => -1500
      :same | :garbage => 0
      :on_time => 1000
      :filter_long => window * 1000
      :over_filter_long => window * 1000 + 1
    }

    input.add(if step is :garbage { "{time + 9},?\n" } else { "{time},{reading},0,0,0,0,0\n" })
    if step is :garbage or accepted.any(((earlier, _)) => earlier >= time) { continue }
    if accepted.last() is some((previous, _)) and time - previous > window * 1000 {
      gap_ends.push(accepted.size)
    }

    accepted.push((time, reading))
  }

  with_tool(() => {
    outcome = run_command("-n {window} -r 1", input: input)
    records = outcome.stdout.lines()
    expect records.size == accepted.size

    var invalid = 0
    for at, (time_ms, reading) in accepted {
      is_invalid = at < window or gap_ends.any(first => first <= at < first + window)
      if is_invalid { invalid += 1 }
      expect records[at].starts_with("{time_ms},{reading}.000,")
      expect records[at].ends_with(if is_invalid { ",invalid" } else { ",valid" })

      // Nothing from before the window or the last gap gets into a value.
      since = max(at + 1 - window, gap_ends.last_where(first => first <= at) else 0)
      filtered = records[at].split(',').get(2)?.to_float() else panic("the third field is a number")
      expect accepted[since..at + 1].any(((_, low)) => F64(low) <= filtered)
      expect accepted[since..at + 1].any(((_, high)) => F64(high) >= filtered)
    }

    rejected = steps.size - accepted.size
    expect outcome.stderr.count("rejected line") == rejected
    expect outcome.stderr.lines().last()
      == "gravfilter: records={accepted.size} gaps={gap_ends.size} invalid={invalid} rejected={rejected}"
    expect outcome.exit_code == if rejected > 0 { 1 } else { 0 }
  })
}
