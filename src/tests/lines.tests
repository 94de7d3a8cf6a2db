// How the input is cut into lines, and which of them are samples, skipped or rejected.
import server/scenarios { CommandResult, run_command, write_file }
import ../counts { Counts }
import ../main { filtered_line, survey_line, with_tool }
import ./helpers { Run, run, two_samples }

const too_long_bytes = 65_536

test "the ends of each range are accepted, and a report names the field at fault" with scenarios {
  input = """
    0,10000000,360,0,90,100,100
    1000,-10000000,0,0,-90,-100,-100
    2000.5,1,0,0,0,0,0
    2000,10000000.1,0,0,0,0,0
    2000,1,360.1,0,0,0,0
    2000,1,0,1000.1,0,0,0
    2000,1,0,0,-90.1,0,0
    2000,1,0,0,0,100.1,0
    2000,1,0,0,0,0,-100.1
    2000,1,0,0,0,0
    2000,1,0,0,0,0,0,0
    2000,0,0,1000,90,0,0

    """
  with_tool(() => {
    expect run_command("-n 1 -r 1 --cross-coupling 0", input: input) == CommandResult {
      exit_code: 1,
      stdout: """
        0,10000000.000,10000000.000,invalid
        1000,-10000000.000,-10000000.000,valid
        2000,4154.027,4154.027,valid

        """,
      stderr: """
        gravfilter: rejected line 3: the timestamp isn't a whole number of milliseconds
        gravfilter: rejected line 4: the reading isn't a number from -10000000 to 10000000
        gravfilter: rejected line 5: the heading isn't a number from 0 to 360
        gravfilter: rejected line 6: the speed isn't a number from 0 to 1000
        gravfilter: rejected line 7: the latitude isn't a number from -90 to 90
        gravfilter: rejected line 8: the horizontal acceleration isn't a number from -100 to 100
        gravfilter: rejected line 9: the vertical acceleration isn't a number from -100 to 100
        gravfilter: rejected line 10: it has fewer than 7 fields
        gravfilter: rejected line 11: it has more than 7 fields
        gravfilter: records=3 gaps=0 invalid=1 rejected=9

        """,
    }
  })
}

test "a byte-order mark doesn't cost a file its first sample" with scenarios {
  with_tool(() => {
    expect run_command("-n 2 -r 1", input: "\u{feff}{survey_line}").stdout == filtered_line
  })
}

test "any line may begin with a byte-order mark, since files can be joined" with scenarios {
  input = """
    \u{feff}0,100,0,0,0,0,0
    \u{feff}# second file
    \u{feff}1000,102,0,0,0,0,0
    2000,104,0,0,0,0,0

    """
  with_tool(() => {
    expect run_command("-n 2 -r 1 -", input: input) == CommandResult {
      stdout: "0,100.000,100.000,invalid\n1000,102.000,101.000,invalid\n"
        + "2000,104.000,103.000,valid\n",
      stderr: "gravfilter: records=3 gaps=0 invalid=2 rejected=0\n",
    }
  })
}

test "a line that's too long is rejected, and the stream goes on" with scenarios {
  with_tool(() => {
    expect run_command("-n 2 -r 1", input: "{"9".repeat(too_long_bytes)}\n{survey_line}")
      == CommandResult {
        exit_code: 1,
        stdout: filtered_line,
        stderr: "gravfilter: rejected line 1: it's too long\n"
          + "gravfilter: records=3 gaps=0 invalid=2 rejected=1\n",
      }
  })
}

test "a file that's cut inside its last number gives no record for that line" with scenarios {
  cut_file = "0,980100,0,0,0,2,12.5\n1000,980100,0,0,0,2,12.5\n2000,980100,0,0,0,2,1"
  with_tool(() => {
    write_file("line.csv", cut_file)
    expect run_command("-n 1 -r 1 --cross-coupling 10 line.csv") == CommandResult {
      exit_code: 1,
      stdout: "0,979850.000,979850.000,invalid\n1000,979850.000,979850.000,valid\n",
      stderr: "gravfilter: rejected line 3: it has no newline at its end\n"
        + "gravfilter: records=2 gaps=0 invalid=1 rejected=1\n",
    }
  })
}

test "a last line that's cut between its CR and its LF makes no gap" with scenarios {
  input = "0,100,0,0,0,0,0\r\n1000,102,0,0,0,0,0\r\n2000,104,0,0,0,0,0\r\n9000,106,0,0,0,0,0\r"
  with_tool(() => {
    expect run_command("-n 2 -r 1", input: input) == CommandResult {
      exit_code: 1,
      stdout: "0,100.000,100.000,invalid\n1000,102.000,101.000,invalid\n"
        + "2000,104.000,103.000,valid\n",
      stderr: "gravfilter: rejected line 4: it has no newline at its end\n"
        + "gravfilter: records=3 gaps=0 invalid=2 rejected=1\n",
    }
  })
}

test "whatever follows the last newline is rejected, even if it's no sample" with scenarios {
  tail = each("# end of li", " \t", "\r", "\u{feff}", "9".repeat(too_long_bytes))
  with_tool(() => {
    expect run_command("-n 1 -r 1", input: "0,7,0,0,0,0,0\n{tail}") == CommandResult {
      exit_code: 1,
      stdout: "0,7.000,7.000,invalid\n",
      stderr: "gravfilter: rejected line 2: it has no newline at its end\n"
        + "gravfilter: records=1 gaps=0 invalid=1 rejected=1\n",
    }
  })
}

test "input that ends at any byte gives what its whole lines give, and one report for the rest"
    with scenarios {
  // Each line has the record that it should give.
  lines = [
    ("# head\n", ""),
    ("0,7,0,0,0,2,1.5\r\n", "0,4.000,4.000,invalid\n"),
    (" \n", ""),
    ("1000,9,0,0,0,1,-2\n", "1000,11.000,11.000,valid\n"),
  ]

  stream = lines.map(line => line.0).join("")
  arrived = stream[..each(0..=stream.size)]
  whole = arrived.count("\n")
  records = lines[..whole].map(line => line.1).join("")
  rejected = if arrived == "" or arrived.ends_with("\n") { 0 } else { 1 }
  report = "gravfilter: rejected line {whole + 1}: it has no newline at its end\n"
  counts = "records={records.count("\n")} gaps=0 invalid={records.count("invalid")}"
  expected = CommandResult {
    exit_code: rejected,
    stdout: records,
    stderr: "{report.repeat(rejected)}gravfilter: {counts} rejected={rejected}\n",
  }

  with_tool(() => {
    write_file("line.csv", arrived)
    expect run_command("-n 1 -r 1 line.csv") == expected
    expect run_command("-n 1 -r 1", input: arrived) == expected
  })
}

test "a comment doesn't swallow a sample that follows a carriage return" with scenarios {
  input = "# head\r0,1,0,0,0,0,0\n1000,2,0,0,0,0,0\n2000,3,0,0,0,0,0\n"
  with_tool(() => {
    expect run_command("-n 1 -r 1", input: input) == CommandResult {
      exit_code: 1,
      stdout: "1000,2.000,2.000,invalid\n2000,3.000,3.000,valid\n",
      stderr: "gravfilter: rejected line 1: it's a comment with text after a carriage return\n"
        + "gravfilter: records=2 gaps=0 invalid=1 rejected=1\n",
    }
  })
}

test "a file whose lines end in CR alone is one line, and is reported" with scenarios {
  with_tool(() => {
    write_file("line.csv", "# head\r0,1,0,0,0,0,0\r1000,2,0,0,0,0,0\r")
    expect run_command("-n 1 -r 1 line.csv") == CommandResult {
      exit_code: 1,
      stderr: "gravfilter: rejected line 1: it has no newline at its end\n"
        + "gravfilter: records=0 gaps=0 invalid=0 rejected=1\n",
    }
  })
}

test "carriage returns that hide nothing are white space" with scenarios {
  input = "# head\r\r\n\r# note\r \n\r\n0,1,0,0,0,0,0\r\r\n1000,2,0,0,0,0,0\n"
  with_tool(() => {
    expect run_command("-n 1 -r 1", input: input) == CommandResult {
      stdout: "0,1.000,1.000,invalid\n1000,2.000,2.000,valid\n",
      stderr: "gravfilter: records=2 gaps=0 invalid=1 rejected=0\n",
    }
  })
}

table Piece       | text: Str {
  hash            | "#"
  carriage_return | "\r"
  blank           | " \t"
  sample          | "1,5,0,0,0,0,0"
}

test "a line passes in silence only if it would be blank or one comment, were CR to end lines" (
  pieces: List<Piece>,
  has_byte_order_mark: Bool,
) {
  line = pieces.map(piece => piece.text).join("")
  mark = if has_byte_order_mark { "\u{feff}" } else { "" }
  outcome = run(two_samples, "{mark}{line}\n")
  match line.split('\r').map(part => part.trim()).filter(part => part != "") {
    [] => expect outcome == Run {}
    [only] if only.starts_with("#") => expect outcome == Run {}
    [first, ..] if first.starts_with("#") => expect outcome == Run {
      reports: "gravfilter: rejected line 1: it's a comment with text after a carriage return\n",
      counts: Counts { rejected: 1 },
    }
    else => {
      expect outcome.counts.records + outcome.counts.rejected == 1
      expect not outcome.reports.contains("comment")
    }
  }
}

type Content = sample(time_ms: u8, reading: u8) | comment | blank | garbage

// Any line may be the first of a file, since files can be joined by `cat`.
data SavedLine { content: Content, has_byte_order_mark: Bool, has_carriage_return: Bool }

test "the results don't depend on how an editor saved the text" (lines: List<SavedLine>) {
  var plain = "", saved = ""
  for line in lines {
    text = match line.content {
      :sample(time_ms, reading) => "{time_ms},{reading},90,10,60,0.5,0.25"
      :comment => "# line 7"
      :blank => ""
      :garbage => "noise"
    }

    plain.add("{text}\n")
    if line.has_byte_order_mark { saved.add("\u{feff}") }
    saved.add(if line.has_carriage_return { "{text}\r\n" } else { "{text}\n" })
  }

  expect run(two_samples, saved) == run(two_samples, plain)
}

test "a damaged line gets one record or one report" (position: u8, byte: u8) {
  var line = copy "1000,980123.456,90.5,10.2,-45.25,0.125,-1e-2".bytes
  if byte is '\n' | '#' { return }  // These make two lines, or a comment.
  line[position % line.size] = byte
  outcome = run(two_samples, "{line.utf8_lossy()}\n")
  expect outcome.records.lines().size + outcome.reports.lines().size == 1
}
