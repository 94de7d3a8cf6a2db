// How a run ends, or goes on, after a signal or a failed read or write.
import io
import system { Disk, FakeDisk, FakeLog, FakeStdin, FakeStdout, FsError }
import unix { FakeStderr, SignalKind, Stderr }
import server/scenarios { becomes_true, start_command }
import ../counts { Counts }
import ../main { filtered_line, run_on, survey_line, with_tool }

test "a signal ends a live run with its summary, and half a line isn't a sample" with scenarios {
  (signal, exit_code) = each((SignalKind.int, 130), (SignalKind.term, 143), (SignalKind.hup, 129))
  with_tool(() => {
    process = start_command("-n 2 -r 1")
    process.type_text("0,100,0,0,0,0,0\n1000,100,0,0,0,0,1")
    expect becomes_true(1s, () => process.stdout() != "")
    process.signal(signal)
    expect process.wait_for_exit(1s) == exit_code
    expect process.stdout() == "0,100.000,100.000,invalid\n"
    expect process.stderr()
      == "gravfilter: rejected line 2: reading stopped before its end\n"
        + "gravfilter: records=1 gaps=0 invalid=1 rejected=1\n"
  })
}

test "a live sample is written at once, and lost output ends the run" with scenarios {
  with_tool(() => {
    process = start_command("-n 2 -r 1")
    process.type_text("0,100,0,0,0,0,0\n1000,2")
    expect becomes_true(1s, () => process.stdout() == "0,100.000,100.000,invalid\n")
    process.close_output()
    process.type_text("00,0,0,0,0,0\n")
    expect process.wait_for_exit(1s) == 3
    expect process.stderr().contains("output was lost")
  })
}

test "the summary counts the records that couldn't be written" with scenarios {
  with_tool(() => {
    process = start_command("-n 2 -r 1")
    process.type_text("0,100,0,0,0,0,0\n")
    expect becomes_true(1s, () => process.stdout() != "")
    process.close_output()
    process.type_text("1000,1,0,0,0,0,0\n2000,1,0,0,0,0,0\nnoise\n9000,1,0,0,0,0,0\n")
    expect process.wait_for_exit(1s) == 3
    expect process.stdout() == "0,100.000,100.000,invalid\n"
    expect process.stderr().lines() == [
      "gravfilter: rejected line 4: the timestamp isn't a whole number of milliseconds",
      `gravfilter: output was lost: "standard output": it's closed`,
      "gravfilter: records=4 gaps=1 invalid=3 rejected=1",
    ]
  })
}

test "the records are still written when standard error can't be"
    with Stdin = FakeStdin.new("noise\n"),
      Stdout, Console = FakeStdout.new(),
      Stderr = FakeStderr { fails: true } {
  Stdin.after(1s, "0,100,0,0,0,0,0\nnoise\n")
  Stdin.after(2s, survey_line)
  expect run_on(none) == (1, Counts { records: 3, invalid: 2, rejected: 3 })
  expect Stdout.out == filtered_line.bytes
  expect Stderr.write.calls.size == 3
}

// Gives its bytes in pieces, and then fails.
shared type FailingStdin { input: List<u8>, piece: Int }

FailingStdin is Stdin {
  fn read_into(edit self, edit into: [u8]) -> Stdin.read_into {
    count = min(min(@piece, into.size), @input.size)
    if count == 0 { return :failed(:other) }
    into[..count].copy_from(@input[..count])
    @input.remove_range(0, count)
    :ok(count)
  }

  fn read(self, _max_bytes: Int) -> Stdin.read { :failed(:other) }
  fn open_file(self) -> Stdin.open_file { :stream }
  fn stat_file(self) -> Stdin.stat_file { :stream }
}

test "a read error at any byte keeps the whole lines, and rejects the line that it cut"
    with Stdin = FailingStdin { input: [], piece: each(1, 7, 100) },
      Stdout, Console = FakeStdout.new(),
      Stderr = FakeStderr.new(),
      Log = FakeLog.new() {
  arrived = survey_line[..each(0..=survey_line.size)]
  Stdin.input = copy arrived.bytes
  whole = arrived.count("\n")
  is_cut = arrived != "" and not arrived.ends_with("\n")
  expect run_on(none)
    == (2, Counts { records: whole, invalid: min(whole, 2), rejected: if is_cut { 1 } else { 0 } })
  expect Stdout.out.utf8_lossy() == filtered_line.lines()[..whole].map(line => "{line}\n").join("")
  report = "gravfilter: rejected line {whole + 1}: reading stopped before its end\n"
  expect Stderr.bytes.utf8_lossy() == if is_cut { report } else { "" }
  expect Log.lines.size == 1 and Log.lines[0].contains("standard input")
}

test "a read that fails or times out is never taken for the end of a file"
    with Fs, Disk, FileInfo, FileControl = FakeDisk.new(), Log = FakeLog.new() {
  Fs.files["line.csv"] = copy survey_line.bytes
  (answer, reason) = each(
    (Disk.read_at_yielding.failed(:other), FsError.other),
    (:failed(:denied), :denied),
    (:timed_out, :busy),
    (:malformed, :other),
  )

  Disk.read_at_yielding.answer_next(answer)
  expect run_on("line.csv") == (2, Counts {})
  expect Log.lines == ["gravfilter: {io.Error { path: "line.csv", reason }}"]
}

test "a read that fails or times out is never taken for the end of standard input"
    with Log = FakeLog.new() {
  (answer, reason) = each(
    (Stdin.read_into.failed(:other), FsError.other),
    (:failed(:denied), :denied),
    (:timed_out, :busy),
    (:malformed, :other),
  )

  Stdin.read_into.answer_next(answer)
  expect run_on(none) == (2, Counts {})
  expect Log.lines == ["gravfilter: {io.Error { path: "standard input", reason }}"]
}
