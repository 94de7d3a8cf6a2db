// gravfilter --length SAMPLES --rate HZ [--max-gap TIME] [--cross-coupling GAIN]
//            [--bridge COUNT] [FILE]
import cli
import io
import sockets
import tasks
import unix { Stderr }
import ./counts { Counts }
import ./input { Input }
import ./lines { Lines, splits_at_newlines, text_of }
import ./options { Options }
import ./pipeline { Pipeline }

const input_bytes = 1 << 16

type OutputLost { cause: io.Error }

// Only records go to standard output, apart from `--help`.
claim never uses Stdout except [filter_stream, cli.read, cli.report]

// All that has been handed to standard error, whether or not it could be written.
spec fn reported() -> [u8] { Stderr.write.calls.flat_map(call => call.args.bytes) }

// Writes out all that's pending. If the disk has stalled this waits, and nothing more is read.
fn flush(edit pipeline: Pipeline) {
  claim pipeline.handled == old pipeline.handled and pipeline.counts == old pipeline.counts
  claim pipeline.records.added == old pipeline.records.added
  claim pipeline.reports.added == old pipeline.reports.added
  claim pipeline.reports.cleared == pipeline.reports.added
  claim old pipeline.reports.cleared + reported() == pipeline.reports.added
  claim fails == (io.write_stdout failed _)
  claim if succeeds {
    pipeline.records.cleared == pipeline.records.added
      and io.printed() is some(printed)
      and old pipeline.records.cleared + printed == pipeline.records.added
  }

  if not pipeline.reports.pending().is_empty() {
    // A broken standard error mustn't stop the logging. The exit code still tells of a rejection.
    _ = Stderr.write(pipeline.reports.pending())
    pipeline.clear_reports()
  }

  if not pipeline.records.pending().is_empty() {
    // These samples have been accepted, so their records are written even after Ctrl-C.
    tasks.uncanceled(forever, () => io.write_stdout(pipeline.records.pending())) catch cause {
      fail OutputLost { cause }
    }

    pipeline.clear_records()
  }
}

// The lines that a stream holds. A line only has a text if its newline has arrived, and it's under
// 64 KiB. That limit is spelled out on purpose, so that a slip in `input_bytes` fails the proof.
spec fn lines_in(stream: [u8]) -> [List<u8>?] {
  parts = stream.parts('\n')
  whole = parts[..parts.size - 1].map(line => text_of(line, 65_536))
  if parts[parts.size - 1].size == 0 { whole } else { whole + [none] }
}

// Every record is written before the next wait for input, so a live stream is never held back.
fn filter_stream(edit input: Input, edit pipeline: Pipeline) {
  proved require pipeline.is_new() and input.received == []
  claim pipeline.counts_every_line()

  // However the run ends, no line is taken for a sample, or skipped, unless it arrived whole.
  claim pipeline.handled.is_prefix_of(lines_in(input.received))

  // Unless output is lost, every line that was read is handled, and every record is written.
  claim if not fails OutputLost(_) { pipeline.handled == lines_in(input.received) }
  claim if not fails OutputLost(_) { io.printed() == pipeline.records.added }
  claim reported() == pipeline.reports.added

  // It only stops at the end of the input, or when a read or a write of records fails.
  claim if fails OutputLost(_) {
    io.write_stdout failed _
  } else {
    Input.read failed _ or last Input.read returned 0
  }

  var lines = Lines(input_bytes)
  loop {
    invariant pipeline.handled == lines.texts()
      and pipeline.counts_every_line()
      and not lines.has_whole_line()
    invariant lines.capacity() == input_bytes and Input.read never failed
    invariant lines.arrived == input.received
    invariant io.printed() == pipeline.records.added
      and pipeline.records.cleared == pipeline.records.added
    invariant reported() == pipeline.reports.added
      and pipeline.reports.cleared == pipeline.reports.added

    count = lines.refill((edit space) => input.read(edit space)) catch e {
      proof splits_at_newlines(lines)
      if lines.is_in_line() { pipeline.reject_unfinished_line(:stopped) }
      flush(edit pipeline)
      if e.reason is :canceled { return }
      fail e
    }

    proof splits_at_newlines(lines)
    if count == 0 {
      if lines.is_in_line() { pipeline.reject_unfinished_line(:ended) }
      return flush(edit pipeline)
    }

    while not pipeline.drain(edit lines) {
      invariant pipeline.handled == lines.texts() and pipeline.counts_every_line()
      invariant lines.capacity() == input_bytes and lines.arrived == input.received
      invariant io.printed() == pipeline.records.cleared and reported() == pipeline.reports.cleared

      proof splits_at_newlines(lines)
      flush(edit pipeline)
    }

    proof splits_at_newlines(lines)
    flush(edit pipeline)
  }
}

// Returns the exit code.
fn run(edit input: Input, edit pipeline: Pipeline) -> u8 {
  proved require pipeline.is_new() and input.received == []
  claim pipeline.counts_every_line()
  claim (result == 0) == (filter_stream returned _ and pipeline.counts.rejected == 0)

  filter_stream(edit input, edit pipeline) catch e {
    return match e {
      io.Error(cause) => io.report(2, "gravfilter: {cause}")
      OutputLost(lost) => io.report(3, "gravfilter: output was lost: {lost.cause}")
    }
  }

  if pipeline.counts.rejected > 0 { 1 } else { 0 }
}

fn summary(counts: Counts, is_bridging: Bool) -> Text {
  bridged = if is_bridging { " filled={counts.filled} suspect={counts.suspect}" } else { "" }
  "gravfilter: records={counts.records} gaps={counts.gaps} invalid={counts.invalid}"
    + " rejected={counts.rejected}{bridged}"
}

fn main() -> u8 {
  // The pipeline gets the command line's settings, and the summary gives its final counts.
  claim before Pipeline.new(settings) {
    any cli.read<Options>(_, _, _, _, _) returned options {
      any Options.settings(given) returned made {
        identical(given, options) and identical(made, settings)
      }
    }
  }

  claim before summary(counts, _) {
    any run(_, finished) returned _ { counts == finished.counts }
  }

  options = cli.read<Options>("gravfilter") catch e { return cli.report(e) }
  settings = options.settings() catch e { return cli.report(e) }
  var input = Input.open(options.file?.path()) catch e { return io.report(2, "gravfilter: {e}") }
  is_an_output = input.is_an_output() catch e { return io.report(2, "gravfilter: {e}") }
  if is_an_output {
    return io.report(
      2,
      "gravfilter: the input file is also where the records or the reports would go",
    )
  }

  var pipeline = Pipeline(settings)

  // A live run usually ends by a signal, and still owes its last records and its summary.
  (exit_code, received) =
    sockets.until_signal([:int, :term, :hup], forever, () => { run(edit input, edit pipeline) })

  io.print_error(summary(pipeline.counts, settings.bridge is not none))
  if received is some(signal) { Signals.exit_with_signal(signal) }
  exit_code
}
