// gravfilter --length SAMPLES --rate HZ [--max-gap TIME] [--cross-coupling GAIN] [FILE]
import cli
import io
import sockets
import tasks
import unix { Stderr }
import ./input { Input }
import ./lines { Lines }
import ./options { Options }
import ./pipeline { Counts, Pipeline }

const input_bytes = 1 << 16

type OutputLost { cause: io.Error }

// Writes out all that's pending. If the disk has stalled this waits, and nothing more is read.
fn flush(edit pipeline: Pipeline) {
  claim pipeline.handled == old pipeline.handled and pipeline.counts == old pipeline.counts

  if not pipeline.reports.pending().is_empty() {
    // A broken standard error mustn't stop the logging. The exit code still tells of a rejection.
    _ = Stderr.write(pipeline.reports.pending())
    pipeline.clear_reports()
  }

  if not pipeline.records.pending().is_empty() {
    // These samples have been accepted, so their records are written even after Ctrl-C.
    tasks.uncanceled(forever, () => io.write_stdout(pipeline.records.pending())) catch cause {
      fail OutputLost { cause }
    }

    pipeline.clear_records()
  }
}

// Every record is written before the next wait for input, so a live stream is never held back.
fn filter_stream(edit input: Input, edit pipeline: Pipeline) {
  proved require pipeline.is_new()
  claim pipeline.counts_every_line()

  var lines = Lines(input_bytes), has_ended = false
  while not has_ended {
    invariant pipeline.handled == lines.texts()
      and pipeline.counts_every_line()
      and not lines.has_whole_line()

    count = lines.refill((edit space) => input.read(edit space)) catch e {
      if lines.is_in_line() { pipeline.reject_unfinished_line() }
      flush(edit pipeline)
      if e.reason is :canceled { return }
      fail e
    }

    has_ended = count == 0
    if has_ended { lines.finish() }
    while not pipeline.drain(edit lines) {
      invariant pipeline.handled == lines.texts() and pipeline.counts_every_line()

      flush(edit pipeline)
    }

    flush(edit pipeline)
  }
}

// Returns the exit code.
fn run(edit input: Input, edit pipeline: Pipeline) -> u8 {
  proved require pipeline.is_new()
  claim pipeline.counts_every_line()
  claim (result == 0) == (filter_stream returned _ and pipeline.counts.rejected == 0)

  filter_stream(edit input, edit pipeline) catch e {
    return match e {
      io.Error(cause) => io.report(2, "gravfilter: {cause}")
      OutputLost(lost) => io.report(3, "gravfilter: output was lost: {lost.cause}")
    }
  }

  if pipeline.counts.rejected > 0 { 1 } else { 0 }
}

fn summary(counts: Counts) -> Text {
  "gravfilter: records={counts.records} gaps={counts.gaps} invalid={counts.invalid}"
    + " rejected={counts.rejected}"
}

fn main() -> u8 {
  // The pipeline gets the command line's settings, and the summary gives its final counts.
  claim before Pipeline.new(settings) {
    any cli.read<Options>(_, _, _, _, _) returned options {
      any Options.settings(given) returned made {
        identical(given, options) and identical(made, settings)
      }
    }
  }

  claim before summary(counts) {
    any run(_, finished) returned _ { counts == finished.counts }
  }

  options = cli.read<Options>("gravfilter") catch e { return cli.report(e) }
  settings = options.settings() catch e { return cli.report(e) }
  var input = Input.open(options.file?.path()) catch e { return io.report(2, "gravfilter: {e}") }
  var pipeline = Pipeline(settings)

  // A live run usually ends by a signal, and still owes its last records and its summary.
  (exit_code, received) =
    sockets.until_signal([:int, :term, :hup], forever, () => { run(edit input, edit pipeline) })

  io.print_error(summary(pipeline.counts))
  if received is some(signal) { Signals.exit_with_signal(signal) }
  exit_code
}
