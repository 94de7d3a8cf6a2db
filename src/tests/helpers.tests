// What the tests share. Those that run the real main also use the helpers in src/main.tests.
import math { tau }
import ../counts { Counts }
import ../lines { Lines }
import ../pipeline { Pipeline, Settings }

pub data Run { records: Text = "", reports: Text = "", counts: Counts = Counts {} }

// Runs the pipeline without main, which is quicker. The input arrives in one read.
pub fn run(settings: Settings, input: Str) -> Run {
  var pipeline = Pipeline(settings), lines = Lines(input.size + 1), outcome = Run {}
  _ = lines.refill((edit space) => {
    space[..input.size].copy_from(input.bytes)
    input.size
  })

  loop {
    is_drained = pipeline.drain(edit lines)
    outcome.records.add(pipeline.records.pending().utf8_lossy())
    outcome.reports.add(pipeline.reports.pending().utf8_lossy())
    pipeline.clear_records()
    pipeline.clear_reports()
    if is_drained { return Run { ..outcome, counts: pipeline.counts } }
  }
}

pub const two_samples = Settings { length: 2, rate: 100, max_gap_ms: 20, gain: 40.0 }

// A real survey's filter, which lasts 240 s at 10 Hz.
pub const survey = Settings { length: 2400, rate: 10, max_gap_ms: 240_000, gain: 1.0 }

// The reading of sample `at`, at 10 Hz, in a swell that comes every 8.3 s.
pub fn swell(peak_mgal: F64, at: Int) -> Text {
  (peak_mgal * (tau * F64(at) / 83.0).sin()).to_fixed(3)
}

// A line that isn't accepted, to put between the samples of a generated stream.
pub table Filler | is_rejected: Bool {
  nothing        | false
  comment        | false
  garbage        | true
  earlier        | true
}

// The line to follow a sample at `time_ms`.
pub fn Filler.line(self, time_ms: Int, period_ms: Int) -> Text? {
  match self {
    :nothing => none
    :comment => "# note"
    :garbage => "{time_ms + period_ms},?"
    :earlier => "{time_ms - period_ms},5,0,0,0,0,0"
  }
}
