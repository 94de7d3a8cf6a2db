// The command line.
import cli
import ./bridge { FillCount }
import ./corrections { CouplingGain }
import ./lowpass { Length }
import ./period { Rate, duration_ms, is_late, longest_step_ms, ticks_in_ms, ticks_in_periods }
import ./pipeline { Settings }

// Corrects and filters marine gravity samples, from FILE or standard input.
// Reads:  time_ms,reading_mgal,heading_deg,speed_knots,latitude_deg,horizontal_m/s2,vertical_m/s2
// Writes: time_ms,corrected_mgal,filtered_mgal,valid|invalid|suspect
pub data Options {
  file: cli.FileOrDash?,
  length: Length,      // the filter's length, in samples
  rate: Rate,          // samples per second
  max_gap: Duration?,  // the longest tolerated time between samples (default: the filter's length)
  // the meter's error in mGal, with both accelerations at 1 m/s2
  cross_coupling: CouplingGain = 1.0,
  bridge: FillCount?,  // fill in up to COUNT lost samples in a row, and flag longer holes
}

pub Options is cli.Cli {
  file as "FILE",
  length as "-n --length SAMPLES",
  rate as "-r --rate HZ",
  max_gap as "-g --max-gap TIME",
  cross_coupling as "--cross-coupling GAIN",
  bridge as "--bridge COUNT"
}

pub table BadGap | message: LogLine {
  too_short      | "--max-gap is shorter than the time between samples, so no output could be valid"
  too_long       | "--max-gap is longer than the filter, which lasts --length / --rate seconds"
}

spec fn is_longer_than_filter(step_ms: Int, length: Length, rate: Rate) -> Bool {
  ticks_in_ms(step_ms, rate) > ticks_in_periods(length)
}

// Whether this step between two samples is a gap that's longer than the filter.
spec fn outlasts_filter(step_ms: Int, length: Length, rate: Rate) -> Bool {
  is_longer_than_filter(step_ms, length, rate) and is_late(step_ms, rate)
}

// Returns the longest time between two samples that isn't a gap.
pub fn gap_limit_ms(length: Length, rate: Rate, asked_ms: Int?) -> Size {
  // No setting lets a gap longer than the filter pass.
  claim if succeeds { not outlasts_filter(result, length, rate) }

  // No setting makes a gap of samples that come on time.
  claim if succeeds { is_late(result + 1, rate) }

  // Without a setting, every gap up to the filter's length is tolerated.
  claim if asked_ms is none { succeeds and is_longer_than_filter(result + 1, length, rate) }

  // A setting is used as it's given, and is only refused if it would break the first two rules.
  claim if succeeds and asked_ms is some(ms) { result == ms }
  claim if fails {
    asked_ms is some(ms) and (outlasts_filter(ms, length, rate) or not is_late(ms + 1, rate))
  }

  // A filter of one sample can be up to a millisecond shorter than a step between timestamps.
  shortest_ms = longest_step_ms(rate)
  longest_ms = max(duration_ms(length, rate), shortest_ms)
  limit_ms = asked_ms else return longest_ms
  if limit_ms > longest_ms { fail BadGap.too_long }
  if limit_ms < shortest_ms { fail BadGap.too_short }
  limit_ms
}

pub fn Options.settings(self) -> Settings {
  claim if succeeds {
    result.length == @length and result.rate == @rate and identical(result.gain, @cross_coupling)
  }

  claim if succeeds { result.bridge == @bridge }
  claim if succeeds { not outlasts_filter(result.max_gap_ms, @length, @rate) }
  claim if succeeds { is_late(result.max_gap_ms + 1, @rate) }
  claim if succeeds and @max_gap is some(gap) { result.max_gap_ms == gap.ms() }
  claim if @max_gap is none {
    succeeds and is_longer_than_filter(result.max_gap_ms + 1, @length, @rate)
  }

  max_gap_ms = gap_limit_ms(@length, @rate, @max_gap.map(gap => gap.ms())) catch problem {
    fail cli.invalid("gravfilter", problem.message)
  }

  Settings { length: @length, rate: @rate, max_gap_ms, gain: @cross_coupling, bridge: @bridge }
}

test "the limit is the filter's length in time, unless a shorter one is set" {
  expect gap_limit_ms(240, 1, none) == 240_000
  expect gap_limit_ms(30, 0.1, none) == 300_000
  expect gap_limit_ms(10, 3, none) == 3333
  expect gap_limit_ms(10, 3, 3333) == 3333
  expect gap_limit_ms(10, 3, 3334) fails :too_long
  expect gap_limit_ms(10, 3, 334) == 334
  expect gap_limit_ms(10, 3, 333) fails :too_short
  expect gap_limit_ms(1, 3, each(none, 334)) == 334
  expect gap_limit_ms(1, 3, 335) fails :too_long
}
