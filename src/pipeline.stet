// The whole path from a line of input to its record, or to the report of why it was rejected. It
// uses no port, and only `new` allocates.
import ./bridge { FillCount }
import ./carry { Carrier }
import ./corrections { CouplingGain, corrected_reading }
import ./counts { Counts, filled_count, gap_count }
import ./lines { Line, Lines }
import ./lowpass { Length, end_alike, ends_within, smoothed, smoothed_forgets, smoothed_is_within }
import ./output { Output }
import ./parse { is_blank_or_comment, is_skipped, parse_sample }
import ./period { Rate }
import ./rate_check { RateCheck }
import ./record { Record, record_text, write_record }
import ./report {
  Cutoff, Rejection, lapse_text, rejection_text, warning_text, write_lapse, write_rejection,
  write_warning,
}
import ./sample { Gravity, Navigation, Sample, to_gravity }
import ./smoother { Smoother, filter_input }
import ./timeline { StepRules, Timeline }

part proofs/pipeline

const output_bytes = 1 << 16
const max_entry_bytes = 256  // No line adds more to either output, even with the warning.

pub data Settings {
  length: Length,
  rate: Rate,
  max_gap_ms: Size,
  gain: CouplingGain,
  bridge: FillCount? = none,
}

// `handled` is each line so far, or none for one that was too long or unfinished. `log` is every
// record that was made.
pub type Pipeline {
  gain: CouplingGain,
  timeline: Timeline,
  carrier: Carrier,
  rate_check: RateCheck,
  smoother: Smoother,
  line_number: Int = 0,
  pub readonly counts: Counts = Counts {},
  pub readonly records: Output,
  pub readonly reports: Output,
  pub readonly handled: ProofOnly<List<List<u8>?>> = proof_only([]),
  log: ProofOnly<List<Record>> = proof_only([]),
}
  claim @line_number == @handled.size

  // The output is one record for each accepted sample, in order, and nothing else.
  claim @log.map(record => record.time_ms) == @timeline.times
  claim @records.added == @log.flat_map(record => record_text(record))

  // The rate is checked against the accepted samples, and no others.
  claim @rate_check.times == @timeline.times

  // Only accepted samples give a fix, and no field is carried for too long or across a gap.
  claim @carrier.samples.map(sample => sample.time_ms) == @timeline.times
  claim @carrier.has_kept_its_limits(@timeline)

  // The filter has had the values since the last gap, with its holes filled, and no others.
  claim @smoother.filter.length == @timeline.window
  claim @smoother.filter.seen == filter_input(@log, @timeline.rules)
  claim if @log.last() is some(record) { @smoother.last_corrected == record.corrected }

  // The counts are those of the records that were made, and of the gaps and holes between them.
  claim @counts.records == @log.size and @counts.rejected >= 0
  claim @counts.invalid == @log.count(record => record.flag is :invalid)
  claim @counts.suspect == @log.count(record => record.flag is :suspect)
  claim @counts.gaps == gap_count(@timeline.times, @timeline.rules.max_gap_ms)
  claim @counts.filled == filled_count(@timeline.times, @timeline.rules)

  // The settings never change.
  claim every method { @has_settings_of(old self) }

  // Text that's waiting to be written is only dropped when the caller says so.
  claim every method except [clear_records] { @records.cleared == old @records.cleared }
  claim every method except [clear_reports] { @reports.cleared == old @reports.cleared }

spec fn Pipeline.has_settings_of(self, earlier: Pipeline) -> Bool {
  identical(@gain, earlier.gain)
    and @timeline.window == earlier.timeline.window
    and @timeline.rules == earlier.timeline.rules
    and @rate_check.rate == earlier.rate_check.rate
}

// Whether each line but the blank ones and the comments is counted as one record or one rejection.
pub spec fn Pipeline.counts_every_line(self) -> Bool {
  @counts.records + @counts.rejected
    == @handled.count(line => line is not some(text) or not is_skipped(text))
}

pub spec fn Pipeline.is_new(self) -> Bool {
  @handled == [] and @counts == Counts {} and @records.added == [] and @reports.added == []
}

pub fn Pipeline.new(settings: Settings) -> Pipeline {
  claim result.is_new()
  claim result.timeline.window == settings.length
    and result.timeline.rules.max_gap_ms == settings.max_gap_ms
    and result.timeline.rules.rate == settings.rate
    and result.timeline.rules.bridge == settings.bridge
    and result.rate_check.rate == settings.rate
    and identical(result.gain, settings.gain)

  rules = StepRules {
    max_gap_ms: settings.max_gap_ms,
    rate: settings.rate,
    bridge: settings.bridge,
  }

  Pipeline {
    gain: settings.gain,
    timeline: Timeline(settings.length, rules),
    carrier: Carrier(),
    rate_check: RateCheck(settings.rate),
    smoother: Smoother(settings.length),
    records: Output(output_bytes),
    reports: Output(output_bytes),
  }
}

// Handles the whole lines that have arrived. Returns false if it stopped early for lack of room,
// and then the caller has to empty `records` and `reports`, and call it again.
pub fn Pipeline.drain(edit self, edit lines: Lines) -> Bool {
  claim never allocates
  claim never frees
  proved require @handled == lines.texts() and @counts_every_line()

  // Each line is handled once and in order, and none is left waiting.
  claim @handled == lines.texts() and @counts_every_line()
  claim if result { not lines.has_whole_line() }
  claim lines.arrived == old lines.arrived and lines.capacity() == (old lines).capacity()

  while min(@records.room(), @reports.room()) >= max_entry_bytes {
    invariant @handled == lines.texts() and @counts_every_line() and @has_settings_of(old self)

    if not lines.next(line => @handle_line(line)) { return true }
  }

  false
}

pub fn Pipeline.clear_records(edit self) { @records.clear() }
pub fn Pipeline.clear_reports(edit self) { @reports.clear() }

// For when the input is cut partway through a line, whose last number may have lost some digits.
pub fn Pipeline.reject_unfinished_line(edit self, cutoff: Cutoff) {
  claim @handled == old @handled + [none] and @has_only_rejected(old self)

  @line_number += 1
  @handled = proof_only(@handled + [none])
  @reject(:unreadable(cutoff.message))
}

fn Pipeline.handle_line(edit self, line: Line) {
  spec content = line.content()
  claim @handled == old @handled + [content]
  claim if (old self).counts_every_line() { @counts_every_line() }

  // A line is skipped, reported, or else parsed and handled as one sample.
  claim if content is not some(bytes) {
    @has_only_rejected(old self)
  } else if is_skipped(bytes) {
    identical(self, Pipeline { ..old self, line_number: @line_number, handled: @handled })
  } else if parse_sample(bytes) fails {
    @has_only_rejected(old self)
  } else {
    Pipeline.handle_sample.calls.size == 1
  }

  claim before Pipeline.handle_sample(_, sample) {
    content is some(bytes) and parse_sample(bytes) returns parsed and identical(parsed, sample)
  }

  @line_number += 1
  @handled = proof_only(@handled + [content])
  :text(text) = line else return @reject(:unreadable("it's too long"))
  if is_blank_or_comment(text) { return }
  sample = parse_sample(text) catch problem { return @reject(:unreadable(problem.message)) }
  @handle_sample(sample)
}

fn Pipeline.handle_sample(edit self, sample: Sample) {
  spec is_accepted = (old @timeline).is_later(sample.time_ms)
    and (old @carrier).navigation_for(sample, old @timeline) succeeds

  // A sample is either accepted once or rejected once.
  claim Pipeline.accept.calls.size == if is_accepted { 1 } else { 0 }
  claim write_rejection.calls.size == if is_accepted { 0 } else { 1 }
  claim before Pipeline.accept(unchanged, given, _) {
    identical(unchanged, old self) and identical(given, sample)
  }

  // Nothing else happens to it, so a rejected sample affects no later record.
  claim if is_accepted {
    any Pipeline.accept(finished, _, _) returned _ { identical(self, finished) }
  } else {
    @has_only_rejected(old self)
  }

  claim @handled == old @handled

  navigation = @carrier.navigation_for(sample, @timeline) catch refusal {
    return @reject(:lacks_fix(refusal.first_empty))
  }

  if @timeline.conflict(sample.time_ms) is some(previous_ms) {
    return @reject(:not_later(sample.time_ms, previous_ms))
  }

  @accept(sample, navigation)
}

// This is too long to be inlined unasked, which would slow a replay down.
inline fn Pipeline.accept(edit self, sample: Sample, navigation: Navigation) {
  proved require @timeline.is_later(sample.time_ms)
  proved require @carrier.navigation_for(sample, @timeline) returns chosen
    and identical(chosen, navigation)
  claim write_record.calls.size == 1 and Timeline.admit.calls.size == 1
  claim identical(@carrier.samples, old @carrier.samples + [sample])
  claim @counts.rejected == old @counts.rejected and @handled == old @handled

  // The record has the sample's time, and the timeline's verdict on it.
  claim before write_record(_, record) {
    record.time_ms == sample.time_ms
      and last Timeline.admit(time_ms: sample.time_ms) returned (record.flag, _)
  }

  // Its values are the sample's corrected reading, and the filter's output for that.
  claim @log.last() is some(record)
    and @log == old @log + [record]
    and record.corrected == to_gravity(corrected_reading(sample, navigation, @gain))
    and record.filtered == smoothed(@smoother.filter.seen, @timeline.window)
    and record.flag == @timeline.latest_flag()

  // The filtered value can be trusted as far as its flag says.
  claim @has_unbroken_window()
  claim every low: Gravity {
    every high: Gravity { @stays_within(low, high) }
  } by {
    filtered_is_within(@log, @timeline.rules, @timeline.window, low, high)
  }

  claim @mixes_no_unfilled_hole() by { latest_window_is_enough(@log, @timeline) }

  // It reports the hole or the gap that it ends, then the warning if that's due, and nothing else.
  spec previous_ms = (old @timeline).times.last() else sample.time_ms
  claim @reports.extends(
    old @reports,
    lapse_text(@line_number, @timeline.rules, previous_ms, sample.time_ms)
      + if @rate_check.is_warning_due() { warning_text(@line_number) } else { [] },
  )

  (flag, lapse) = @timeline.admit(sample.time_ms)
  @carrier.observe(sample)
  corrected = to_gravity(corrected_reading(sample, navigation, @gain))
  filtered = @smoother.push(corrected, lapse)
  record = Record { time_ms: sample.time_ms, corrected, filtered, flag }
  write_record(edit @records, record)
  @counts.add_record(flag, lapse)
  @log = proof_only(@log + [record])
  if lapse is some(found) {
    write_lapse(edit @reports, @line_number, @timeline.rules, found, sample.time_ms)
  }

  if @rate_check.observe(sample.time_ms) { write_warning(edit @reports, @line_number) }
}

// If the latest record is valid or suspect, a whole window of records with no gap ends at it.
spec fn Pipeline.has_unbroken_window(self) -> Bool {
  record = @log.last() else return false
  first = @log.size - @timeline.window
  record.flag is :invalid
    or (first > 0 and every i in first..@log.size { not @timeline.has_gap_before(i) })
}

// If it's valid or suspect, its value is in any range that holds that window's corrected values.
spec fn Pipeline.stays_within(self, low: Int, high: Int) -> Bool {
  record = @log.last() else return false
  if record.flag is :invalid { return true }
  first = @log.size - @timeline.window
  if first < 0 { return false }
  is_window_within = every i in first..@log.size { low <= @log[i].corrected <= high }
  not is_window_within or low <= record.filtered <= high
}

// If it's valid, its value is what that window would give alone, and each of the samples that were
// lost in the window was made up. So it never mixes the two sides of an unfilled hole.
spec fn Pipeline.mixes_no_unfilled_hole(self) -> Bool {
  record = @log.last() else return false
  if record.flag is not :valid { return true }
  if @log.size < @timeline.window { return false }
  latest = @log[@log.size - @timeline.window..]
  record.filtered == smoothed(filter_input(latest, @timeline.rules), @timeline.window)
    and every i in 1..latest.size {
      step_ms = latest[i].time_ms - latest[i - 1].time_ms
      @timeline.rules.filled(step_ms) == @timeline.rules.lost(step_ms)
    }
}

// Whether one report with the latest line's number was added, and the rest is as it was.
pub spec fn Pipeline.has_only_rejected(self, earlier: Pipeline) -> Bool {
  beginning = earlier.reports.added + "gravfilter: rejected line {@line_number}: "
  beginning.is_prefix_of(@reports.added)
    and @counts.rejected == earlier.counts.rejected + 1
    and @counts.records == earlier.counts.records
    and @timeline == earlier.timeline
    and @rate_check == earlier.rate_check
    and @smoother == earlier.smoother
    and identical(@carrier, earlier.carrier)
    and @records == earlier.records
}

fn Pipeline.reject(edit self, rejection: Rejection) {
  claim @reports.extends(old @reports, rejection_text(@line_number, rejection))
  claim @has_only_rejected(old self) and @handled == old @handled

  write_rejection(edit @reports, @line_number, rejection)
  @counts.rejected += 1
}
