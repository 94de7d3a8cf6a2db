// Decides from the timestamps alone which samples are accepted, which holes are filled, and which
// outputs are valid.
import ./bridge { FillCount, count_lost, lost_in }
import ./lowpass { Length }
import ./period { Rate, is_on_time }

pub type Flag = invalid | suspect | valid

// A gap or a hole, which began with the accepted sample at `start_ms`.
pub data Lapse { start_ms: Int, kind: LapseKind }
pub type LapseKind = gap | filled(lost: FillCount) | unfilled(lost: Size)

// How a step between two accepted samples is judged. Without `bridge`, no step is a hole.
pub data StepRules { max_gap_ms: Size, rate: Rate, bridge: FillCount? = none }

// The samples that a step has lost, which is 0 unless it's a hole.
pub spec fn StepRules.lost(self, step_ms: Int) -> Int {
  if @bridge is none or step_ms > @max_gap_ms { 0 } else { lost_in(step_ms, @rate) }
}

// The values that are made up for a step.
pub spec fn StepRules.filled(self, step_ms: Int) -> Int {
  if @bridge is some(most) and @lost(step_ms) <= most { @lost(step_ms) } else { 0 }
}

// Whether `lapse` is the gap or the hole between two times, or is none if there's neither.
pub spec fn StepRules.describes(self, lapse: Lapse?, start_ms: Int, end_ms: Int) -> Bool {
  step_ms = end_ms - start_ms
  found = lapse else return step_ms <= @max_gap_ms and @lost(step_ms) == 0
  found.start_ms == start_ms and match found.kind {
    :gap => step_ms > @max_gap_ms
    :filled(lost) => lost == @lost(step_ms) and @bridge is some(most) and 1 <= lost <= most
    :unfilled(lost) => lost == @lost(step_ms) and @bridge is some(most) and lost > most
  }
}

fn StepRules.find_lapse(self, start_ms: Int, end_ms: Int) -> Lapse? {
  proved require start_ms < end_ms
  claim @describes(result, start_ms, end_ms)

  // A sample that's on time never ends a hole.
  claim if is_on_time(end_ms - start_ms, @rate) and result is some(lapse) { lapse.kind is :gap }

  step_ms = i128(end_ms) - i128(start_ms)
  if step_ms > @max_gap_ms { return Lapse { start_ms, kind: :gap } }
  most = try @bridge
  lost = count_lost(Size(step_ms), @rate)
  if lost == 0 { return none }
  Lapse { start_ms, kind: if lost <= most { :filled(lost) } else { :unfilled(lost) } }
}

// `run` counts the samples since the start or the last gap, and stops at one more than a window.
// `suspect_left` is the number of places that are left in the latest suspect window. `times` is the
// timestamp of every sample that was accepted.
pub type Timeline {
  pub readonly window: Length,
  pub readonly rules: StepRules,
  previous_ms: Int? = none,
  run: Size = 0,
  suspect_left: Size = 0,
  pub readonly times: ProofOnly<List<Int>> = proof_only([]),
}
  // Accepted samples only ever move forward in time.
  claim every i in 1..@times.size { @times[i - 1] < @times[i] }
  claim @previous_ms == @times.last()
  claim @run <= @window + 1 and @run <= @times.size
  claim every i in @times.size - @run + 1..@times.size { not @has_gap_before(i) }
  claim @run > @window or @run == @times.size or (@run > 0 and @has_gap_before(@times.size - @run))
  claim @suspect_left < @window
  claim @suspect_left == 0 or @has_unfilled_hole_before(@times.size + @suspect_left - @window)
  claim every i in @times.size + @suspect_left - @window + 1..@times.size {
    not @has_unfilled_hole_before(i)
  }

// Whether there's a gap between accepted sample `i` and the one before it.
pub spec fn Timeline.has_gap_before(self, i: Int) -> Bool {
  0 < i < @times.size and @times[i] - @times[i - 1] > @rules.max_gap_ms
}

// Whether there's a hole there that has lost too many samples to fill.
pub spec fn Timeline.has_unfilled_hole_before(self, i: Int) -> Bool {
  0 < i < @times.size
    and @rules.bridge is some(most)
    and @rules.lost(@times[i] - @times[i - 1]) > most
}

// The latest sample's flag. The first window is invalid, as is each window that starts at a gap,
// and nothing else is. The rest of each window that starts at an unfilled hole is suspect.
pub spec fn Timeline.latest_flag(self) -> Flag {
  first = @times.size - @window
  if first <= 0 or any i in first..@times.size { @has_gap_before(i) } { return :invalid }
  if any i in first..@times.size { @has_unfilled_hole_before(i) } { :suspect } else { :valid }
}

pub fn Timeline.new(window: Length, rules: StepRules) -> Timeline {
  claim result.window == window and result.rules == rules and result.times.size == 0

  Timeline { window, rules }
}

// Whether the step to this time from the last accepted sample would be a gap.
pub fn Timeline.would_be_gap(self, time_ms: Int) -> Bool {
  claim result == (@times.last() is some(last) and time_ms - last > @rules.max_gap_ms)

  @previous_ms is some(previous) and i128(time_ms) - i128(previous) > @rules.max_gap_ms
}

pub spec fn Timeline.is_later(self, time_ms: Int) -> Bool {
  @times.last() is not some(last) or time_ms > last
}

// Returns the last accepted sample's time if this one isn't later, and so has to be rejected.
pub fn Timeline.conflict(self, time_ms: Int) -> Int? {
  claim never allocates
  claim never frees
  claim result == if @is_later(time_ms) { none } else { @times.last() }

  previous_ms = try @previous_ms
  if time_ms <= previous_ms { previous_ms } else { none }
}

// Takes an accepted sample's time, and returns its flag, with the gap or the hole that it ends.
pub fn Timeline.admit(edit self, time_ms: Int) -> (Flag, Lapse?) {
  claim never allocates
  claim never frees
  proved require @is_later(time_ms)
  claim @window == old @window and @rules == old @rules
  claim @times == old @times + [time_ms]
  claim result.0 == @latest_flag()
  claim if (old @times).last() is some(last) {
    @rules.describes(result.1, last, time_ms)
  } else {
    result.1 is none
  }

  lapse = if @previous_ms is some(previous) { @rules.find_lapse(previous, time_ms) } else { none }
  if lapse?.kind is some(:gap) { @run = 1 } else if @run <= @window { @run += 1 }
  if lapse?.kind is some(:unfilled(_)) { @suspect_left = @window }
  is_suspect = @suspect_left > 0
  if is_suspect { @suspect_left -= 1 }
  @previous_ms = time_ms
  @times = proof_only(@times + [time_ms])
  (if @run <= @window { :invalid } else if is_suspect { :suspect } else { :valid }, lapse)
}
