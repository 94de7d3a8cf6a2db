// Decides from the timestamps alone which samples are accepted, and which outputs are valid.
import ./lowpass { Length }

pub type Verdict =
  | not_later(previous_ms: Int)
  | after_gap  // The first sample after a gap.
  | settling   // The first window since the start or a gap isn't over.
  | valid

// `run` counts the samples since the start or the last gap, and stops at one more than a window.
// `times` is the timestamp of every sample that was accepted.
pub type Timeline {
  pub readonly window: Length,
  pub readonly max_gap_ms: Size,
  previous_ms: Int? = none,
  run: Size = 0,
  pub readonly times: ProofOnly<List<Int>> = proof_only([]),
}
  // Accepted samples only ever move forward in time.
  claim every i in 1..@times.size { @times[i - 1] < @times[i] }
  claim @previous_ms == @times.last()
  claim @run <= @window + 1 and @run <= @times.size
  claim every i in @times.size - @run + 1..@times.size { not @has_gap_before(i) }
  claim @run > @window or @run == @times.size or (@run > 0 and @has_gap_before(@times.size - @run))

// Whether there's a gap between accepted sample `i` and the one before it.
pub spec fn Timeline.has_gap_before(self, i: Int) -> Bool {
  0 < i < @times.size and @times[i] - @times[i - 1] > @max_gap_ms
}

// Whether exactly `count` samples have been accepted since the last gap, or else since the start.
pub spec fn Timeline.is_last_stretch(self, count: Int) -> Bool {
  first = @times.size - count
  0 <= first <= @times.size
    and (first == 0 or @has_gap_before(first))
    and every i in first + 1..@times.size { not @has_gap_before(i) }
}

pub fn Timeline.new(window: Length, max_gap_ms: Size) -> Timeline {
  claim result.window == window and result.max_gap_ms == max_gap_ms and result.times.size == 0

  Timeline { window, max_gap_ms }
}

pub fn Timeline.admit(edit self, time_ms: Int) -> Verdict {
  claim never allocates
  claim never frees
  claim @window == old @window and @max_gap_ms == old @max_gap_ms

  // A sample is rejected exactly when it isn't later than the last, and then it leaves no trace.
  claim (result is :not_later(_)) == ((old @times).last() is some(last) and time_ms <= last)
  claim if result is :not_later(_) { self == old self } else { @times == old @times + [time_ms] }

  // The first window is invalid, as is each window that starts at a gap, and nothing else is.
  claim if result is not :not_later(_) {
    (result is :valid)
      == (@times.size > @window
        and every i in @times.size - @window..@times.size { not @has_gap_before(i) })
  }

  claim if result is not :not_later(_) {
    (result is :after_gap) == @has_gap_before(@times.size - 1)
  }

  var follows_gap = false
  if @previous_ms is some(previous) {
    if time_ms <= previous { return :not_later(previous) }
    follows_gap = i128(time_ms) - i128(previous) > @max_gap_ms
  }

  if follows_gap { @run = 1 } else if @run <= @window { @run += 1 }
  @previous_ms = time_ms
  @times = proof_only(@times + [time_ms])
  if follows_gap { :after_gap } else if @run > @window { :valid } else { :settling }
}
