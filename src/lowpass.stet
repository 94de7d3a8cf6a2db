// The low-pass filter: four moving averages in a row, whose weights together make a bell (a Parzen
// window) that's exactly as long as the filter. Each keeps a running total, so a sample takes the
// same time at any length, and the totals are whole numbers, so they never drift.
import ./sample { Gravity, max_gravity }

part proofs/lowpass

// The filter's length in samples. At this limit, a total of the largest values still fits an Int.
pub type Length = Int where 1 <= it <= max_length
pub const max_length = 1_000_000

const stage_count = 4
const max_width = max_length / stage_count + 1

// The first `count` slots hold the latest values, and `next` is the slot for the one to come.
// `seen` is every value since the last restart.
type MovingAverage {
  slots: List<Gravity>,
  next: Size = 0,
  count: Size = 0,
  total: Int = 0,
  seen: ProofOnly<List<Gravity>> = proof_only([]),
}
  claim @next < @slots.size <= max_width
  claim @count == min(@seen.size, @slots.size)
  claim @count == @slots.size or @next == @count
  claim every i in 0..@count {
    @slots[i] == @seen[@seen.size - @next + i - (if i < @next { 0 } else { @slots.size })]
  }
  claim @total == @seen[@seen.size - @count..].sum()

fn MovingAverage.new(width: Int) -> MovingAverage {
  require 1 <= width <= max_width
  claim result.slots.size == width and result.seen.size == 0

  MovingAverage { slots: List.filled(width, 0) }
}

fn MovingAverage.restart(edit self) {
  claim @seen.size == 0 and @slots.size == old @slots.size

  @next = 0
  @count = 0
  @total = 0
  @seen = proof_only([])
}

// Returns the mean of the latest values, or of all since the restart if they're too few to fill it.
fn MovingAverage.push(edit self, value: Gravity) -> Gravity {
  claim @seen == old @seen + [value] and @slots.size == old @slots.size
  claim result == @seen[@seen.size - @count..].sum() / @count
  claim result == latest_mean(@seen, @slots.size)

  if @count == @slots.size { @total -= @slots[@next] } else { @count += 1 }
  @total += value
  @slots[@next] = value
  @next = if @next + 1 < @slots.size { @next + 1 } else { 0 }
  @seen = proof_only(@seen + [value])
  @total / @count
}

// The mean of the latest `width` values, or of all of them if there are fewer.
spec fn latest_mean(values: [Int], width: Int) -> Int {
  count = min(width, values.size)
  if count <= 0 { 0 } else { values[values.size - count..].sum() / count }
}

// What one moving average gives for each of the values.
spec fn moving_means(values: [Int], width: Int) -> [Int] {
  claim result.size == values.size

  if values.size == 0 { return [] }
  moving_means(values[..values.size - 1], width) + [latest_mean(values, width)]
}

// The widths are as even as they can be, and together they reach back over exactly `length` values.
spec fn stage_width(length: Int, stage: Int) -> Int { (length + 3 + stage) / 4 }

claim every length: Length {
  1 + range_list(0, stage_count).sum(stage => stage_width(length, stage) - 1) == length
}

// The values after they've been through the first `stages` moving averages.
spec fn after_stages(values: [Int], length: Int, stages: Int) -> [Int] {
  claim result.size == values.size

  if stages <= 0 { return values }
  moving_means(after_stages(values, length, stages - 1), stage_width(length, stages - 1))
}

// The plain version of the filter: its output for the last of these values.
pub spec fn smoothed(values: [Int], length: Int) -> Int {
  after_stages(values, length, 4).last() else 0
}

// Whether the latest `count` values, or all of them if there are fewer, are from `low` to `high`.
pub spec fn ends_within(values: [Int], count: Int, low: Int, high: Int) -> Bool {
  every i in max(0, values.size - count)..values.size { low <= values[i] <= high }
}

// `seen` is every value since the last restart.
pub type LowPass {
  stages: List<MovingAverage>,
  pub readonly length: ProofOnly<Length>,
  pub readonly seen: ProofOnly<List<Gravity>> = proof_only([]),
}
  claim @stages.size == stage_count
  claim every i, stage in @stages { stage.slots.size == stage_width(@length, i) }
  claim every i, stage in @stages { stage.seen == after_stages(@seen, @length, i) }

pub fn LowPass.new(length: Length) -> LowPass {
  claim result.length == length and result.seen.size == 0

  // Each stage after the first overlaps the others by one sample, so the widths add up to 3 more.
  widths_total = length + stage_count - 1
  LowPass {
    stages: List.filled_by(stage_count, i => MovingAverage((widths_total + i) / stage_count)),
    length: proof_only(length),
  }
}

// Forgets every value so far.
pub fn LowPass.restart(edit self) {
  claim never allocates
  claim never frees
  claim @seen.size == 0 and @length == old @length

  for edit stage in @stages { stage.restart() }
  @seen = proof_only([])
}

pub fn LowPass.push(edit self, value: Gravity) -> Gravity {
  claim never allocates
  claim never frees
  claim @seen == old @seen + [value] and @length == old @length

  // The output depends on nothing from before the last restart.
  claim result == smoothed(@seen, @length)

  // It's never outside the range of the latest values, so steady gravity comes out unchanged.
  claim every low: Gravity {
    every high: Gravity {
      if ends_within(@seen, @length, low, high) { low <= result <= high }
    }
  } by {
    smoothed_is_within(@seen, @length, low, high)
  }

  spec earlier = @seen
  spec all = @seen + [value]
  var output = value
  for at, edit stage in @stages {
    // Each stage's input is what it had before, with one more value.
    invariant after_stages(all, @length, at) == after_stages(earlier, @length, at) + [output]

    output = stage.push(output)
  }

  @seen = proof_only(all)
  output
}
