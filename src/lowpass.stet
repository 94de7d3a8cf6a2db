// The low-pass filter: four moving averages in a row, whose weights together make a bell (a Parzen
// window) that's exactly as long as the filter. Each keeps a running total, so a sample takes the
// same time at any length, and the totals are whole numbers, so they never drift.
import ./sample { Gravity, max_gravity }

// The filter's length in samples. At this limit, a total of the largest values still fits an Int.
pub type Length = Int where 1 <= it <= max_length
pub const max_length = 1_000_000

const stage_count = 4
const max_width = max_length / stage_count + 1

// The first `count` slots hold the latest values, and `next` is the slot for the one to come.
// `seen` is every value since the last restart.
type MovingAverage {
  slots: List<Gravity>,
  next: Size = 0,
  count: Size = 0,
  total: Int = 0,
  seen: ProofOnly<List<Gravity>> = proof_only([]),
}
  claim @next < @slots.size <= max_width
  claim @count == min(@seen.size, @slots.size)
  claim @count == @slots.size or @next == @count
  claim every i in 0..@count {
    @slots[i] == @seen[@seen.size - @next + i - (if i < @next { 0 } else { @slots.size })]
  }
  claim @total == @seen[@seen.size - @count..].sum()

fn MovingAverage.new(width: Int) -> MovingAverage {
  require 1 <= width <= max_width

  MovingAverage { slots: List.filled(width, 0) }
}

fn MovingAverage.restart(edit self) {
  claim @seen.size == 0

  @next = 0
  @count = 0
  @total = 0
  @seen = proof_only([])
}

// Returns the mean of the latest values, or of all since the restart if they're too few to fill it.
fn MovingAverage.push(edit self, value: Gravity) -> Gravity {
  claim @seen == old @seen + [value]
  claim result == @seen[@seen.size - @count..].sum() / @count

  if @count == @slots.size { @total -= @slots[@next] } else { @count += 1 }
  @total += value
  @slots[@next] = value
  @next = if @next + 1 < @slots.size { @next + 1 } else { 0 }
  @seen = proof_only(@seen + [value])
  @total / @count
}

pub type LowPass { stages: List<MovingAverage> }

pub fn LowPass.new(length: Length) -> LowPass {
  // Each stage after the first overlaps the others by one sample, so the widths add up to 3 more.
  widths_total = length + stage_count - 1
  LowPass {
    stages: List.filled_by(stage_count, i => MovingAverage((widths_total + i) / stage_count)),
  }
}

// Forgets every value so far.
pub fn LowPass.restart(edit self) {
  claim never allocates
  claim never frees

  for edit stage in @stages { stage.restart() }
}

pub fn LowPass.push(edit self, value: Gravity) -> Gravity {
  claim never allocates
  claim never frees

  var smoothed = value
  for edit stage in @stages { smoothed = stage.push(smoothed) }
  smoothed
}
