// Shows that the filter's output stays within the range of its latest values.
part of lowpass

proof fn mean_is_within(values: [Int], width: Int, low: Int, high: Int) {
  require values.size > 0, width > 0, ends_within(values, width, low, high)
  claim low <= latest_mean(values, width) <= high
}

// A moving average shortens the run of values that are known to be in range by its width, less one.
proof fn means_are_within(values: [Int], width: Int, count: Int, low: Int, high: Int) {
  require width > 0, ends_within(values, count + width - 1, low, high)
  claim ends_within(moving_means(values, width), count, low, high)

  if values.size > 0 and count > 0 {
    mean_is_within(values, width, low, high)
    means_are_within(values[..values.size - 1], width, count - 1, low, high)
  }
}

pub proof fn smoothed_is_within(values: [Int], length: Int, low: Int, high: Int) {
  require values.size > 0, length > 0
  claim if ends_within(values, length, low, high) { low <= smoothed(values, length) <= high }

  if ends_within(values, length, low, high) {
    (w0, w1) = (stage_width(length, 0), stage_width(length, 1))
    (w2, w3) = (stage_width(length, 2), stage_width(length, 3))
    means_are_within(values, w0, w1 + w2 + w3 - 2, low, high)
    means_are_within(after_stages(values, length, 1), w1, w2 + w3 - 1, low, high)
    means_are_within(after_stages(values, length, 2), w2, w3, low, high)
    means_are_within(after_stages(values, length, 3), w3, 1, low, high)
  }
}

// Whether both lists have at least `count` values, and their last `count` are the same.
pub spec fn end_alike(a: [Int], b: [Int], count: Int) -> Bool {
  0 <= count <= min(a.size, b.size) and a[a.size - count..] == b[b.size - count..]
}

// A moving average shortens the run of values that are the same by its width, less one.
proof fn means_end_alike(a: [Int], b: [Int], width: Int, count: Int) {
  require width > 0, count >= 0, end_alike(a, b, count + width - 1)
  claim end_alike(moving_means(a, width), moving_means(b, width), count)

  if count > 0 {
    means_end_alike(a[..a.size - 1], b[..b.size - 1], width, count - 1)
  }
}

pub proof fn smoothed_forgets(a: [Int], b: [Int], length: Int) {
  require length > 0, end_alike(a, b, length)
  claim smoothed(a, length) == smoothed(b, length)

  (w0, w1) = (stage_width(length, 0), stage_width(length, 1))
  (w2, w3) = (stage_width(length, 2), stage_width(length, 3))
  means_end_alike(a, b, w0, w1 + w2 + w3 - 2)
  means_end_alike(after_stages(a, length, 1), after_stages(b, length, 1), w1, w2 + w3 - 1)
  means_end_alike(after_stages(a, length, 2), after_stages(b, length, 2), w2, w3)

  // The prover doesn't need this step, but it shows where the run narrows to the one output.
  means_end_alike(after_stages(a, length, 3), after_stages(b, length, 3), w3, 1)
}
