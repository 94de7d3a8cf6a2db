// Shows that the filter's output stays within the range of its latest values.
part of lowpass

proof fn mean_is_within(values: [Int], width: Int, low: Int, high: Int) {
  require values.size > 0, width > 0, ends_within(values, width, low, high)
  claim low <= latest_mean(values, width) <= high
}

// A moving average shortens the run of values that are known to be in range by its width, less one.
proof fn means_are_within(values: [Int], width: Int, count: Int, low: Int, high: Int) {
  require width > 0, ends_within(values, count + width - 1, low, high)
  claim ends_within(moving_means(values, width), count, low, high)

  if values.size > 0 and count > 0 {
    mean_is_within(values, width, low, high)
    means_are_within(values[..values.size - 1], width, count - 1, low, high)
  }
}

pub proof fn smoothed_is_within(values: [Int], length: Int, low: Int, high: Int) {
  require values.size > 0, length > 0
  claim if ends_within(values, length, low, high) { low <= smoothed(values, length) <= high }

  if ends_within(values, length, low, high) {
    (w0, w1) = (stage_width(length, 0), stage_width(length, 1))
    (w2, w3) = (stage_width(length, 2), stage_width(length, 3))
    means_are_within(values, w0, w1 + w2 + w3 - 2, low, high)
    means_are_within(after_stages(values, length, 1), w1, w2 + w3 - 1, low, high)
    means_are_within(after_stages(values, length, 2), w2, w3, low, high)
    means_are_within(after_stages(values, length, 3), w3, 1, low, high)
  }
}
