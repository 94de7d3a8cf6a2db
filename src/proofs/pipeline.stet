// Shows that a filtered value only depends on the latest window of records, even with holes filled.
part of pipeline

// A made-up value in the filter's reach lies between two records that are also in it.
proof fn input_is_within(log: [Record], rules: StepRules, count: Int, low: Int, high: Int) {
  require 0 <= count <= log.size
  require every i in log.size - count..log.size { low <= log[i].corrected <= high }
  claim ends_within(filter_input(log, rules), count, low, high)

  if count > 1 {
    input_is_within(log[..log.size - 1], rules, count - 1, low, high)
  }
}

proof fn filtered_is_within(log: [Record], rules: StepRules, window: Int, low: Int, high: Int) {
  require 0 < window <= log.size
  claim if every i in log.size - window..log.size { low <= log[i].corrected <= high } {
    low <= smoothed(filter_input(log, rules), window) <= high
  }

  if every i in log.size - window..log.size { low <= log[i].corrected <= high } {
    input_is_within(log, rules, window, low, high)
    smoothed_is_within(filter_input(log, rules), window, low, high)
  }
}

// The input for the latest `count` records alone is how the whole input ends.
proof fn input_ends_with_latest(log: [Record], rules: StepRules, count: Int) {
  require 0 < count <= log.size
  require every i in log.size - count + 1..log.size {
    log[i].time_ms - log[i - 1].time_ms <= rules.max_gap_ms
  }

  spec latest = filter_input(log[log.size - count..], rules)
  claim latest.size >= count and end_alike(filter_input(log, rules), latest, latest.size)

  if count > 1 {
    input_ends_with_latest(log[..log.size - 1], rules, count - 1)
  }
}

proof fn latest_window_is_enough(log: [Record], timeline: Timeline) {
  require log.map(record => record.time_ms) == timeline.times

  spec all = filter_input(log, timeline.rules)
  claim if timeline.latest_flag() is not :invalid {
    latest = filter_input(log[log.size - timeline.window..], timeline.rules)
    smoothed(all, timeline.window) == smoothed(latest, timeline.window)
  }

  if timeline.latest_flag() is not :invalid {
    latest = filter_input(log[log.size - timeline.window..], timeline.rules)
    input_ends_with_latest(log, timeline.rules, timeline.window)
    smoothed_forgets(all, latest, timeline.window)
  }
}
