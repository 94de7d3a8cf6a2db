// The numbers in a run's summary.
import ./timeline { Flag, Lapse, StepRules }

pub data Counts {
  records: Int = 0,
  gaps: Int = 0,
  invalid: Int = 0,
  rejected: Int = 0,
  filled: Int = 0,
  suspect: Int = 0,
}

// Counts a record, and the gap or the hole that its sample ends.
pub fn Counts.add_record(edit self, flag: Flag, lapse: Lapse?) {
  @records += 1
  match flag {
    :invalid => @invalid += 1
    :suspect => @suspect += 1
    :valid => {}
  }

  found = lapse else return
  match found.kind {
    :gap => @gaps += 1
    :filled(lost) => @filled += lost
    :unfilled(_) => {}
  }
}

pub spec fn gap_count(times: [Int], max_gap_ms: Int) -> Int {
  if times.size < 2 { return 0 }
  step_ms = times[times.size - 1] - times[times.size - 2]
  gap_count(times[..times.size - 1], max_gap_ms) + if step_ms > max_gap_ms { 1 } else { 0 }
}

pub spec fn filled_count(times: [Int], rules: StepRules) -> Int {
  if times.size < 2 { return 0 }
  step_ms = times[times.size - 1] - times[times.size - 2]
  filled_count(times[..times.size - 1], rules) + rules.filled(step_ms)
}
