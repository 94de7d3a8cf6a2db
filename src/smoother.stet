// Takes the low-pass filter across gaps and holes. A gap restarts it, a filled hole gives it
// made-up values, and any other hole is closed up.
import ./bridge { fill_hole, made_up_values }
import ./lowpass { Length, LowPass }
import ./record { Record }
import ./sample { Gravity }
import ./timeline { Lapse, StepRules }

// `last_corrected` is where the next hole's made-up values would start from.
pub type Smoother { pub readonly filter: LowPass, pub readonly last_corrected: Gravity = 0 }

pub fn Smoother.new(length: Length) -> Smoother { Smoother { filter: LowPass(length) } }

// Returns the filtered value for a sample. `lapse` is the gap or the hole that the sample ends.
pub fn Smoother.push(edit self, corrected: Gravity, lapse: Lapse?) -> Gravity {
  if lapse is some(found) {
    match found.kind {
      :gap => @filter.restart()
      :filled(lost) => fill_hole(edit @filter, @last_corrected, corrected, lost)
      :unfilled(_) => {}
    }
  }

  @last_corrected = corrected
  @filter.push(corrected)
}

// The records' corrected values since the last gap or the start, with the made-up ones among them.
pub spec fn filter_input(log: [Record], rules: StepRules) -> [Int] {
  latest = log.last() else return []
  earlier = log[..log.size - 1]
  previous = earlier.last() else return [latest.corrected]
  step_ms = latest.time_ms - previous.time_ms
  if step_ms > rules.max_gap_ms { return [latest.corrected] }
  filter_input(earlier, rules)
    + made_up_values(previous.corrected, latest.corrected, rules.filled(step_ms))
    + [latest.corrected]
}
