// The rule for carrying: which navigation a sample is corrected by, and when one that lacks a fix
// is refused.
import ./corrections { CouplingGain, corrected_reading }
import ./sample { Fix, Navigation, Sample }
import ./timeline { Timeline }

const max_carry_ms = 10_000

pub type NavigationField = heading | speed | latitude

// A sample lacks a fix, and nothing may be carried to it.
pub data NothingToCarry { first_empty: NavigationField }

// `samples` is every sample that was accepted.
pub type Carrier {
  last_fix: Fix? = none,
  pub readonly samples: ProofOnly<List<Sample>> = proof_only([]),
}
  // The fix that's kept is that of the last accepted sample that had one.
  claim identical(@last_fix, latest_fix(@samples))

spec fn latest_fix(samples: [Sample]) -> Fix? {
  latest = samples.last() else return none
  latest.fix() else latest_fix(samples[..samples.size - 1])
}

pub fn Carrier.new() -> Carrier { Carrier {} }

// Takes an accepted sample. One that lacks a fix neither changes the last fix nor renews it.
pub fn Carrier.observe(edit self, sample: Sample) {
  claim identical(@samples, old @samples + [sample])

  if sample.fix() is some(own) { @last_fix = own }
  @samples = proof_only(@samples + [sample])
}

// Returns a sample's own heading, speed and latitude, with the last fix's in place of empty ones.
// It fails if one is empty and there's no fix yet, the last is too old, or the sample ends a gap.
pub fn Carrier.navigation_for(self, sample: Sample, timeline: Timeline) -> Navigation {
  // A sample with a fix is never refused, and any other only for the three reasons.
  claim if sample.fix() is some(own) {
    succeeds and identical(result, own.navigation)
  } else if latest_fix(@samples) is some(kept) {
    fails
      == (sample.time_ms - kept.time_ms > 10_000
        or (timeline.times.last() is some(previous_ms)
          and sample.time_ms - previous_ms > timeline.rules.max_gap_ms))
  } else {
    fails
  }

  // A heading, a speed or a latitude that the sample gives is always the one that's used.
  claim if succeeds {
    (sample.heading is none or sample.heading == result.heading)
      and (sample.speed is none or sample.speed == result.speed)
      and (sample.latitude is none or sample.latitude == result.latitude)
  }

  // One that it leaves empty comes from the last accepted sample that had a fix.
  claim if succeeds and latest_fix(@samples) is some(kept) {
    (sample.heading is not none or result.heading == kept.navigation.heading)
      and (sample.speed is not none or result.speed == kept.navigation.speed)
      and (sample.latitude is not none or result.latitude == kept.navigation.latitude)
  }

  // With a fix or without, a ship at rest gets no Eötvös correction, and going east raises it.
  claim every gain: CouplingGain {
    if succeeds and corrected_reading(sample, result, gain) returns mgal {
      if sample.speed == 0.0 { mgal == without_eotvos(sample, gain) }
    }
  }

  claim every gain: CouplingGain {
    if succeeds and corrected_reading(sample, result, gain) returns mgal {
      if goes_east(sample) { mgal > without_eotvos(sample, gain) }
    }
  }

  if sample.fix() is some(own) { return own.navigation }
  last = @last_fix else fail refusal_of(sample)
  is_too_old = i128(sample.time_ms) - i128(last.time_ms) > max_carry_ms
  if is_too_old or timeline.would_be_gap(sample.time_ms) { fail refusal_of(sample) }
  Navigation {
    heading: sample.heading else last.navigation.heading,
    speed: sample.speed else last.navigation.speed,
    latitude: sample.latitude else last.navigation.latitude,
  }
}

fn refusal_of(sample: Sample) -> NothingToCarry {
  first_empty: NavigationField = if sample.heading is none {
    :heading
  } else if sample.speed is none {
    :speed
  } else {
    :latitude
  }

  NothingToCarry { first_empty }
}

// Whether the samples since the last fix are all within 10,000 ms of it, with no gap before any.
pub spec fn Carrier.has_kept_its_limits(self, timeline: Timeline) -> Bool {
  kept = @last_fix else return timeline.times.size == 0
  timeline.times.size > 0 and every i in 0..timeline.times.size {
    if timeline.times[i] > kept.time_ms {
      timeline.times[i] - kept.time_ms <= 10_000 and not timeline.has_gap_before(i)
    }
  }
}

// Whether the sample's own fields show a hundredth of a knot or more to the east.
spec fn goes_east(sample: Sample) -> Bool {
  heading = sample.heading else return false
  speed = sample.speed else return false
  speed * heading.to_radians().sin() >= 0.01
}

spec fn without_eotvos(sample: Sample, gain: CouplingGain) -> F64 {
  sample.reading + -gain * sample.horizontal * sample.vertical
}
