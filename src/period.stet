// The sample rate, and the period that it gives, which is 1000 / rate ms.
//
// A period is seldom a whole number of milliseconds, so times are compared with it in ticks. A tick
// is a millionth of a period. A rate's units are mHz, so a millisecond is exactly `rate.units`
// ticks, and nothing has to be rounded.

// Timestamps are whole milliseconds and have to rise, so no stream is faster than 1000 Hz.
pub type Hertz = Decimal(3)
pub type Rate = Hertz where 0 < it <= 1000

pub const period_ticks = 1_000_000
pub const half_period_ticks = period_ticks / 2

pub fn to_ticks(ms: i128, rate: Rate) -> i128 { ms * rate.units }

// The time that `count` periods last, rounded down.
pub fn duration_ms(count: Size, rate: Rate) -> Int { count * period_ticks / rate.units }

// The longest step between samples that come on time, which is the period rounded up.
pub fn longest_step_ms(rate: Rate) -> Int { Int(period_ticks).ceil_div(rate.units) }

// The rest is for claims. It shares no constant or function with the code above, which it checks.

pub spec fn ticks_in_ms(ms: Int, rate: Rate) -> Int { ms * rate.units }
pub spec fn ticks_in_periods(count: Int) -> Int { count * 1_000_000 }

// Whether samples that come on time can be this far apart, once their timestamps are rounded. That
// means less than 1 ms from the period, on either side.
pub spec fn is_on_time(step_ms: Int, rate: Rate) -> Bool {
  (ticks_in_ms(step_ms, rate) - ticks_in_periods(1)).abs() < ticks_in_ms(1, rate)
}

// Whether the step is longer than any that's on time.
pub spec fn is_late(step_ms: Int, rate: Rate) -> Bool {
  ticks_in_ms(step_ms, rate) > ticks_in_periods(1) and not is_on_time(step_ms, rate)
}
