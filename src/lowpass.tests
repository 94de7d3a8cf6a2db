import math { tau }

type ShortLength = Int where 1 <= it <= 24

fn filtered(length: Length, values: [Gravity]) -> List<Gravity> {
  var filter = LowPass(length)
  values.map(value => filter.push(value))
}

// The plain version's weights. Four dice share out `length - 1` spots as evenly as they can, and a
// weight is the number of ways to throw its position.
fn plain_weights(length: Length) -> List<Int> {
  var highest = [0; 4], weights = List.filled(length, 0)
  for spot in 0..length - 1 { highest[spot % 4] += 1 }
  for a in 0..=highest[0] {
    for b in 0..=highest[1] {
      for c in 0..=highest[2] {
        for d in 0..=highest[3] { weights[a + b + c + d] += 1 }
      }
    }
  }

  weights
}

expect plain_weights(5) == [1, 4, 6, 4, 1]

test "a full window matches a plain weighted mean" (length: ShortLength, pattern: List<Gravity>) {
  values = (pattern + [7]).repeat(length + 1)
  weights = plain_weights(length)
  outputs = filtered(length, values)
  for last in length - 1..values.size {
    var total = 0
    for age, weight in weights { total += weight * values[last - age] }

    // Each of the four stages drops less than 1 nGal.
    expect (outputs[last] * weights.sum() - total).abs() < 4 * weights.sum()
  }
}

test "a spike is felt for exactly the filter's length" {
  length = each(1..=40)
  quiet = List<Gravity>.filled(length, 0)
  outputs = filtered(length, quiet + [max_gravity] + quiet)
  for at, output in outputs { expect (output > 0) == (length <= at < 2 * length) }
}

test "steady gravity comes out unchanged, whatever came before" (
  length: ShortLength,
  before: List<Gravity>,
  steady: Gravity,
) {
  expect filtered(length, before + List.filled(length, steady)).last() == steady
}

test "a long filter lags a ramp by half its length, and forgets it at a restart" {
  length = each(241, 2400, 10_002, 10_003)
  var filter = LowPass(length)
  for at in 0..2 * length {
    output = filter.push(2 * at)
    if at >= length - 1 { expect output == 2 * at - (length - 1) }
  }

  filter.restart()
  for _ in 0..=length { expect filter.push(-max_gravity) == -max_gravity }
}

test "a restart forgets everything" (
  length: ShortLength,
  before: List<Gravity>,
  after: List<Gravity>,
) {
  var filter = LowPass(length)
  for value in before { _ = filter.push(value) }
  filter.restart()
  expect after.map(value => filter.push(value)) == filtered(length, after)
}

test "240 seconds at 1 Hz cut 100,000 mGal of swell to under 1 mGal" {
  period = F64(each(50, 65, 80, 93, 105)) / 10.0
  swell = List<Gravity>.filled_by(600, second => {
    (1e11 * (tau * F64(second) / period).sin()).to_int() else panic("a sine is finite")
  })

  expect filtered(240, swell)[240..].all(output => output.abs() < 1_000_000)
}
