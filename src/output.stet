// Text that's waiting to be written, in a buffer that never grows. Callers check `room` first.
import ./sample { Gravity }

// `added` is all the text so far, and `cleared` is the part of it that's no longer pending.
pub type Output {
  bytes: List<u8>,
  size: Size = 0,
  pub readonly added: ProofOnly<List<u8>> = proof_only([]),
  pub readonly cleared: ProofOnly<List<u8>> = proof_only([]),
} where size <= bytes.size
  claim @added == @cleared + @bytes[..@size]

pub fn Output.new(capacity: Size) -> Output {
  claim result.added == [] and result.room() == capacity

  Output { bytes: List.filled(capacity, 0) }
}

pub fn Output.room(self) -> Size { @bytes.size - @size }
pub fn Output.pending(self) -> [u8] { @bytes[..@size] }

pub fn Output.clear(edit self) {
  claim @added == old @added and @cleared == @added

  @size = 0
  @cleared = proof_only(@added)
}

// Whether this is `earlier` with just `text` added.
pub spec fn Output.extends(self, earlier: Output, text: [u8]) -> Bool {
  @added == earlier.added + text and @cleared == earlier.cleared
}

pub fn Output.add(edit self, text: [u8]) {
  require text.size <= @room()
  claim @extends(old self, text)

  @bytes[@size..@size + text.size].copy_from(text)
  @size += text.size
  @added = proof_only(@added + text)
}

fn Output.push(edit self, byte: u8) {
  claim @extends(old self, [byte])

  @bytes[@size] = byte
  @size += 1
  @added = proof_only(@added + [byte])
}

pub fn Output.add_int(edit self, number: Int) {
  claim @extends(old self, signed_decimal(number))

  // Proofs can't follow `write_digits`, so this finds the digits itself, from the last.
  var digits = [u8(0); 20], start = 19, rest = u64(i128(number).abs())
  spec whole = decimal(rest)
  while rest >= 10 {
    invariant 0 <= start <= 19 and whole == decimal(rest) + digits[start + 1..]

    digits[start] = '0' + u8(rest % 10)
    start -= 1
    rest /= 10
  }

  digits[start] = '0' + u8(rest)
  if number < 0 { @push('-') }
  @add(digits[start..])
}

// Gravity in mGal, with three places. A half rounds away from zero, and zero has no sign.
pub spec fn mgal_text(gravity: Int) -> [u8] {
  microgal = gravity.abs() / 1000 + if gravity.abs() % 1000 >= 500 { 1 } else { 0 }
  sign = if gravity <= -500 { "-" } else { "" }
  places = "{microgal % 1000 / 100}{microgal % 100 / 10}{microgal % 10}"
  "{sign}{microgal / 1000}.{places}"
}

pub fn Output.add_mgal(edit self, gravity: Gravity) {
  claim @extends(old self, mgal_text(gravity))

  microgal = (gravity.abs() + 500) / 1000
  if gravity < 0 and microgal > 0 { @push('-') }
  @add_int(microgal / 1000)
  @push('.')
  for place in [100, 10, 1] { @push('0' + u8(microgal / place % 10)) }
}
