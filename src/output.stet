// Text that's waiting to be written, in a buffer that never grows. Callers check `room` first.
import ./sample { Gravity }

pub type Output { bytes: List<u8>, size: Size = 0 } where size <= bytes.size

pub fn Output.new(capacity: Size) -> Output { Output { bytes: List.filled(capacity, 0) } }

pub fn Output.room(self) -> Size { @bytes.size - @size }
pub fn Output.pending(self) -> [u8] { @bytes[..@size] }
pub fn Output.clear(edit self) { @size = 0 }

pub fn Output.add(edit self, text: [u8]) {
  require text.size <= @room()

  @bytes[@size..@size + text.size].copy_from(text)
  @size += text.size
}

fn Output.push(edit self, byte: u8) {
  @bytes[@size] = byte
  @size += 1
}

pub fn Output.add_int(edit self, number: Int) { number.write_digits(10, digit => @push(digit)) }

// Adds gravity in mGal, with three places. A half rounds away from zero, and zero has no sign.
pub fn Output.add_mgal(edit self, gravity: Gravity) {
  microgal = (gravity.abs() + 500) / 1000
  if gravity < 0 and microgal > 0 { @push('-') }
  @add_int(microgal / 1000)
  @push('.')
  for place in [100, 10, 1] { @push('0' + u8(microgal / place % 10)) }
}
