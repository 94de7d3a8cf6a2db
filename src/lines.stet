// Splits a stream into lines, inside one buffer that never grows.

part proofs/lines

// A line is too long if it doesn't fit in the buffer along with its newline.
pub type Line = text([u8]) | too_long

pub spec fn Line.content(self) -> List<u8>? {
  if self is :text(text) { some(text) } else { none }
}

// `bytes[start..end]` has arrived, and hasn't been passed on yet. `is_overlong` says that the
// beginning of the current line was dropped, to make room, and `dropped` is that beginning.
// `arrived` is all the input so far, and `passed` is each line that has been passed on, in full.
pub type Lines {
  bytes: List<u8>,
  start: Size = 0,
  end: Size = 0,
  is_overlong: Bool = false,
  dropped: ProofOnly<List<u8>> = proof_only([]),
  pub readonly arrived: ProofOnly<List<u8>> = proof_only([]),
  pub readonly passed: ProofOnly<List<List<u8>>> = proof_only([]),
} where start <= end <= bytes.size
  // No byte is lost, repeated or moved, and lines are cut at each newline and nowhere else.
  claim @arrived == with_newlines(@passed) + @dropped + @bytes[@start..@end]
  claim every line in @passed { not line.has('\n') }
  claim not @dropped.has('\n')
  claim @bytes.size > 0
  claim if @is_overlong { @dropped.size >= @bytes.size } else { @dropped.size == 0 }

pub spec fn with_newlines(lines: [List<u8>]) -> [u8] { lines.flat_map(line => line + ['\n']) }

pub spec fn Lines.capacity(self) -> Int { @bytes.size }

// What's known of a line that's passed through a buffer: its text, or none if it's too long.
pub spec fn text_of(line: [u8], capacity: Int) -> List<u8>? {
  if line.size < capacity { some(line) } else { none }
}

pub spec fn Lines.texts(self) -> [List<u8>?] { @passed.map(line => text_of(line, @bytes.size)) }

// The input that comes after the lines that have been passed on.
pub spec fn Lines.rest(self) -> [u8] { @dropped + @bytes[@start..@end] }

pub spec fn Lines.has_whole_line(self) -> Bool { @bytes[@start..@end].has('\n') }

pub fn Lines.new(capacity: Size) -> Lines {
  require capacity > 0
  claim result.capacity() == capacity and result.arrived == [] and result.passed == []

  Lines { bytes: List.filled(capacity, 0) }
}

// Has `read` put more input in the free space, and returns its count of bytes, which is 0 at the
// end of the input.
pub fn Lines.refill<E>(edit self, read: fn(edit [u8]) -> Int fails E) -> Int fails E {
  proved require not @has_whole_line()

  kept = @end - @start
  @bytes.copy_items(@start, 0, kept)
  @start = 0
  @end = kept
  if @end == @bytes.size {
    @dropped = proof_only(@dropped + @bytes)
    @is_overlong = true
    @end = 0
  }

  count = read(edit @bytes[@end..])
  @arrived = proof_only(@arrived + @bytes[@end..@end + count])
  @end += count
  count
}

// Whether a line has begun and hasn't ended.
pub fn Lines.is_in_line(self) -> Bool {
  proved require not @has_whole_line()
  claim result == (@rest().size > 0)

  @start < @end or @is_overlong
}

// Passes the next whole line to `handle`, without its newline. Returns false if that line hasn't
// all arrived.
pub fn Lines.next(edit self, handle: fn(Line)) -> Bool {
  claim result == (old self).has_whole_line()
  claim @passed.size == old @passed.size + if result { 1 } else { 0 }
  claim @arrived == old @arrived

  from = @start
  size = @bytes[from..@end].find('\n') else return false
  @start = from + size + 1
  @passed = proof_only(@passed + [@dropped + @bytes[from..from + size]])
  @dropped = proof_only([])
  was_overlong = replace(edit @is_overlong, false)
  handle(if was_overlong { :too_long } else { :text(@bytes[from..from + size]) })
  true
}
