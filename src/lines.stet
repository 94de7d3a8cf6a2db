// Splits a stream into lines, inside one buffer that never grows.

// A line is too long if it doesn't fit in the buffer along with its newline.
pub type Line = text([u8]) | too_long

// `bytes[start..end]` has arrived, and hasn't been passed on yet. `is_overlong` says that the
// beginning of the current line was dropped, to make room.
pub type Lines { bytes: List<u8>, start: Size = 0, end: Size = 0, is_overlong: Bool = false }
  where start <= end <= bytes.size

pub fn Lines.new(capacity: Size) -> Lines {
  require capacity > 0

  Lines { bytes: List.filled(capacity, 0) }
}

// Has `read` put more input in the free space, and returns its count of bytes, which is 0 at the
// end of the input. Only call this once `next` has returned false.
pub fn Lines.refill<E>(edit self, read: fn(edit [u8]) -> Int fails E) -> Int fails E {
  kept = @end - @start
  @bytes.copy_items(@start, 0, kept)
  @start = 0
  @end = kept
  if @end == @bytes.size {
    @is_overlong = true
    @end = 0
  }

  count = read(edit @bytes[@end..])
  @end += count
  count
}

// Whether a line has begun and hasn't ended. Only call this once `next` has returned false.
pub fn Lines.is_in_line(self) -> Bool { @start < @end or @is_overlong }

// Passes the next whole line to `handle`, without its newline. Returns false if that line hasn't
// all arrived.
pub fn Lines.next(edit self, handle: fn(Line)) -> Bool {
  from = @start
  size = @bytes[from..@end].find('\n') else return false
  @start = from + size + 1
  was_overlong = replace(edit @is_overlong, false)
  handle(if was_overlong { :too_long } else { :text(@bytes[from..from + size]) })
  true
}

// Ends the last line, if the input didn't.
pub fn Lines.finish(edit self) {
  if not @is_in_line() { return }
  _ = @refill((edit space) => {
    space[0] = '\n'
    1
  })
}
