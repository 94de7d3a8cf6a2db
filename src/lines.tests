type Small = Int where 1 <= it <= 9

table Symbol | byte: u8 {
  a          | 'a'
  b          | 'b'
  newline    | '\n'
}

fn shown(line: Line) -> Text {
  match line {
    :text(text) => text.utf8_lossy()
    :too_long => "too long"
  }
}

// The input arrives in pieces of at most `piece` bytes.
fn split(input: [u8], capacity: Small, piece: Small) -> List<Text> {
  var lines = Lines(capacity), found = List<Text>(), at = 0
  loop {
    count = lines.refill((edit space) => {
      size = min(min(piece, space.size), input.size - at)
      space[..size].copy_from(input[at..at + size])
      size
    })

    at += count
    while lines.next(line => found.push(shown(line))) {}
    if count == 0 {
      if lines.is_in_line() { found.push("unfinished") }
      return found
    }
  }
}

expect split("ab\n\ncd", 4, 3) == ["ab", "", "unfinished"]
expect split("abc\nabcd\nabcdefghijk\na\n", 4, 9) == ["abc", "too long", "too long", "a"]
expect split("abcd\n", 4, 1) == ["too long"]
expect split("abcd", 4, 1) == ["unfinished"]

test "the lines don't depend on how the input arrives" (
  symbols: List<Symbol>,
  capacity: Small,
  piece: Small,
) {
  input = symbols.map(symbol => symbol.byte)
  var expected: List<Text> = input.lines().map(line => {
    if line.size < capacity { line.utf8_lossy() } else { "too long" }
  })

  if input.last() is some(byte) and byte != '\n' { expected[expected.size - 1] = "unfinished" }
  expect split(input, capacity, piece) == expected
}
