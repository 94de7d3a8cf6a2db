// Reads a sample from a line of seven numbers with commas between them. The three that come from
// the navigation may be left empty.
import ./sample { Acceleration, Heading, Latitude, Reading, Sample, Speed }

pub table BadLine | message: Str {
  too_few_fields  | "it has fewer than 7 fields"
  too_many_fields | "it has more than 7 fields"
  time            | "the timestamp isn't a whole number of milliseconds"
  reading         | "the reading isn't a number from -10000000 to 10000000"
  heading         | "the heading isn't a number from 0 to 360"
  speed           | "the speed isn't a number from 0 to 1000"
  latitude        | "the latitude isn't a number from -90 to 90"
  horizontal      | "the horizontal acceleration isn't a number from -100 to 100"
  vertical        | "the vertical acceleration isn't a number from -100 to 100"
  hidden_text     | "it's a comment with text after a carriage return"
}

const byte_order_mark = "\u{feff}"

// Some programs begin a file with this mark. Files can be joined, so any line may have it.
fn without_mark(line: [u8]) -> [u8] { line.strip_prefix(byte_order_mark) else line }

// A blank line or a single comment isn't a sample, so it's neither accepted nor rejected. Text
// after a carriage return may have been meant as another line, and mustn't vanish with the comment.
pub spec fn is_skipped(line: [u8]) -> Bool {
  has_mark = line.size >= 3 and line[0] == 0xef and line[1] == 0xbb and line[2] == 0xbf
  text = if has_mark { line[3..] } else { line }
  first = text.find_where(byte => not byte.is_space()) else return true
  text[first] == '#' and every at in first..text.size {
    if text[at] == '\r' {
      every later in at..text.size { text[later].is_space() }
    }
  }
}

pub fn is_blank_or_comment(line: [u8]) -> Bool {
  claim result == is_skipped(line)

  text = without_mark(line).trim_start()
  text.is_empty() or (text[0] == '#' and not is_comment_hiding_text(line))
}

fn is_comment_hiding_text(line: [u8]) -> Bool {
  text = without_mark(line).trim_start()
  text.starts_with("#") and text.trim_end().has('\r')
}

pub fn parse_sample(line: [u8]) -> Sample {
  claim never allocates
  claim never frees

  var fields = Fields { rest: without_mark(line) }
  time_ms = fields.next().to_int()
    else fail if is_comment_hiding_text(line) { BadLine.hidden_text } else { BadLine.time }
  sample = Sample {
    time_ms,
    reading: Reading.of(fields.number(:reading)) else fail BadLine.reading,
    heading: fields.optional(:heading).map(given => Heading.of(given) else fail BadLine.heading),
    speed: fields.optional(:speed).map(given => Speed.of(given) else fail BadLine.speed),
    latitude: fields.optional(:latitude)
      .map(given => Latitude.of(given) else fail BadLine.latitude),
    horizontal: Acceleration.of(fields.number(:horizontal)) else fail BadLine.horizontal,
    vertical: Acceleration.of(fields.number(:vertical)) else fail BadLine.vertical,
  }

  if fields.rest is not none { fail BadLine.too_many_fields }
  sample
}

// What's left of a line, which is none once its last field has been read.
type Fields { rest: [u8]? }

fn Fields.next(edit self) -> [u8] {
  text = @rest else fail BadLine.too_few_fields
  (field, rest) = text.cut(',')
  @rest = rest
  field.trim()
}

fn Fields.number(edit self, problem: BadLine) -> F64 { @next().to_float() else fail problem }

fn Fields.optional(edit self, problem: BadLine) -> F64? {
  field = @next()
  if field.is_empty() { return none }
  field.to_float() else fail problem
}
