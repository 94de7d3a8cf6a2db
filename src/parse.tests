test "each field goes in its place, with spaces or a carriage return around it" {
  expect parse_sample("1700000000123, 980123.456,90,10.5 ,-45,0.25,-1e-2\r") == Sample {
    time_ms: 1_700_000_000_123,
    reading: 980123.456,
    heading: 90.0,
    speed: 10.5,
    latitude: -45.0,
    horizontal: 0.25,
    vertical: -0.01,
  }
}

test "any sample reads back as it was written" (sample: Sample) {
  navigation =
    "{field_text(sample.heading)},{field_text(sample.speed)},{field_text(sample.latitude)}"
  line = "{sample.time_ms},{sample.reading},{navigation},{sample.horizontal},{sample.vertical}"
  expect parse_sample(line) == sample
}

fn field_text(number: F64?) -> Text {
  if number is some(given) { "{given}" } else { "" }
}

test "a sample lacks a fix if any of its three fields is empty or white space" {
  blank = each("", " ", " \t\r")
  navigation = each(
    "{blank},4,5",
    "3,{blank},5",
    "3,4,{blank}",
    "3,{blank},{blank}",
    "{blank},{blank},{blank}",
  )

  expect parse_sample("1,2,{navigation},6,7").fix() is none
}

test "without a fix, what's given is still checked, and the other fields are still required" {
  expect parse_sample("1,2,{each("361", "x", "nan", "-")},,,6,7") fails :heading
  expect parse_sample("1,2,,{each("-1", "x", "nan", "-")},,6,7") fails :speed
  expect parse_sample("1,2,,,{each("91", "x", "nan", "-")},6,7") fails :latitude
  expect parse_sample(",2,,,,6,7") fails :time
  expect parse_sample("1,,,,,6,7") fails :reading
  expect parse_sample("1,2,,,,,7") fails :horizontal
  expect parse_sample("1,2,,,,6,") fails :vertical
  expect parse_sample(each("1,2,", "1,2,,,6,7")) fails :too_few_fields
  expect parse_sample("1,2,,,,6,7,") fails :too_many_fields
}

test "there have to be seven fields" {
  expect parse_sample("1,2,3,4,5,6") fails :too_few_fields
  expect parse_sample("1,2,3,4,5,6,7,") fails :too_many_fields
  expect parse_sample("1,2,3,4,5,6,7,8") fails :too_many_fields
}

test "the timestamp has to be an integer" {
  time = each("", "1.5", "1e3", "noon", "9223372036854775808")
  expect parse_sample("{time},2,3,4,5,6,7") fails :time
}

test "only a finite number is a number" {
  reading = each("", "nan", "inf", "1e999", "1.2.3", "-", ".", "1 2", "0x10", "--1", "1-")
  expect parse_sample("1,{reading},3,4,5,6,7") fails :reading
}

test "each range includes its ends, and nothing beyond" {
  expect parse_sample("1,-10000000,0,0,-90,-100,-100").latitude == -90.0
  expect parse_sample("1,10000000,360,1000,90,100,100").latitude == 90.0
  expect parse_sample("1,{each("-10000000.1", "10000000.1")},3,4,5,6,7") fails :reading
  expect parse_sample("1,2,{each("-0.1", "360.1")},4,5,6,7") fails :heading
  expect parse_sample("1,2,3,{each("-0.1", "1000.1")},5,6,7") fails :speed
  expect parse_sample("1,2,3,4,{each("-90.1", "90.1")},6,7") fails :latitude
  expect parse_sample("1,2,3,4,5,{each("-100.1", "100.1")},7") fails :horizontal
  expect parse_sample("1,2,3,4,5,6,{each("-100.1", "100.1")}") fails :vertical
}

test "blank lines and comments" {
  expect is_blank_or_comment(each("", " \t", "\r", "# line 12", "  #"))
  expect not is_blank_or_comment("1,2,3,4,5,6,7 # late")
}

test "only white space may follow a comment's carriage return" {
  expect is_blank_or_comment(each("# a\r", "# a\r\r \t", "\r# a"))
  line = each("#\rb", "# a\r b", "# a\r\rb\r", "# a\r# b", " \r# a\r\u{feff}")
  expect not is_blank_or_comment(line)
  expect parse_sample(line) fails :hidden_text
}
