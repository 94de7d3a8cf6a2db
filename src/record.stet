// The line that standard output gets for each accepted sample.
import ./output { Output, mgal_text }
import ./sample { Gravity }
import ./timeline { Flag }

pub data Record { time_ms: Int, corrected: Gravity, filtered: Gravity, flag: Flag }

pub spec fn record_text(record: Record) -> [u8] {
  flag = record.flag.name
  "{record.time_ms}," + mgal_text(record.corrected) + "," + mgal_text(record.filtered) + ",{flag}\n"
}

// This is too long to be inlined unasked, which would slow a replay down.
pub inline fn write_record(edit output: Output, record: Record) {
  claim output.extends(old output, record_text(record))

  output.add_int(record.time_ms)
  output.add(",")
  output.add_mgal(record.corrected)
  output.add(",")
  output.add_mgal(record.filtered)
  output.add(match record.flag {
    :invalid => ",invalid\n"
    :suspect => ",suspect\n"
    :valid => ",valid\n"
  })
}
