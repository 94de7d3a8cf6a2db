// The lines that standard error gets during a run: the report of a rejection, the report of a hole
// or a gap, and the warning about `--rate`. Each `_text` function says what its writer has to add.
import ./carry { NavigationField }
import ./output { Output }
import ./parse { BadLine }
import ./timeline { Lapse, StepRules }

pub type Rejection =
  | unreadable(Str)
  | lacks_fix(first_empty: NavigationField)
  | not_later(time_ms: Int, previous_ms: Int)

// Why a line's newline never came.
pub table Cutoff | message: Str {
  ended          | "it has no newline at its end"
  stopped        | "reading stopped before its end"
}

// An empty field that can't be carried is reported in the same words as one that isn't a number.
table empty_field_message(field: NavigationField) -> Str {
  :heading  => BadLine.heading.message
  :speed    => BadLine.speed.message
  :latitude => BadLine.latitude.message
}

pub spec fn rejection_text(line_number: Int, rejection: Rejection) -> [u8] {
  "gravfilter: rejected line {line_number}: " + match rejection {
    :unreadable(reason) => "{reason}\n"
    :lacks_fix(field) => "{empty_field_message(field)}\n"
    :not_later(time_ms, previous_ms) => "timestamp {time_ms} isn't later than {previous_ms}\n"
  }
}

pub fn write_rejection(edit output: Output, line_number: Int, rejection: Rejection) {
  claim output.extends(old output, rejection_text(line_number, rejection))

  output.add("gravfilter: rejected line ")
  output.add_int(line_number)
  output.add(": ")
  match rejection {
    :unreadable(reason) => output.add(reason)
    :lacks_fix(field) => output.add(empty_field_message(field))
    :not_later(time_ms, previous_ms) => {
      output.add("timestamp ")
      output.add_int(time_ms)
      output.add(" isn't later than ")
      output.add_int(previous_ms)
    }
  }

  output.add("\n")
}

// The report that a step draws, which is empty unless it's a hole or a gap and `--bridge` is set.
pub spec fn lapse_text(line_number: Int, rules: StepRules, start_ms: Int, end_ms: Int) -> [u8] {
  most = rules.bridge else return []
  lost = rules.lost(end_ms - start_ms)
  if end_ms - start_ms > rules.max_gap_ms {
    "gravfilter: line {line_number}: gap between {start_ms} and {end_ms}\n"
  } else if lost > most {
    "gravfilter: line {line_number}: lost {lost} between {start_ms} and {end_ms}, not filled\n"
  } else if lost > 0 {
    "gravfilter: line {line_number}: lost {lost} between {start_ms} and {end_ms}, filled\n"
  } else {
    []
  }
}

pub fn write_lapse(
  edit output: Output,
  line_number: Int,
  rules: StepRules,
  lapse: Lapse,
  end_ms: Int,
) {
  proved require rules.describes(lapse, lapse.start_ms, end_ms)
  claim output.extends(old output, lapse_text(line_number, rules, lapse.start_ms, end_ms))

  if rules.bridge is none { return }
  begin_remark(edit output, line_number)
  match lapse.kind {
    :gap => output.add("gap")
    :filled(lost) => write_lost(edit output, lost)
    :unfilled(lost) => write_lost(edit output, lost)
  }

  output.add(" between ")
  output.add_int(lapse.start_ms)
  output.add(" and ")
  output.add_int(end_ms)
  output.add(match lapse.kind {
    :gap => "\n"
    :filled(_) => ", filled\n"
    :unfilled(_) => ", not filled\n"
  })
}

fn write_lost(edit output: Output, lost: Int) {
  output.add("lost ")
  output.add_int(lost)
}

pub spec fn warning_text(line_number: Int) -> [u8] {
  "gravfilter: line {line_number}: the timestamps don't match --rate\n"
}

pub fn write_warning(edit output: Output, line_number: Int) {
  claim output.extends(old output, warning_text(line_number))

  begin_remark(edit output, line_number)
  output.add("the timestamps don't match --rate\n")
}

// Begins a report about a line that was accepted.
fn begin_remark(edit output: Output, line_number: Int) {
  output.add("gravfilter: line ")
  output.add_int(line_number)
  output.add(": ")
}
