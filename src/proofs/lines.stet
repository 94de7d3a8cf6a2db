// Shows that the lines which are passed on are the ones that splitting the whole input would give.
part of lines

proof fn parts_of_lines(lines: [List<u8>], rest: [u8]) {
  require every line in lines { not line.has('\n') }
  claim (with_newlines(lines) + rest).parts('\n') == lines + rest.parts('\n')

  if lines.size > 0 {
    after = with_newlines(lines[1..]) + rest
    prove with_newlines(lines) + rest == lines[0] + ['\n'] + after
    parts_of_lines(lines[1..], rest)
  }
}

pub proof fn splits_at_newlines(lines: Lines) {
  claim lines.arrived.parts('\n') == lines.passed + lines.rest().parts('\n')
  claim if not lines.has_whole_line() { lines.arrived.parts('\n') == lines.passed + [lines.rest()] }

  parts_of_lines(lines.passed, lines.rest())
}
