// Reads a file or standard input straight into the caller's buffer. It calls the ports itself,
// since `io.Reader` has a buffer that grows, and `File.read_at` holds back a pipe's samples until
// it can fill the caller's.
import io
import system { Disk, FsError, Stat }

type Source = standard | file(file: io.File, offset: Size)

// `received` is every byte that has been read.
pub type Input { source: Source, pub readonly received: ProofOnly<List<u8>> = proof_only([]) }

pub fn Input.open(path: Path?) -> Input {
  claim if succeeds { result.received == [] }

  Input { source: if path is some(named) { :file(io.open(named), 0) } else { :standard } }
}

// Whether standard output or standard error goes to the file that's being read. That would damage
// it, and each report that was read back would cause another. A terminal or a socket may be both.
pub fn Input.is_an_output(self) -> Bool {
  // `Stdin.stat_file` won't do, since it doesn't describe a file that's been partly read.
  found = if @source is :file(file, _) { some(file.stat()) } else { stat_stream("/dev/stdin") }
  input = found else return false
  input.kind is :file and (leads_to("/dev/stdout", input) or leads_to("/dev/stderr", input))
}

fn leads_to(stream: Path, file: Stat) -> Bool {
  stat_stream(stream) is some(stat) and stat.is_same_file(file)
}

// Not every system can say where a stream leads, and that's no reason to refuse a run.
fn stat_stream(stream: Path) -> Stat? {
  io.stat(stream) catch _ { none }
}

// Waits for some input, and returns its count of bytes, which is 0 at the end.
pub fn Input.read(edit self, edit into: [u8]) -> Int {
  claim if succeeds {
    0 <= result <= into.size and @received == old @received + into[..result]
  }

  claim if fails { @received == old @received }

  count = @source.read(edit into)
  @received = proof_only(@received + into[..count])
  count
}

fn Source.read(edit self, edit into: [u8]) -> Int {
  match edit self {
    :standard => read_standard_input(edit into)
    :file(file, offset) => {
      count = read_file(file, offset, edit into)
      offset += count
      count
    }
  }
}

fn read_standard_input(edit into: [u8]) -> Int {
  reason: FsError = match Stdin.read_into(edit into) {
    :ok(count) => return count
    :closed => return 0
    :failed(reason) => reason
    :canceled => :canceled
    :timed_out => :busy
    :malformed => :other
  }

  fail io.Error { path: "standard input", reason }
}

fn read_file(file: io.File, offset: Size, edit into: [u8]) -> Int {
  reason: FsError = match Disk.read_at_yielding(file.handle, offset, edit into) {
    :ok(count) => return count
    :failed(reason) => reason
    :canceled => :canceled
    :timed_out => :busy
    :malformed => :other
  }

  fail file.error(reason)
}
