// Reads a file, a terminal or standard input into the caller's buffer. It calls the ports itself,
// since `io.Reader` has a buffer that grows, and `File.read_at` holds back a pipe's samples until
// it can fill the caller's.
import exec { Exec }
import io
import net { Conn, Net }
import system { Disk, FsError, Stat }

// `Net.read` frees a buffer of 4 KB or more during a pause, so this has to be smaller.
const terminal_bytes = 2048

type Source = standard | file(file: io.File, offset: Size) | terminal(NamedTerminal)

// A serial port or another terminal. It's read as a stream, which waits for input. Read as a file,
// one that's set to `min 0 time 0` would seem to end at each pause.
type NamedTerminal { file: io.File, stream: Conn, buffer: List<u8> }

// `received` is every byte that has been read.
pub type Input { source: Source, pub readonly received: ProofOnly<List<u8>> = proof_only([]) }

pub fn Input.open(path: Path?) -> Input {
  claim if succeeds { result.received == [] }

  Input { source: if path is some(named) { Source.open(named) } else { :standard } }
}

fn Source.open(path: Path) -> Source {
  file = io.open(path)
  if file.stat().kind is not :char_device { return :file(file, 0) }

  // A terminal has to be read as a stream, and for want of std/serial, `Exec` makes one from the
  // open file. No program is run. Stet calls direct use of `Exec` experimental, so after an upgrade
  // run test/port.py, which covers this call and `Exec.modes` below.
  bytes_read_so_far = 0
  match Exec.from_file(file.handle, bytes_read_so_far) {
    :ok(stream) => {
      var buffer = List<u8>()
      buffer.reserve(terminal_bytes)
      :terminal(NamedTerminal { file, stream, buffer })
    }
    :failed(:invalid) => :file(file, 0)  // It's some other device, such as /dev/null.
    :failed(reason) => fail file.error(reason)
  }
}

// Whether standard output or standard error goes to the file that's being read. That would damage
// it, and each report that was read back would cause another. A terminal or a socket may be both.
pub fn Input.is_an_output(self) -> Bool {
  // `Stdin.stat_file` won't do, since it doesn't describe a file that's been partly read.
  found = match @source {
    :standard => stat_stream("/dev/stdin")
    :file(file, _) => some(file.stat())
    :terminal(_) => none
  }

  input = found else return false
  input.kind is :file and (leads_to("/dev/stdout", input) or leads_to("/dev/stderr", input))
}

fn leads_to(stream: Path, file: Stat) -> Bool {
  stat_stream(stream) is some(stat) and stat.is_same_file(file)
}

// Not every system can say where a stream leads, and that's no reason to refuse a run.
fn stat_stream(stream: Path) -> Stat? {
  io.stat(stream) catch _ { none }
}

// Waits for some input, and returns its count of bytes, which is 0 at the end.
pub fn Input.read(edit self, edit into: [u8]) -> Int {
  claim if succeeds {
    0 <= result <= into.size and @received == old @received + into[..result]
  }

  claim if fails { @received == old @received }

  count = @source.read(edit into)
  @received = proof_only(@received + into[..count])
  count
}

fn Source.read(edit self, edit into: [u8]) -> Int {
  answer = match edit self {
    :standard => Stdin.read_into(edit into)
    :file(file, offset) => read_file(file, edit offset, edit into)
    :terminal(terminal) => terminal.read(edit into)
  }

  match answer {
    :ok(count) => count
    :closed => 0
    :failed(reason) => fail @error(reason)
    :canceled => fail @error(:canceled)
    :timed_out => fail @error(:busy)
    :malformed => fail @error(:other)
  }
}

fn Source.error(self, reason: FsError) -> io.Error {
  match self {
    :standard => io.Error { path: "standard input", reason }
    :file(file, _) => file.error(reason)
    :terminal(terminal) => terminal.file.error(reason)
  }
}

// Each port has a type of its own for its answers. The other two sources pass theirs on in standard
// input's, so that `Source.read` alone decides what they mean.
type Answer = Stdin.read_into

fn read_file(file: io.File, edit offset: Size, edit into: [u8]) -> Answer {
  match Disk.read_at_yielding(file.handle, offset, edit into) {
    :ok(0) => :closed
    :ok(count) => {
      offset += count
      :ok(count)
    }
    :failed(reason) => :failed(reason)
    :canceled => :canceled
    :timed_out => :timed_out
    :malformed => :malformed
  }
}

fn NamedTerminal.read(edit self, edit into: [u8]) -> Answer {
  @buffer.clear()
  match Net.read(@stream, edit @buffer, min(into.size, terminal_bytes)) {
    :ok(count) => {
      into[..count].copy_from(@buffer)
      :ok(count)
    }

    // Both Ctrl-D and a hang-up close the stream, but after a hang-up the terminal doesn't answer.
    :closed => if Exec.modes(@stream) is :ok(_) { :closed } else { :failed(:other) }
    :canceled => :canceled
    :timed_out => :timed_out
    :malformed => :malformed
  }
}
