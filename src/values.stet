// The values that a setup prints, as lines of NAME=value.
//
// A setup's output goes straight to a file, and not through a pipe. So what it has printed
// outlives the wrapper, and a server that it leaves running can go on writing there.
import io
import system
import tasks
import ./plans { ValueName, max_argument_bytes }
import ./runs { Values }

const sync_interval = 200ms

// The file begins with this, unless the setup has opened it again and written over it.
const first_line = "# A setup's standard output follows.\n"

pub fn output_path(state: Path) -> Path { "{state}/setup.stdout" }

// Call this before a setup is journaled, so that recovery can't take older output for its own.
pub fn new_output(state: Path) -> io.File {
  // It has to be a new file, since an earlier setup's server may still have the old one open.
  io.save_private(output_path(state), first_line)
  io.open_to_write(output_path(state), create: false)
}

// Runs until it's canceled, so that a power cut in a long setup doesn't lose what it printed early.
pub fn keep_synced(output: io.File) {
  while tasks.sleep(sync_interval) is :woke {
    // A failure needn't stop the setup, since its values are journaled when it ends.
    output.sync() catch _ {}
  }
}

// `lost` is the first missing name, if the setup may have printed it and then wiped it.
pub data Printed { values: Values = Map(), lost: ValueName? = none }

// Unless the writer is known to have finished, a last line with no newline doesn't count. It may be
// only the start of a value, as /tmp/ is of /tmp/fixture, and an undo would remove that.
pub fn read(output: io.File, names: [ValueName], is_finished: Bool) -> Printed {
  var scanner = Scanner { names }
  if not names.is_empty() {
    output.read_with(max_bytes: output.size(), piece => scanner.add(piece))
  }

  if is_finished { scanner.end_line() }
  var printed = Printed { values: scanner.values }
  if names.first_where(name => not printed.values.has(name)) is some(missing)
      and output.read_exact(0, first_line.size) != first_line.bytes {
    printed.lost = missing
  }

  printed
}

// Reads the output of a setup that wasn't seen to end.
pub fn salvage(state: Path, names: [ValueName]) -> Printed {
  // The file was there when the setup began, so if it's gone, what was in it is lost.
  output = io.open(output_path(state)) catch io.Error { reason: :missing, .. } {
    return Printed { lost: names.first() }
  }

  read(output, names, is_finished: false)
}

type Scanner { names: [ValueName], line: List<u8> = [], values: Values = Map() }

fn Scanner.add(edit self, piece: [u8]) {
  for byte in piece {
    if byte == '\n' {
      @end_line()
    } else if @line.size <= max_argument_bytes {  // One more shows that the line is too long.
      @line.push(byte)
    }
  }
}

fn Scanner.end_line(edit self) {
  if @line.cut('=') is (printed, some(value))
      and @names.first_where(name => name.bytes == printed) is some(name) {
    // An empty value is what `echo DIR=$(mktemp -d)` prints if mktemp fails. The others that are
    // refused can't be put in a variable, so with one of them the undo could never start.
    if value.is_empty() or value.has(0) or @line.size > max_argument_bytes {
      _ = @values.swap_remove(name)
    } else {
      @values[name] = system.decode_file_name(value)
    }
  }

  @line.clear()
}
