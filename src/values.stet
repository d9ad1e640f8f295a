// The values that a setup prints, as lines of NAME=value.
//
// A setup's output goes straight to a file, and not through a pipe. So what it has printed
// outlives the wrapper, and a server that it leaves running can go on writing there.
import crc
import io
import system
import tasks
import ./plans { ValueName, max_argument_bytes }
import ./records { Header }
import ./runs { Loss, Values }

const sync_interval = 200ms

const heading = "# A setup's standard output follows."

fn run_heading(header: Header) -> Text { "{heading} Run {header.id}," }

// The file begins with this, unless the setup has opened it again and written over it.
fn first_line(header: Header, index: Size) -> Text { "{run_heading(header)} step {index}.\n" }

fn begins_with(output: io.File, text: Str) -> Bool { output.read_exact(0, text.size) == text.bytes }

pub fn output_path(state: Path) -> Path { "{state}/setup.stdout" }

// Call this before a setup is journaled, so that recovery can't take older output for its own.
pub fn new_output(state: Path, header: Header, index: Size) -> io.File {
  // It has to be a new file, since an earlier setup's server may still have the old one open.
  io.save_private(output_path(state), first_line(header, index))
  io.open_to_write(output_path(state), create: false)
}

// Call this once a setup's end is recorded. A copy of the state folder then has no output in it,
// which would wipe a later setup's if that copied it back.
pub fn remove_output(state: Path) {
  io.remove(output_path(state), durable: false) catch _ {}  // `read` notices such a wipe anyway.
}

// Runs until it's canceled, so that a power cut in a long setup doesn't lose what it printed early.
pub fn keep_synced(output: io.File) {
  while tasks.sleep(sync_interval) is :woke {
    // A failure needn't stop the setup, since its values are journaled when it ends.
    output.sync() catch _ {}
  }
}

// If several values are lost, `loss` has the first in the step's `prints`.
pub data Printed { values: Values = Map(), loss: Loss? = none }

fn all_wiped(names: [ValueName]) -> Printed {
  Printed { loss: names.first().map(name => Loss { name, cause: :wiped }) }
}

// Unless the writer is known to have finished, a last line with no newline doesn't count. It may be
// only the start of a value, as /tmp/ is of /tmp/fixture, and an undo would remove that.
pub fn read(output: io.File, header: Header, index: Size, is_finished: Bool) -> Printed {
  claim if succeeds and result.loss is some(loss) {
    header.plan.steps[index].prints.has(loss.name) and not result.values.has(loss.name)
  }

  names = header.plan.steps[index].prints
  if names.is_empty() { return Printed {} }

  // Another run's output has been copied over this one's, and its values name other fixtures.
  if begins_with(output, heading) and not begins_with(output, run_heading(header)) {
    return all_wiped(names)
  }

  scan(output, names, is_finished, is_wiped: not begins_with(output, first_line(header, index)))
}

fn scan(output: io.File, names: [ValueName], is_finished: Bool, is_wiped: Bool) -> Printed {
  claim if succeeds and result.loss is some(loss) {
    names.has(loss.name) and not result.values.has(loss.name)
  }

  var scanner = Scanner { names }
  output.read_with(max_bytes: output.size(), piece => scanner.add(piece))
  scanner.end_line(is_whole: is_finished)
  name = names.first_where(
    name => not scanner.values.has(name) and (is_wiped or scanner.contradicted.has(name))
  ) else return Printed { values: scanner.values }
  loss = Loss { name, cause: if scanner.contradicted.has(name) { :contradicted } else { :wiped } }
  Printed { values: scanner.values, loss }
}

// Reads the output of a setup that wasn't seen to end.
pub fn salvage(state: Path, header: Header, index: Size) -> Printed {
  names = header.plan.steps[index].prints

  // The file was there when the setup began, so if it's gone, what was in it is lost.
  output = io.open(output_path(state)) catch io.Error { reason: :missing, .. } {
    return all_wiped(names)
  }

  // An older unwind didn't name the run.
  if begins_with(output, "{heading}\n") {
    return scan(output, names, is_finished: false, is_wiped: false)
  }

  read(output, header, index, is_finished: false)
}

// A line that's too long to use is kept as its start, and a checksum of the rest.
data Line { start: List<u8> = [], rest: u32 = 0 }

type Scanner {
  names: [ValueName],
  line: Line = Line {},
  first_lines: Map<ValueName, Line> = Map(),
  values: Values = Map(),
  contradicted: Set<ValueName> = Set(),
}

fn Scanner.add(edit self, piece: [u8]) {
  for at, part in piece.split('\n') {
    if at > 0 { @end_line(is_whole: true) }

    // One more byte shows that the line is too long.
    kept = part.first_items(max_argument_bytes + 1 - @line.start.size)
    @line.start.extend(kept)
    if kept.size < part.size { @line.rest = crc.crc32(@line.rest, part[kept.size..]) }
  }
}

// A line that isn't whole gives no value. But it contradicts one that it can't be the start of.
fn Scanner.end_line(edit self, is_whole: Bool) {
  if @line.start.cut('=') is (printed, some(value))
      and @names.first_where(name => name.bytes == printed) is some(name) {
    if @first_lines.get(name) is some(first) {
      agrees = if is_whole { first == @line } else { first.start.starts_with(@line.start) }
      if not agrees {
        @contradicted.add(name)
        _ = @values.swap_remove(name)
      }
    } else if is_whole {
      @first_lines[name] = @line

      // An empty value is what `echo DIR=$(mktemp -d)` prints if mktemp fails. The others that are
      // refused can't be put in a variable, so with one of them the undo could never start.
      if not value.is_empty() and not value.has(0) and @line.start.size <= max_argument_bytes {
        @values[name] = system.decode_file_name(value)
      }
    }
  }

  @line.start.clear()
  @line.rest = 0
}
