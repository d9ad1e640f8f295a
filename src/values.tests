import clock { FakeRandom }
import system { FakeDisk }

with Fs, Disk, FileInfo, FileControl = FakeDisk.new(), Random = FakeRandom.new()

const names: List<ValueName> = ["DIR", "PORT"]

fn scan(pieces: [[u8]]) -> Values {
  var scanner = Scanner { names }
  for piece in pieces { scanner.add(piece) }
  scanner.values
}

test "each promised name gets its whole line, however the output is split" {
  output = "starting\nDIR=a b=c\nPATH=/x\nDIR=a b=c\n PORT=1\nPORT=80".bytes
  at = each(0..=output.size)
  expect scan([output[..at], output[at..]]) == Map.of_pairs([("DIR", "a b=c")])
}

test "a value that's empty, or that no variable can hold, isn't taken" {
  longest = "x".repeat(max_argument_bytes - "DIR=".size)
  expect scan(["DIR={longest}\n"]).get("DIR") == longest
  expect scan(["DIR={longest}x\n"]).is_empty()
  expect scan(["DIR=old\nDIR=\n"]).is_empty()
  expect scan(["DIR=a", [0], "\n"]).is_empty()
}

test "one that isn't taken still contradicts any other, however late they differ" {
  long = "x".repeat(max_argument_bytes)
  candidates: List<Text> = ["", "a", "a\u{0}", "{long}1", "{long}2"]
  (first, second) = (candidates[each(0..5)], candidates[each(0..5)])
  found = read_back("DIR={first}\nDIR={second}\n", is_finished: true)
  expect found.is_contradicted == (first != second) and (found.lost == "DIR") == (first != second)
}

table Fragment | text: Str {
  dir          | "DIR="
  port         | "PORT="
  name         | "DIR"
  word         | "a"
  equals       | "="
  space        | " "
  newline      | "\n"
}

// Returns what's found in a setup's output.
fn read_back(output: [u8], is_finished: Bool) -> Printed {
  file = new_output(".")
  file.add(output)
  read(file, names, is_finished)
}

test "the values and losses match a plain reading of the output" (fragments: List<Fragment>) {
  output = fragments.map(fragment => Text(fragment.text)).join("")
  found = read_back(output, is_finished: true)
  var contradicted = List<Text>()
  for name in names {
    printed = Set.of(output.lines().filter_map(line => copy line.strip_prefix("{name}="))).keys()
    if printed.size > 1 { contradicted.push(name) }
    expect found.values.get(name) == if printed is [only] and only != "" { only } else { none }
  }

  expect found.lost == contradicted.first() and found.values.keys().all(name => names.has(name))
}

test "wherever the output is cut off, no value is taken that a line is seen to contradict" (
  fragments: List<Fragment>,
) {
  output = "DIR=a a\n" + fragments.map(fragment => Text(fragment.text)).join("")
  lines = output.split('\n').list()
  var is_contradicted = false
  for at, line in lines {
    may_go_on_to_agree = at == lines.size - 1 and "DIR=a a".starts_with(line)
    if line.starts_with("DIR=") and line != "DIR=a a" and not may_go_on_to_agree {
      is_contradicted = true
    }
  }

  found = read_back(output, is_finished: false)
  expect found.values.get("DIR") == if is_contradicted { none } else { "a a" }
  expect (found.lost == "DIR") == is_contradicted
}
