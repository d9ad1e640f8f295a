import clock { FakeRandom }
import system { FakeDisk }
import ./samples

with Fs, Disk, FileInfo, FileControl = FakeDisk.new(), Random = FakeRandom.new()

const names: List<ValueName> = ["DIR", "PORT"]

fn header(id: Str = "one") -> Header {
  var plan = samples.plan()
  plan.steps[0].prints = names
  Header { id, folder: "/work", plan }
}

fn values_in(pieces: [[u8]]) -> Values {
  var scanner = Scanner { names }
  for piece in pieces { scanner.add(piece) }
  scanner.values
}

test "each promised name gets its whole line, however the output is split" {
  output = "starting\nDIR=a b=c\nPATH=/x\nDIR=a b=c\n PORT=1\nPORT=80".bytes
  at = each(0..=output.size)
  expect values_in([output[..at], output[at..]]) == Map.of_pairs([("DIR", "a b=c")])
}

test "a value that's empty, or that no variable can hold, isn't taken" {
  longest = "x".repeat(max_argument_bytes - "DIR=".size)
  expect values_in(["DIR={longest}\n"]).get("DIR") == longest
  expect values_in(["DIR={longest}x\n"]).is_empty()
  expect values_in(["DIR=old\nDIR=\n"]).is_empty()
  expect values_in(["DIR=a", [0], "\n"]).is_empty()
}

test "one that isn't taken still contradicts any other, however late they differ" {
  long = "x".repeat(max_argument_bytes)
  candidates: List<Text> = ["", "a", "a\u{0}", "{long}1", "{long}2"]
  (first, second) = (candidates[each(0..5)], candidates[each(0..5)])
  found = read_back("DIR={first}\nDIR={second}\n", is_finished: true)
  expect found.loss
    == if first != second { Loss { name: "DIR", cause: :contradicted } } else { none }
}

table Fragment | text: Str {
  dir          | "DIR="
  port         | "PORT="
  name         | "DIR"
  word         | "a"
  equals       | "="
  space        | " "
  newline      | "\n"
}

// Returns what's found in a setup's output.
fn read_back(output: [u8], is_finished: Bool) -> Printed {
  file = new_output(".", header(), 0)
  file.add(output)
  read(file, header(), 0, is_finished)
}

test "the values and losses match a plain reading of the output" (fragments: List<Fragment>) {
  output = fragments.map(fragment => Text(fragment.text)).join("")
  found = read_back(output, is_finished: true)
  var contradicted = List<Text>()
  for name in names {
    printed = Set.of(output.lines().filter_map(line => copy line.strip_prefix("{name}="))).keys()
    if printed.size > 1 { contradicted.push(name) }
    expect found.values.get(name) == if printed is [only] and only != "" { only } else { none }
  }

  expect found.loss?.name == contradicted.first()
    and found.values.keys().all(name => names.has(name))
}

test "wherever the output is cut off, no value is taken that a line is seen to contradict" (
  fragments: List<Fragment>,
) {
  output = "DIR=a a\n" + fragments.map(fragment => Text(fragment.text)).join("")
  lines = output.split('\n').list()
  var is_contradicted = false
  for at, line in lines {
    may_go_on_to_agree = at == lines.size - 1 and "DIR=a a".starts_with(line)
    if line.starts_with("DIR=") and line != "DIR=a a" and not may_go_on_to_agree {
      is_contradicted = true
    }
  }

  found = read_back(output, is_finished: false)
  expect found.values.get("DIR") == if is_contradicted { none } else { "a a" }
  expect (found.loss?.name == "DIR") == is_contradicted
}

test "another run's output gives no value, but an older unwind's is salvaged" {
  new_output(".", header("two"), 0).add("DIR=a\n")
  expect salvage(".", header(), 0) == Printed { loss: Loss { name: "DIR", cause: :wiped } }
  io.save(output_path("."), "# A setup's standard output follows.\nDIR=a\n")
  expect salvage(".", header(), 0) == Printed { values: Map.of_pairs([("DIR", "a")]) }
}

test "another setup's output that's copied over this one's has wiped it" {
  new_output(".", header(), 1).add("DIR=a\n")
  expect salvage(".", header(), 0)
    == Printed { values: Map.of_pairs([("DIR", "a")]), loss: Loss { name: "PORT", cause: :wiped } }
}
