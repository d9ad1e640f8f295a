const names: List<ValueName> = ["DIR", "PORT"]

fn scan(pieces: [[u8]]) -> Values {
  var scanner = Scanner { names }
  for piece in pieces { scanner.add(piece) }
  scanner.values
}

test "each promised name gets its last whole line, however the output is split" {
  output = "starting\nDIR=old\nPATH=/x\nDIR=a b=c\n PORT=1\nPORT=80".bytes
  at = each(0..=output.size)
  expect scan([output[..at], output[at..]]) == Map.of_pairs([("DIR", "a b=c")])
}

test "a value that's empty, or that no variable can hold, isn't taken" {
  longest = "x".repeat(max_argument_bytes - "DIR=".size)
  expect scan(["DIR={longest}\n"]).get("DIR") == longest
  expect scan(["DIR={longest}x\n"]).is_empty()
  expect scan(["DIR=old\nDIR=\n"]).is_empty()
  expect scan(["DIR=a", [0], "\n"]).is_empty()
}

table Fragment | text: Str {
  dir          | "DIR="
  port         | "PORT="
  name         | "DIR"
  word         | "a"
  equals       | "="
  space        | " "
  newline      | "\n"
}

test "the values match a plain reading of the output" (fragments: List<Fragment>) {
  output = fragments.map(fragment => Text(fragment.text)).join("") + "\n"
  found = scan([output.bytes])
  for name in names {
    printed = output.lines().filter_map(line => line.strip_prefix("{name}=")).last() else ""
    expect found.get(name) == if printed.is_empty() { none } else { printed }
  }

  expect found.keys().all(name => names.has(name))
}
