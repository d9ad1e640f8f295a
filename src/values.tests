const names: List<ValueName> = ["DIR", "PORT"]

fn scan(pieces: [[u8]]) -> Values {
  var scanner = Scanner { names }
  for piece in pieces { scanner.add(piece) }
  scanner.values
}

test "each promised name gets its last whole line, however the output is split" {
  output = "starting\nDIR=old\nPATH=/x\nDIR=a b=c\n PORT=1\nPORT=80".bytes
  at = each(0..=output.size)
  expect scan([output[..at], output[at..]]) == Map.of_pairs([("DIR", "a b=c")])
}

test "a value that's empty, or that no variable can hold, isn't taken" {
  longest = "x".repeat(max_argument_bytes - "DIR=".size)
  expect scan(["DIR={longest}\n"]).get("DIR") == longest
  expect scan(["DIR={longest}x\n"]).is_empty()
  expect scan(["DIR=old\nDIR=\n"]).is_empty()
  expect scan(["DIR=a", [0], "\n"]).is_empty()
}
