import ./samples

fn parse_sample(names: [Text], assignments: [Text]) -> Skips {
  parse(samples.printing_plan(), names, assignments)
}

test "a name ends at the first =, the last value counts, and a step may be named twice" {
  expect parse_sample([], []).is_empty()
  expect parse_sample(["db", "app", "db"], ["PORT=1", "DB= a=b=", "PORT=2"])
    == Map.of_pairs([("db", Map.of_pairs([("DB", " a=b="), ("PORT", "2")])), ("app", Map())])
}

test "the steps and the values have to fit the plan" {
  expect parse_sample(["app", "DB"], []) fails :unknown_step("DB")
  expect parse_sample(["db"], ["DB=x"]) fails :missing_value("db", "PORT")
  expect parse_sample([], ["DIR=x"]) fails :unwanted_value("DIR")
  name = each("DB", "dir", "DIR ", "no name", "")
  expect parse_sample(["disk"], ["DIR=x", "{name}=x"]) fails :unwanted_value(_)
}

test "a malformed value is refused, even if a later one replaces it" {
  expect parse_sample(["disk"], ["DIR", "DIR=x"]) fails :no_equals("DIR")
  value = each("", "\n", "a\n", "a\nb")
  expect parse_sample(["disk"], ["DIR={value}", "DIR=x"]) fails :unusable_value("DIR")
}
