import ./ladder_file

// The days that the last of these rules reads as, if it shows no count.
fn reading(tests: [Str]) -> Text {
  rules = ladder_file.parse(tests.map(test => "when {test}: words").join("\n")).rules
  found = ages_by_tests(rules[rules.size - 1], rules[..rules.size - 1])
  first = found.from.map(from => "{from / 86_400}") else ""
  last = found.below.map(below => "{below / 86_400 - 1}") else ""
  "{first}..{last}"
}

test "rules above narrow words with no count from either end, in any order" {
  expect reading(["days < 7"]) == "0..6"
  expect reading(["days = 2", "days = 1", "days = 0", "days < 7"]) == "3..6"
  expect reading(["days = 4", "days > 6", "days > 4 and days < 9", "days > 0"]) == "1..3"
  expect reading(["days < 2", "days > -5"]) == "2.."
}

test "a hole in the counts, or a rule in another measure, narrows nothing" {
  expect reading(["days = 1..5", "days < 7"]) == "0..6"
  expect reading(["days = 5..999999999999", "days >= 0"]) == "0.."
  other =
    each("calendar_days < 2", "hours < 48", "days < 2 and hours < 48", "days > 3 and days < 2")
  expect reading([other, "days < 7"]) == "0..6"
}

test "a rule with no count left reads as its own tests say" {
  expect reading(["days = -2..-1"]) == "-2..-1"
  expect reading(["days >= 0", "days < 7"]) == "..6"
}
