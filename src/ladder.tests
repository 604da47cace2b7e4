import ./counter { Counter }
import ./helpers { instant, zone_named }

fn fixed(test: Test, words: Str) -> Rule {
  Rule { line: 1, tests: [test], wording: Wording { counter: none, other: [:literal(words)] } }
}

const yesterday: Rule = fixed(Test { measure: :calendar_days, from: 1, below: 2 }, "yesterday")

fn first_day_in(counter: Counter, unit: Str) -> Rule {
  Rule {
    line: 1,
    tests: [Test { measure: :hours, below: 24 }],
    wording: Wording { counter, other: [:count(counter), :literal(unit)] },
  }
}

const hours_ago: Rule = first_day_in(Counter { measure: :hours }, "h")

// Follows a post from one expiry to the next, and lists each label with the instant that it begins.
fn history(take rules: List<Rule>, zone_name: Str, posted: Str, limit: Int = 9) -> List<Text> {
  ladder = Ladder { rules }
  viewer = zone_named(zone_name)
  post = ladder.post(instant(posted), viewer)
  var now = post.at, lines = List<Text>()
  while lines.size < limit {
    lines.push("{clock.format(viewer, now)} {ladder.label(post, now) else "gap"}")
    now = ladder.expiry(post, now) else break
  }

  lines
}

test "the first rule that matches wins" {
  expect history([yesterday, hours_ago], "UTC", "2026-01-01T22:30:00Z") == [
    "2026-01-01T22:30:00+00:00 0h",
    "2026-01-01T23:30:00+00:00 1h",
    "2026-01-02T00:00:00+00:00 yesterday",
    "2026-01-03T00:00:00+00:00 gap",
  ]
  expect history([hours_ago, yesterday], "UTC", "2026-01-01T22:30:00Z", limit: 3)[2]
    == "2026-01-02T00:30:00+00:00 2h"
}

test "yesterday follows the viewer's date across a clock change" {
  // This day has 23 hours.
  expect history([yesterday], "America/New_York", "2026-03-07T23:30:00-05:00")[1..]
    == ["2026-03-08T00:00:00-05:00 yesterday", "2026-03-09T00:00:00-04:00 gap"]

  // This one has no midnight.
  expect history([yesterday], "America/Sao_Paulo", "2018-11-03T12:00:00-03:00")[1..]
    == ["2018-11-04T01:00:00-02:00 yesterday", "2018-11-05T00:00:00-02:00 gap"]

  // Samoa skipped 30 December 2011, so a post of the 29th was never from yesterday.
  expect history([yesterday], "Pacific/Apia", "2011-12-29T12:00:00-10:00").size == 1

  // Newfoundland began this day twice.
  expect history([yesterday], "America/St_Johns", "2010-11-06T12:00:00-02:30")[1..] == [
    "2010-11-07T00:00:00-02:30 yesterday",
    "2010-11-06T23:01:00-03:30 gap",
    "2010-11-07T00:00:00-03:30 yesterday",
    "2010-11-08T00:00:00-03:30 gap",
  ]
}

test "a label doesn't expire when another rule takes over with the same words" {
  rules: List<Rule> = [
    fixed(Test { measure: :minutes, below: 5 }, "new"),
    fixed(Test { measure: :hours, below: 2 }, "new"),
  ]
  expect history(rules, "UTC", "2026-01-01T00:00:00.25Z")
    == ["2026-01-01T00:00:00.250+00:00 new", "2026-01-01T02:00:00.250+00:00 gap"]
}

test "a rounded label expires at the half, while its rule's test counts whole units" {
  rule = first_day_in(Counter { measure: :hours, is_rounded: true }, "h")
  labels = history([rule], "UTC", "2026-01-01T00:00:00Z", limit: 99)
  expect labels[..3] == [
    "2026-01-01T00:00:00+00:00 0h",
    "2026-01-01T00:30:00+00:00 1h",
    "2026-01-01T01:30:00+00:00 2h",
  ]
  expect labels[24..] == ["2026-01-01T23:30:00+00:00 24h", "2026-01-02T00:00:00+00:00 gap"]
}

test "an empty ladder is one endless gap" {
  expect history([], "Europe/Berlin", "2026-01-01T00:00:00Z") == ["2026-01-01T01:00:00+01:00 gap"]
}
