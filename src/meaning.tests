import ./helpers { in_trace, instant, zone_named }
import ./ladder_file

// The untrue periods in a post's first year.
fn periods(lines: [Str], zone_name: Str, posted: Str) -> List<Text> {
  in_trace(lines, zone_name, posted, 1, (ladder, post, stretches) => {
    untruths(ladder, post, stretches).map(period => {
      is_at_end = period.until == stretches.last()?.until
      until: Text = if is_at_end { "the end" } else { clock.format(post.viewer, period.until) }
      "line {ladder.rules[period.rule].line}: {clock.format(post.viewer, period.from)} to {until}"
    })
  })
}

test "words that are untrue for one microsecond are found" {
  ladder: List<Str> = ["when hours < 1: today", "means: calendar_days = 0"]
  expect periods(ladder, "UTC", "2026-01-01T23:00:00.000001Z")
    == ["line 1: 2026-01-02T00:00:00+00:00 to 2026-01-02T00:00:00.000001+00:00"]
  expect periods(ladder, "UTC", "2026-01-01T23:00:00Z") == []
}

test "a means line only counts while its rule wins" {
  ladder: List<Str> = ["when days = 1: a day ago", "when days < 3: now", "means: hours < 1"]
  expect periods(ladder, "UTC", "2026-01-01T00:00:00Z") == [
    "line 2: 2026-01-01T01:00:00+00:00 to 2026-01-02T00:00:00+00:00",
    "line 2: 2026-01-03T00:00:00+00:00 to 2026-01-04T00:00:00+00:00",
  ]
}

test "a period goes on when the words or the failing test change" {
  ladder: List<Str> = [`otherwise: {hours}h`, "means: hours >= 5 and hours < 5"]
  expect periods(ladder, "UTC", "2026-01-01T00:00:00Z")
    == ["line 1: 2026-01-01T00:00:00+00:00 to the end"]
}

test "a period goes on when its rule's count falls" {
  ladder: List<Str> = [`otherwise: {calendar_days}d`, "means: hours < 1"]
  expect periods(ladder, "America/St_Johns", "2010-11-06T12:00:00-02:30")
    == ["line 1: 2010-11-06T13:00:00-02:30 to the end"]
}

test "a period ends when another rule takes over, even with the same untrue words" {
  ladder: List<Str> = [
    "when days < 1: old", "means: years > 0", "otherwise: old", "means: days > 1",
  ]
  expect periods(ladder, "UTC", "2026-01-01T00:00:00Z") == [
    "line 1: 2026-01-01T00:00:00+00:00 to 2026-01-02T00:00:00+00:00",
    "line 3: 2026-01-02T00:00:00+00:00 to 2026-01-03T00:00:00+00:00",
  ]
}

test "two measures are compared whenever either moves, even back over midnight" {
  ladder: List<Str> = [
    "when hours < 30: lately",
    each("means: calendar_days = days", "means: days = calendar_days"),
  ]
  expect periods(ladder, "America/St_Johns", "2010-11-06T12:00:00-02:30") == [
    "line 1: 2010-11-07T00:00:00-02:30 to 2010-11-06T23:01:00-03:30",
    "line 1: 2010-11-07T00:00:00-03:30 to 2010-11-07T11:00:00-03:30",
  ]
  expect periods(ladder, "UTC", "2026-01-01T00:00:00Z") == []
}

const equatable: List<Text> = [
  "days", "days.rounded", "calendar_days", "weeks", "weeks.rounded", "calendar_weeks", "months",
  "calendar_months", "years", "calendar_years",
]

type Choice = Int where 0 <= it < 10
type HalfHours = Int where 1 <= it <= 2000

test "an equation is untrue just when wordings would show two different numbers" (
  one: Choice,
  other: Choice,
  delay: HalfHours,
  age: HalfHours,
) {
  names = [equatable[one], equatable[other]]
  ladder = ladder_file.parse("otherwise: words\nmeans: {names.join(" = ")}")
  viewer = zone_named("America/St_Johns")
  post = ladder.post(instant("2010-10-20T00:00:00Z") + delay * 30m.micros(), viewer)
  now = post.at + age * 30m.micros() - each(0, 1)
  shown = names.map(name => ladder_file.parse("otherwise: \{{name}}").label(post, now))

  found = untruths(ladder, post, timeline.stretches(ladder, post, now + 24h.micros()))
  expect found.any(period => period.from <= now < period.until) == (shown[0] != shown[1])
}
