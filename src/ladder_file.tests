import zone
import ./clock
import ./helpers
import ./samples
import ./timeline

fn mistake_in(source: Str) -> Text {
  _ = parse(source) catch e { return "{e.line}: {e.message}" }
  "no mistake"
}

fn tests_of(condition: Str) -> List<Test> { parse("when {condition}: x").rules[0].tests }

test "a ladder keeps its rules in order, with their lines" {
  ladder = parse(
    "\u{FEFF}# note\r\nweek starts: Sunday\r\n\r\nwhen days<2: at 9:00 #1\r\notherwise: \{weeks}w"
  )
  weeks = Counter { measure: :weeks }
  expect ladder.week_start == :sunday
  expect ladder.rules == [
    Rule {
      line: 4,
      tests: [Test { measure: :days, below: 2 }],
      wording: Wording { counter: none, other: [:literal("at 9:00 #1")] },
    },
    Rule {
      line: 5,
      tests: [],
      wording: Wording { counter: weeks, other: [:count(weeks), :literal("w")] },
    },
  ]
  expect parse("").week_start == :monday
}

test "each comparison includes just the counts that it names" {
  expect tests_of("days < 3") == [Test { measure: :days, below: 3 }]
  expect tests_of("days <= 3") == [Test { measure: :days, below: 4 }]
  expect tests_of("days >= -3") == [Test { measure: :days, from: -3 }]
  expect tests_of("days > 999999999999") == [Test { measure: :days, from: 1_000_000_000_000 }]
  expect tests_of("years = 3 and calendar_days = 2..6") == [
    Test { measure: :years, from: 3, below: 4 },
    Test { measure: :calendar_days, from: 2, below: 7 },
  ]
}

test "a mistake in a condition is reported with its line" {
  expect mistake_in("\nwhen days < 2") == `2: expected a colon, as in "when seconds < 60: just now"`
  expect mistake_in("if days < 2: x") == `1: "if days < 2" isn't a rule or a setting`
  expect mistake_in("when: x") == "1: expected a measure"
  expect mistake_in("when day < 2: x").starts_with(`1: "day" isn't a measure: use one of seconds,`)
  expect mistake_in("when days != 2: x") == `1: expected <, <=, =, >= or > at "!= 2"`
  expect mistake_in("when days < two: x") == `1: expected a whole number at "two"`
  expect mistake_in("when days < 1.5: x") == `1: expected "and" or a colon at ".5"`
  expect mistake_in("when days = 5..2: x") == "1: the range 5..2 is empty"
  expect mistake_in("when days < 1000000000000: x")
    == "1: 1000000000000 isn't a whole number of at most 12 digits"
}

test "a mistake in a wording or a setting is reported with its line" {
  expect mistake_in("otherwise:") == "1: the wording is missing"
  expect mistake_in(each(`otherwise: {days`, `otherwise: days}`)) == "1: a brace has no partner"
  expect mistake_in(`otherwise: {days} {hours}`) == "1: a rule can't show both days and hours"
  expect mistake_in("otherwise: a\tb")
    == "1: a tab or another control character can't come after the colon"
  expect mistake_in("week starts: lundi")
    == "1: expected a day of the week in English, such as sunday"
  expect mistake_in("week starts: monday\nweek starts: sunday") == "2: this was already set"
  expect mistake_in("otherwise: x\nweek starts: sunday") == "2: settings go above the first rule"
}

test "a count takes the first form that its language lists for it" {
  ladder = parse("""
    plural two: n = 2
    plural few: n % 10 = 2..4
    otherwise:
      other: \{days} other
      few: \{days} few
      two: a pair
    """)
  posted = zone.Zone.new_utc().to_local(Moment.epoch())
  counts: List<post.Count> = [1, 2, 3, 22, -2]
  expect counts.map(count => ladder.rules[0].wording.render(count, posted))
    == ["1 other", "a pair", "3 few", "22 few", "-2 other"]
}

fn mistake_in_forms(forms: [Str]) -> Text {
  mistake_in("plural one: n % 10 = 1\notherwise:\n{forms.join("\n")}")
}

test "plural forms must fit the language" {
  expect mistake_in_forms([`other: {days}`]) == `2: the form "one" is missing`
  expect mistake_in_forms([`one: {days}`]) == `2: the form "other" is missing`
  expect mistake_in_forms([`few: {days}`]) == `3: there's no "plural few" setting`
  expect mistake_in_forms([`one: {days}`, `one: {days}`]) == "4: this form was already given"
  expect mistake_in_forms([`one: {days}`, `other: {hours}`])
    == "2: a rule can't show both days and hours"
  expect mistake_in_forms([each("one: a day", "other: days")])
    == "3: this form must show its count, since it stands for several numbers"
  expect mistake_in("otherwise: x\none: y")
    == "2: a plural form goes below a rule that has nothing after its colon"
  expect mistake_in(each("plural other: n = 1", "plural dual: n = 2"))
    == "1: expected plural zero, one, two, few or many"
  expect mistake_in("plural one: n = 1\nplural one: n = 2") == "2: this was already set"
}

test "a post's date needs its language's names" {
  expect mistake_in(`otherwise: {posted.weekday}`) == `1: there's no "weekday names" setting`
  expect mistake_in(`otherwise: {posted.month}`) == `1: there's no "month names" setting`
  expect mistake_in(`otherwise: {posted.hour}`)
    == `1: expected time, weekday, day, month or year after "posted."`
  expect mistake_in(each("weekday names: a, b", "weekday names: a, b, c, d, e, f,"))
    == "1: expected 7 names, with commas between them"
  expect mistake_in("month names: a") == "1: expected 12 names, with commas between them"
}

test "a means line belongs to the rule above it" {
  ladder = parse("""
    plural one: n = 1
    when hours < 24: today
    when days < 3:
      one: a day ago
      other: \{days} days ago

      # A comment may come between.
      means: calendar_days=days and hours = 24..71 and years = calendar_weeks
    otherwise: long ago
    means: months > -1
    """)
  expect ladder.rules[0].means == []
  expect ladder.rules[1].means == [
    :equal(Counter { measure: :calendar_days }, Counter { measure: :days }),
    :passes(Test { measure: :hours, from: 24, below: 72 }),
    :equal(Counter { measure: :years }, Counter { measure: :calendar_weeks }),
  ]
  expect ladder.rules[2].means == [:passes(Test { measure: :months, from: 0 })]
}

test "a misplaced or second means line is reported with its own line" {
  means = "means: days = 1"
  misplaced = `a "means" line goes below a rule, after any plural forms`
  expect mistake_in("{means}\notherwise: x") == "1: {misplaced}"
  expect mistake_in("week starts: sunday\n{means}") == "2: {misplaced}"
  expect mistake_in_forms([means, `one: {days}`, `other: {days}`]) == "3: {misplaced}"
  expect mistake_in_forms([`one: {days}`, means, `other: {days}`]) == "4: {misplaced}"
  expect mistake_in("otherwise: x\n{means}\n{means}") == `3: this rule already has a "means" line`

  // Here it's the other line that's wrong.
  expect mistake_in("otherwise:\n{means}") == "1: the wording is missing"
  expect mistake_in("otherwise: x\n{means}\none: y")
    == "3: a plural form goes below a rule that has nothing after its colon"
}

fn mistake_in_means(tests: Str) -> Text { mistake_in("otherwise: x\nmeans: {tests}") }

test "a malformed means line is reported with its line" {
  expect mistake_in_means(each("", "days = 1 and")) == "2: expected a measure"
  expect mistake_in_means("days =") == "2: expected a whole number"
  expect mistake_in_means("days = 1 or days = 2") == `2: expected "and" at "or days = 2"`
  expect mistake_in_means("days = weeks..3") == `2: expected "and" at "..3"`
  expect mistake_in_means("days = day").starts_with(`2: "day" isn't a measure`)
}

test "only a means line compares measures, by = alone, and only those of a day or longer" {
  expect mistake_in("when days = calendar_days: x")
    == `1: expected a whole number at "calendar_days"`
  expect mistake_in_means("days {each("<", "<=", ">=", ">")} weeks")
    == `2: expected a whole number at "weeks"`

  one = each(Measure.all)
  other = each(Measure.all)
  is_short = [one, other].any(measure => measure is :seconds | :minutes | :hours)
  expect mistake_in_means("{one.name} = {other.name}")
    == if is_short { "2: only measures of a day or longer can be equated" } else { "no mistake" }
}

test "only elapsed time can be rounded" {
  measure = each(Measure.all)
  source = "otherwise: \{{measure.name}.rounded}"
  if measure is :seconds | :minutes | :hours | :days | :weeks {
    expect parse(source).rules[0].wording.counter == Counter { measure, is_rounded: true }
  } else {
    refusal = "only seconds, minutes, hours, days and weeks can be rounded"
    expect mistake_in(source) == "1: {refusal}"
    expect mistake_in_forms([`one: {days}`, "other: \{{measure.name}.rounded}"]) == "4: {refusal}"
  }
}

test "a misspelled rounded count is refused" {
  name = each("hour.rounded", "hours.round", "hours.rounded.rounded", ".rounded", "hours .rounded")
  expect mistake_in("otherwise: \{{name}}").contains("isn't a measure")
}

test "a test can't round, unless it's an equation on a means line" {
  exception = `a "means" test that equates two measures`
  refusal = "a test counts whole units: only a wording can round, or {exception}"
  test = each("hours.rounded < 2", "days = 1 and months.rounded = 0", "days.rounded = 1..2")
  expect mistake_in("when {each(test, "days.rounded = calendar_days")}: x") == "1: {refusal}"
  expect mistake_in_means(each(test, "weeks.rounded < weeks")) == "2: {refusal}"
}

test "an equation can round days and weeks, and no other measure" {
  one = "{each(Measure.all).name}.rounded"
  other = each("days", "weeks.rounded", "years", "hours", "hours.rounded", "months.rounded")
  is_allowed =
    one is "days.rounded" | "weeks.rounded" and other is "days" | "weeks.rounded" | "years"
  mistake = mistake_in_means(each("{one} = {other}", "{other}={one} and days < 9"))
  expect if is_allowed { mistake == "no mistake" } else { mistake.starts_with("2: only ") }
}

test "a misspelled rounded count is refused in an equation" {
  name = each("day.rounded", "days.round", "days.rounded.rounded", ".rounded", "days .rounded")
  equation = each("{name} = days", "days = {name}", "days = days.roundedand days < 9")
  expect mistake_in_means(equation).starts_with("2: ")
}

test "a whole count and a rounded one are two measures" {
  expect mistake_in_forms([`one: {hours}`, `other: {hours.rounded}`])
    == "2: a rule can't show both hours and hours.rounded"
  expect mistake_in(`otherwise: {days.rounded} {hours.rounded}`)
    == "1: a rule can't show both days.rounded and hours.rounded"
  expect mistake_in(`otherwise: {hours.rounded} {hours.rounded}`) == "no mistake"
}

test "a damaged ladder is refused or else works" (
  position: u16,
  new_byte: u8?,
  posted: clock.Instant,
) {
  var damaged = copy each(samples.english, samples.russian).bytes
  index = Int(position) % damaged.size
  if new_byte is some(byte) { damaged[index] = byte } else { damaged.truncate(index) }
  source = damaged.utf8_lossy()
  ladder = parse(source) catch e {
    expect 1 <= e.line <= source.lines().size
    return
  }

  viewer = helpers.zone_named("America/St_Johns")
  post = ladder.post(posted, viewer)
  stretches = timeline.stretches(ladder, post, clock.years_after(posted, 2) else clock.end_of_time)
  for stretch in stretches {
    expect (ladder.label(post, stretch.from) is none) == (stretch.winner is none)
    expect (ladder.expiry(post, stretch.from) else clock.end_of_time) > stretch.from
  }
}
