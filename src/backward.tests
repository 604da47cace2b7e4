import ./helpers { in_trace, instant }
import ./post { Measure }
import ./samples

// The reversals in a post's first five years, by default for a post made late one evening.
fn reversals(
  lines: [Str],
  zone_name: Str = "America/New_York",
  posted: Str = "2026-03-07T23:30:00-05:00",
) -> List<Text> {
  in_trace(lines, zone_name, posted, 5, (ladder, post, stretches) => {
    find(ladder, post, stretches)
      .map(found => "{found.earlier.text}, {found.label.text}: {found.kind}")
  })
}

test "a count that falls runs backward" {
  expect reversals([`when hours < 30: {calendar_days} days`, `otherwise: {days} days`])
    == ["2 days, 1 days: reads_younger"]
}

test "a count of 0 runs backward after any age" {
  expect reversals([`when weeks < 4: {weeks} weeks`, `otherwise: {months} months`])
    == ["3 weeks, 0 months: reads_younger"]
}

test "words with no count are read by their rule's largest unit" {
  ladder: List<Str> = ["when hours < 3 and calendar_days = 1: last night", `otherwise: {hours}h`]
  expect reversals(ladder) == ["last night, 3h: reads_younger"]
  expect reversals([`when hours < 5: {hours}h`, "when calendar_years = 0: this year"]) == []
  expect reversals([`when days < 9: {days}d`, "when years < 999999999999: ever"]) == []
}

type Hours = Int where 0 <= it <= 130
type Width = Int where 1 <= it <= 3

// A rule for the lowest or highest days that are still free. If it has a limit in hours too, those
// days stay free.
data Rung { is_highest: Bool, width: Width, hours_below: Hours? }
type Rungs = List<Rung> where it.size <= 6

test "the same labels run backward whether or not a rule spells out its range" (
  rungs: Rungs,
  interruption: Hours,
) {
  measure = each("days", "calendar_days")
  var spelled_out: List<Text> = [
    "when hours = {interruption}..{interruption + 12}: \{hours}h",
    "when {measure} > 4: long ago",
  ]
  var open_ended = copy spelled_out, low = 0, high = 4
  for index, rung in rungs {
    if low > high { break }

    first = if rung.is_highest { max(low, high - rung.width + 1) } else { low }
    last = min(high, first + rung.width - 1)
    limit = if rung.is_highest { ">= {first}" } else { "<= {last}" }
    rest = "{rung.hours_below.map(hours => " and hours < {hours}") else ""}: rung {index}"
    spelled_out.push("when {measure} = {first}..{last}{rest}")
    open_ended.push("when {measure} {limit}{rest}")
    if rung.hours_below is none {
      if rung.is_highest { high = first - 1 } else { low = last + 1 }
    }
  }

  expect reversals([open_ended.join("\n")]) == reversals([spelled_out.join("\n")])
}

test "words like today read the same as a form for 0, and as a rule of their own" (
  hours_into_year: Hours,
  interruption: Hours,
) {
  measure = "calendar_{each("days", "weeks", "months", "years")}"
  posted = "{clock.moment(instant("2027-01-01T00:00:00Z")) + hours_into_year * 1h}"
  above = "plural zero: n = 0\nwhen hours = {interruption}..{interruption + 5}: \{hours}h"
  as_a_form = "otherwise:\nzero: this one\nother: \{{measure}} ago"
  as_a_rule = "when {measure} = 0: this one\notherwise: \{{measure}} ago"
  expect reversals([above, as_a_form], "UTC", posted)
    == reversals([above, as_a_rule], "UTC", posted)
}

test "a 0 reads as no time at all, unless a calendar_ measure's form leaves it out" {
  measure = each(Measure.all).name
  count = "\{{measure}}"
  rules = "when minutes < 2: \{minutes}m\notherwise:\nfew: new\none: {count}\nother: {count}"
  is_still_0 = measure != "seconds" and measure != "minutes"

  // It's the condition that's set first that picks the form for 0, and not the form's name.
  left_out = reversals(["plural few: n = 0", "plural one: n = 0..1", rules])
  expect left_out.has("1m, new: reads_younger")
    == (is_still_0 and not measure.starts_with("calendar_"))

  shown = reversals(["plural one: n = 0..1", "plural few: n = 0", rules])
  expect shown.has("1m, 0: reads_younger") == is_still_0
}

test "a gap or a vague label doesn't hide a step back" {
  ladder: List<Str> = [
    "when calendar_days = 1 and hours < 3: yesterday",
    `when hours >= 5: {hours}h`,
  ]
  expect reversals(ladder) == ["yesterday, 5h: reads_younger"]
  expect reversals(ladder + ["when minutes >= 60: a while ago"]) == ["yesterday, 5h: reads_younger"]
  expect reversals(ladder + ["when hours >= 1: a while ago"])
    == ["yesterday, a while ago: reads_younger"]
  expect reversals(ladder + ["when hours < 5: recently"]) == ["yesterday, recently: reads_younger"]
}

test "a rule that takes over with the same words doesn't hide a step back" {
  on_the_hour = "when calendar_days = 1 and hours < 2: 2h"
  expect reversals([on_the_hour, `otherwise: {hours}h`]) == ["2h, 3h: reads_younger"]

  // Here the second rule takes over half way through its "2h".
  sooner = "when calendar_days = 1 and minutes < 150: 2h"
  expect reversals([sooner, `otherwise: {hours}h`]) == ["2h, 3h: reads_younger"]

  // If the words never change, a reader sees no step.
  expect reversals([sooner, `when hours < 3: {hours}h`]) == []
}

test "a label that comes back runs backward, unless only a gap came between" {
  expect reversals(["when calendar_days = 1: yesterday", "when days < 7: this week"])
    == ["yesterday, this week: comes_back"]
  expect reversals(["when days < 1: lately", "when days > 1: lately"]) == []
}

test "a label comes back even if it was first shown in the middle of a rule's turn" {
  interrupted: List<Str> = [`when hours < 5: {hours}h`, "when hours < 9: a while ago"]
  expect reversals(interrupted + ["otherwise: 3h"]) == ["a while ago, 3h: comes_back"]
  expect reversals(interrupted + [each("otherwise: 5h", "otherwise: 03h", "otherwise: 3")]) == []

  // Its count may stand beside other digits, be left out, or be one of millions.
  expect reversals([`when hours < 5: 1{hours}0`, "otherwise: 120"]) == ["140, 120: comes_back"]
  dual: List<Str> = ["plural two: n = 2", "when hours < 5:", "two: a pair", `other: {hours}`]
  expect reversals(dual + ["otherwise: a pair"]) == ["4, a pair: comes_back"]
  expect reversals([`when days < 1000: {seconds}s`, "otherwise: 12345678s"])
    == ["86399999s, 12345678s: comes_back"]
}

test "a label comes back even if its new rule takes it for an older post's" {
  minutes = `when minutes < 60: {minutes} min`
  expect reversals([minutes, `when hours < 24: {hours} min`]) == ["59 min, 1 min: comes_back"]
  expect reversals([minutes, `otherwise: {hours} min`]) == ["59 min, 1 min: comes_back"]
  expect reversals([minutes, `otherwise: {hours} h`]) == []
  expect reversals(["when hours < 1: now", `when days < 1: {hours}h`, "when days = 1..6: now"])
    == ["23h, now: comes_back"]
}

test "a label comes back in the middle of a rule's turn" {
  slip = samples.english.replace(`{hours} hours`, `{hours} minutes`)
  expect reversals([slip]) == ["an hour ago, 2 minutes ago: comes_back"]

  // The earlier turn has one label, and the later one has millions.
  expect reversals(["when days < 1: 12345678s", `otherwise: {seconds}s`])
    == ["12345677s, 12345678s: comes_back"]
}

test "a label comes back within one rule's turn" {
  settings: List<Str> = ["plural zero: n = 0", "plural one: n = 1", "plural two: n = 2"]
  rule: List<Str> = ["otherwise:", "zero: now", "one: a day", `other: {days}d`]
  expect reversals(settings + rule + ["two: now"]) == ["a day, now: comes_back"]
  expect reversals(settings + rule + ["two: 5d"]) == ["4d, 5d: comes_back"]
  expect reversals(settings + rule + [`two: 1{days}d`]) == ["11d, 12d: comes_back"]
  expect reversals(settings + rule + [each("two: a day", "two: 2d", "two: 3d")]) == []
}

test "a count that the calendar skipped doesn't come back" {
  ladder: List<Str> = [`when calendar_days < 5: {calendar_days}d`, "otherwise: 2d"]
  expect reversals(ladder, "Pacific/Apia", "2011-12-27T12:00:00-10:00") == ["4d, 2d: comes_back"]
  expect reversals(ladder, "Pacific/Apia", "2011-12-28T12:00:00-10:00") == []
}

test "clocks that go back over midnight are reported once" {
  ladder: List<Str> = ["when calendar_days = 0: today", "when calendar_days = 1: yesterday"]
  expect reversals(ladder, "America/St_Johns", "2010-11-06T12:00:00-02:30")
    == ["yesterday, today: reads_younger"]
}

test "neither the order of the rules nor a rounder label is a fault" {
  oldest_first: List<Str> = [
    `when days >= 1: {days}d`,
    `when hours >= 1: {hours}h`,
    "otherwise: now",
  ]
  expect reversals(oldest_first) == []

  rounder: List<Str> = [`when hours < 30: {hours}h`, "when calendar_days = 1: yesterday"]
  expect reversals(rounder, "UTC", "2026-01-01T01:00:00Z") == []
  expect reversals([each(samples.english, samples.russian)]) == []
}

test "a rounded count reads as the number that's shown" {
  rounded = `when minutes < 100: {hours.rounded}h`
  expect reversals([rounded, `otherwise: {hours} hours`]) == ["2h, 1 hours: reads_younger"]
  expect reversals([rounded, `otherwise: {minutes}m`]) == ["2h, 100m: reads_younger"]
  expect reversals([`when minutes < 120: {hours.rounded}h`, `otherwise: {minutes}m`]) == []

  hours = `otherwise: {hours.rounded}h`
  expect reversals([`when minutes < 29: {minutes}m`, hours]) == ["28m, 0h: reads_younger"]
  expect reversals(["when minutes < {each(30, 45, 100)}: \{minutes}m", hours]) == []
}

test "a count comes back even if only rounding reached it" {
  expect reversals([`when hours < 5: {hours.rounded}h`, "when hours < 9: a while", "otherwise: 5h"])
    == ["a while, 5h: comes_back"]
  expect reversals(["when hours < 1: 3h", `otherwise: {hours.rounded}h`]) == ["2h, 3h: comes_back"]
}
