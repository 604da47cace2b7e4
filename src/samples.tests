// The ladders that come with the program.
import ./clock { Instant }
import ./helpers { instant, zone_named }
import ./ladder_file
import ./post { Post }

pub const english: Str = embed "../ladders/en.ladder"
pub const flawed: Str = embed "../ladders/flawed.ladder"
pub const russian: Str = embed "../ladders/ru.ladder"

// The label of a post from Saturday 7 March 2026, at 23:05 in the viewer's New York.
fn label_after(source: Str, wait: Duration) -> Text? {
  ladder = ladder_file.parse(source)
  viewer = zone_named("America/New_York")
  post = ladder.post(instant("2026-03-08T04:05:00Z"), viewer)
  ladder.label(post, post.at + wait.micros())
}

test "the English ladder shows the post's date on the viewer's clock" {
  expect label_after(english, -5s) == "just now"
  expect label_after(english, 1m) == "a minute ago"
  expect label_after(english, 2h) == "2 hours ago"
  expect label_after(english, 10h) == "yesterday"
  expect label_after(english, 24h) == "on Saturday"
  expect label_after(english, 24h * 21) == "3 weeks ago"
  expect label_after(english, 24h * 40) == "last month"
  expect label_after(english, 24h * 400) == "Mar 7, 2026"
}

test "a post of 31 January is a month old in English until 31 March" {
  ladder = ladder_file.parse(english)
  viewer = zone_named("UTC")
  post = ladder.post(instant("2026-01-31T23:00:00Z"), viewer)
  march = instant("2026-03-01T00:00:00Z")
  expiry = instant("2026-03-31T00:00:00Z")
  expect ladder.label(post, march - 1) == "4 weeks ago"
  expect ladder.label(post, march) == "a month ago"
  expect ladder.expiry(post, march) == expiry
  expect ladder.label(post, expiry) == "2 months ago"
}

test "the Russian ladder has three plural forms" {
  expect label_after(russian, 11m) == "11 минут назад"
  expect label_after(russian, 12m) == "12 минут назад"
  expect label_after(russian, 21m) == "21 минуту назад"
  expect label_after(russian, 22m) == "22 минуты назад"
  expect label_after(russian, 25m) == "25 минут назад"
  expect label_after(russian, 10h) == "вчера в 23:05"
}

// The ages that a reader would accept, in the unit that a word names.
fn true_ages(unit: Str, post: Post, now: Instant) -> List<Int> {
  match unit {
    "minute" | "minutes" | "минуту" | "минуты" | "минут" => [post.count(:minutes, now)]
    "hour" | "hours" | "час" | "часа" | "часов" => [post.count(:hours, now)]
    "день" | "дня" | "дней" => [post.count(:calendar_days, now)]
    "week" | "weeks" => [post.count(:weeks, now), post.count(:calendar_days, now) / 7]
    "month" | "months" | "месяц" | "месяца" | "месяцев" => [post.count(:months, now)]
    "год" | "года" | "лет" => [post.count(:years, now)]
    else => panic("not a unit")
  }
}

type HourOfFourYears = Int where 0 <= it < 1461 * 24

test "whenever a sample says how long ago a post was, that's its age" (hour: HourOfFourYears) {
  ladder = ladder_file.parse(each(english, russian))
  viewer = zone_named("America/New_York")
  post = ladder.post(instant("2026-01-01T00:00:00Z") + hour * 1h.micros(), viewer)
  var now = post.at
  while post.count(:years, now) < 6 {
    label = ladder.label(post, now) else panic("the samples have no gaps")
    if label.words().list() is [number, unit, "ago" | "назад"] {
      count = if number is "a" | "an" { 1 } else { number.to_int() else panic("not a count") }
      expect true_ages(unit, post, now).has(count)
    }

    now = ladder.expiry(post, now) else break
  }
}
