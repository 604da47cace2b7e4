import ./clock { start_of_time }
import ./helpers { instant, zone_named }

fn rounded(measure: Measure, age: Duration) -> Int {
  viewer = zone_named("America/New_York")
  post = Post { at: instant("2026-03-07T23:30:00.25-05:00"), viewer, week_start: :monday }
  Counter { measure, is_rounded: true }.count(post, post.at + age.micros())
}

test "an exact half goes to the greater number, even for a post from the future" {
  (measure, half) = each(
    (Measure.seconds, 500ms),
    (Measure.minutes, 30s),
    (Measure.hours, 30m),
    (Measure.days, 12h),
    (Measure.weeks, 84h),
  )
  halves = [-3, -1, 1, 3]
  expect halves.map(count => rounded(measure, half * count)) == [-1, 0, 1, 2]
  expect halves.map(count => rounded(measure, half * count - 1us)) == [-2, -1, 0, 1]
}

test "a rounded count moves just at its deadline" (at: Instant, now: Instant, measure: Measure) {
  if not measure.is_elapsed { return }

  viewer = zone_named("UTC")
  post = Post { at, viewer, week_start: :monday }
  counter = Counter { measure, is_rounded: true }
  deadline = counter.same_count_until(post, now)
  expect counter.count(post, deadline - 1) == counter.count(post, now)
  if deadline < end_of_time {
    expect counter.count(post, deadline) == counter.count(post, now) + 1
  }
}

test "a count is rounded at either end of time" {
  viewer = zone_named("UTC")
  first = Post { at: start_of_time, viewer, week_start: :monday }
  last = Post { ..first, at: end_of_time - 1 }
  days = Counter { measure: :days, is_rounded: true }
  expect days.count(first, last.at) == 3_651_694
  expect days.count(last, first.at) == -3_651_694
  expect days.same_count_until(first, last.at) == end_of_time
}
