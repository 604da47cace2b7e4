import ./helpers { instant, zone_named }

// The age of a post for a viewer in New York.
fn age(measure: Measure, posted: Str, now: Str, week_start: Weekday = :monday) -> Int {
  viewer = zone_named("America/New_York")
  Post { at: instant(posted), viewer, week_start }.count(measure, instant(now))
}

test "elapsed time is rounded down" {
  expect age(:minutes, "2026-01-01T00:00:00.5Z", "2026-01-01T00:01:00.499999Z") == 0
  expect age(:minutes, "2026-01-01T00:00:00.5Z", "2026-01-01T00:01:00.5Z") == 1
  expect age(:weeks, "2026-01-01T00:00:00Z", "2026-01-22T00:00:00Z") == 3
  expect age(:hours, "2026-01-01T00:00:01Z", "2026-01-01T00:00:00Z") == -1
}

test "calendar days differ from elapsed days across a clock change" {
  // 8 March had 23 hours.
  expect age(:calendar_days, "2026-03-07T23:30:00-05:00", "2026-03-09T00:00:00-04:00") == 2
  expect age(:days, "2026-03-07T23:30:00-05:00", "2026-03-09T00:00:00-04:00") == 0

  // 1 November had 25.
  expect age(:calendar_days, "2026-10-31T00:00:00-04:00", "2026-11-01T23:59:59-05:00") == 1
  expect age(:days, "2026-10-31T00:00:00-04:00", "2026-11-01T23:59:59-05:00") == 2
}

test "a calendar week begins on the chosen day" {
  saturday = "2026-01-03T12:00:00-05:00"
  expect age(:calendar_weeks, saturday, "2026-01-04T00:00:00-05:00", :sunday) == 1
  expect age(:calendar_weeks, saturday, "2026-01-04T23:59:59-05:00", :monday) == 0
  expect age(:calendar_weeks, saturday, "2026-01-05T00:00:00-05:00", :monday) == 1
}

test "a whole month or year waits for the post's day of the month" {
  expect age(:calendar_months, "2026-01-31T12:00:00-05:00", "2026-02-01T00:00:00-05:00") == 1
  expect age(:months, "2026-01-31T12:00:00-05:00", "2026-02-28T23:59:59-05:00") == 0
  expect age(:months, "2026-01-31T12:00:00-05:00", "2026-03-01T00:00:00-05:00") == 1
  expect age(:calendar_years, "2024-02-29T12:00:00-05:00", "2025-01-01T00:00:00-05:00") == 1
  expect age(:years, "2024-02-29T12:00:00-05:00", "2025-02-28T23:59:59-05:00") == 0
  expect age(:years, "2024-02-29T12:00:00-05:00", "2025-03-01T00:00:00-05:00") == 1
}

test "any threshold gives a deadline that isn't late" (
  at: Instant,
  now: Instant,
  measure: Measure,
  threshold: Threshold,
) {
  viewer = zone_named("America/New_York")
  post = Post { at, viewer, week_start: :sunday }
  last = post.same_side_until(measure, threshold, now) - 1
  expect last >= now
  expect (post.count(measure, last) >= threshold) == (post.count(measure, now) >= threshold)
}
