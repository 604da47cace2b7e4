// The ways to measure a post's age, and when each count next moves.
import time { Date }
import zone { LocalTime, Zone }
import ./clock { Day, Deadline, Instant, end_of_time, micros_per_second }

// From the smallest unit to the largest. A month or a year has its average length here. In one that
// counts the calendar's turns, 0 is today, this week, this month or this year.
pub table Measure | seconds_long: Int | is_elapsed: Bool | counts_turns: Bool {
  seconds         | 1                 | true             | false
  minutes         | 60                | true             | false
  hours           | 3600              | true             | false
  days            | 86_400            | true             | false
  calendar_days   | 86_400            | false            | true
  weeks           | 604_800           | true             | false
  calendar_weeks  | 604_800           | false            | true
  months          | 2_629_746         | false            | false
  calendar_months | 2_629_746         | false            | true
  years           | 31_556_952        | false            | false
  calendar_years  | 31_556_952        | false            | true
}

// No count depends on a calendar unit's length, but the age that a label reads as does.
pub proof fn units_have_their_lengths(measure: Measure, other: Measure) {
  spec day = 24h.seconds()
  spec cycle = 146_097 * day  // The calendar repeats every 400 years.
  claim if measure is :days | :calendar_days { measure.seconds_long == day }
  claim if measure is :weeks | :calendar_weeks { measure.seconds_long == 7 * day }
  claim if measure is :months | :calendar_months { 4800 * measure.seconds_long == cycle }
  claim if measure is :years | :calendar_years { 400 * measure.seconds_long == cycle }
  claim if Int(measure) < Int(other) { measure.seconds_long <= other.seconds_long }
}

pub type Weekday = monday | tuesday | wednesday | thursday | friday | saturday | sunday

// Twelve digits hold the seconds between any two instants.
pub const max_count = 999_999_999_999
pub type Count = Int where -max_count <= it <= max_count

// A count, or the number after one.
pub type Threshold = Int where -max_count <= it <= max_count + 1

// A post as one viewer sees it.
pub data Post { at: Instant, viewer: read Zone, week_start: Weekday }

// When the post was made, on the viewer's clock.
pub fn Post.local_time(self) -> LocalTime { @viewer.to_local(clock.moment(@at)) }

// Returns the post's age at `now`, rounded down. It's negative for a post from the future.
pub fn Post.count(self, measure: Measure, now: Instant) -> Count {
  // A post is one calendar day old just when it's from the date before the one on the viewer's
  // clock.
  claim if measure == :calendar_days {
    (result == 1) == (date_at(@viewer, now).plus_days(-1) == date_at(@viewer, @at))
  }

  // Each measure counts what README.md says it does.
  claim is_age(self, measure, now, result)

  if measure.is_elapsed {
    return (now - @at).floor_div(measure.seconds_long * micros_per_second)
  }

  calendar_count(measure, @week_start, clock.day_at(@viewer, @at), clock.day_at(@viewer, now))
}

spec fn date_at(viewer: Zone, at: Instant) -> Date { viewer.to_local(clock.moment(at)).date }

// What each measure means. This takes its units and dates from std, and none from the code above.
spec fn is_age(post: Post, measure: Measure, now: Instant, count: Int) -> Bool {
  elapsed = now - post.at
  posted = date_at(post.viewer, post.at)
  today = date_at(post.viewer, now)
  match measure {
    :seconds => is_whole(count, 1s.micros(), elapsed)
    :minutes => is_whole(count, 1m.micros(), elapsed)
    :hours => is_whole(count, 1h.micros(), elapsed)
    :days => is_whole(count, 24h.micros(), elapsed)
    :weeks => is_whole(count, 7 * 24h.micros(), elapsed)
    :months => has_aged(posted, today, count) and not has_aged(posted, today, count + 1)
    :years => has_aged(posted, today, 12 * count) and not has_aged(posted, today, 12 * (count + 1))
    :calendar_days => count == time.days_between(posted, today)
    :calendar_weeks => time.days_between(posted, today)
      == 7 * count + place_in_week(today, post.week_start) - place_in_week(posted, post.week_start)
    :calendar_months => count == months_turned(posted, today)
    :calendar_years => count == today.year - posted.year
  }
}

// Whether `count` whole units fit in `elapsed`, and no more.
spec fn is_whole(count: Int, unit: Int, elapsed: Int) -> Bool {
  count * unit <= elapsed < (count + 1) * unit
}

// Whether the calendar has reached the post's day of the month, that many months on.
spec fn has_aged(posted: Date, today: Date, months: Int) -> Bool {
  turned = months_turned(posted, today)
  turned > months or (turned == months and today.day >= posted.day)
}

spec fn months_turned(posted: Date, today: Date) -> Int {
  12 * (today.year - posted.year) + today.month - posted.month
}

// Returns 0 for the day that starts the week, and 6 for the one that ends it.
spec fn place_in_week(date: Date, week_start: Weekday) -> Int {
  first = match week_start {
    :monday => 1
    :tuesday => 2
    :wednesday => 3
    :thursday => 4
    :friday => 5
    :saturday => 6
    :sunday => 7
  }

  (date.weekday() - first).floor_mod(7)
}

// Returns a deadline before which the count stays on the same side of `threshold`. It may be early,
// but is never late.
pub fn Post.same_side_until(
  self,
  measure: Measure,
  threshold: Threshold,
  now: Instant,
) -> Deadline {
  claim now < result
  claim every later: Instant {
    if now <= later < result {
      (@count(measure, later) >= threshold) == (@count(measure, now) >= threshold)
    }
  }

  if measure.is_elapsed {
    is_ahead = @count(measure, now) < threshold <= @count(measure, end_of_time - 1)
    if not is_ahead { return end_of_time }
    return @at + threshold * measure.seconds_long * micros_per_second
  }

  first_day = first_day_with(measure, @week_start, clock.day_at(@viewer, @at), threshold)
  clock.same_side_until(@viewer, Day.of(first_day) else return end_of_time, now)
}

// Returns a deadline before which the count stays as it is. It too may be early.
pub fn Post.same_count_until(self, measure: Measure, now: Instant) -> Deadline {
  claim now < result
  claim every later: Instant {
    if now <= later < result { @count(measure, later) == @count(measure, now) }
  }

  count = @count(measure, now)
  min(@same_side_until(measure, count, now), @same_side_until(measure, count + 1, now))
}

fn calendar_count(measure: Measure, week_start: Weekday, posted: Day, today: Day) -> Count {
  require not measure.is_elapsed
  claim if measure == :calendar_weeks {
    7 * result == start_of_week(today, week_start) - start_of_week(posted, week_start)
  }

  from = Date.from_day_number(posted)
  to = Date.from_day_number(today)
  calendar_months = month_number(to) - month_number(from)
  whole_months = if to.day < from.day { calendar_months - 1 } else { calendar_months }
  match measure {
    :calendar_days => today - posted
    :calendar_weeks => (today - start_of_week(posted, week_start)).floor_div(7)
    :months => whole_months
    :calendar_months => calendar_months
    :years => whole_months.floor_div(12)
    :calendar_years => to.year - from.year
    :seconds | :minutes | :hours | :days | :weeks => panic("not a calendar measure")
  }
}

// Returns the first day on which the count is at least `threshold`, which may be out of Day's
// range.
fn first_day_with(measure: Measure, week_start: Weekday, posted: Day, threshold: Threshold) -> Int {
  require not measure.is_elapsed
  claim every day: Day {
    (calendar_count(measure, week_start, posted, day) >= threshold) == (day >= result)
  }

  from = Date.from_day_number(posted)
  match measure {
    :calendar_days => posted + threshold
    :calendar_weeks => start_of_week(posted, week_start) + 7 * threshold
    :months => first_day_from(month_number(from) + threshold, from.day)
    :calendar_months => first_day_from(month_number(from) + threshold, 1)
    :years => first_day_from(month_number(from) + 12 * threshold, from.day)
    :calendar_years => first_day_from(12 * (from.year + threshold), 1)
    :seconds | :minutes | :hours | :days | :weeks => panic("not a calendar measure")
  }
}

fn start_of_week(day: Day, week_start: Weekday) -> Int {
  claim result == day - place_in_week(Date.from_day_number(day), week_start)

  day - (day + Int(Weekday.thursday) - Int(week_start)).floor_mod(7)  // Day 0 was a Thursday.
}

// Counts months from January of the year 0.
fn month_number(date: Date) -> Int { date.year * 12 + date.month - 1 }

// Returns that day of that month, or the first of the next month if this one is too short.
fn first_day_from(month: Int, day_of_month: time.Day) -> Int {
  claim every day: Day {
    (day >= result) == has_reached(Date.from_day_number(day), month, day_of_month)
  }

  if month < 0 { return Int.min_value() }
  year = month / 12
  if year > 9999 { return Int.max_value() }

  length = time.days_in_month(year, month % 12 + 1)
  date = Date { year, month: month % 12 + 1, day: min(day_of_month, length) }

  if day_of_month <= length { date.day_number() } else { date.day_number() + 1 }
}

spec fn has_reached(date: Date, month: Int, day_of_month: Int) -> Bool {
  month_number(date) > month or (month_number(date) == month and date.day >= day_of_month)
}
