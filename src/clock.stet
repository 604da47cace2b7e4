// Instants, and the date that a viewer's clock shows at each of them.
import time
import zone { Zone }

pub const micros_per_second = 1_000_000
pub const micros_per_day = 86_400 * micros_per_second

// The years 1 to 9998 in UTC. That leaves a year to spare at each end, so that an instant has a
// four-digit year in every zone.
pub const start_of_time = -719_162 * micros_per_day
pub const end_of_time = 2_932_532 * micros_per_day

// No zone is further from UTC than this, by the range of zone.OffsetSeconds.
const max_offset = 611_999 * micros_per_second

// Microseconds since 1970 began in UTC.
pub type Instant = Int where start_of_time <= it < end_of_time

// The first instant after a period. It's `end_of_time` for a period that doesn't end.
pub type Deadline = Int where start_of_time < it <= end_of_time

// Days since 1 January 1970, on the viewer's calendar.
pub type Day = Int where -719_200 <= it <= 2_932_600

pub type Years = Int where 1 <= it <= 9997

// Reads an RFC 3339 timestamp.
pub fn parse(text: [u8]) -> Instant? { Instant.of((try time.parse(text)).micros()) }

// Writes an RFC 3339 timestamp on the viewer's clock, or in UTC if that format can't hold the
// offset. Zones had offsets with seconds before standard time, and TZ can set one of a day or more.
pub fn format(viewer: Zone, at: Instant) -> Text {
  offset = viewer.offset_at(moment(at)).seconds
  if offset % 60 == 0 and offset.abs() < 24h.seconds() {
    viewer.format("%FT%T%.f%:z", moment(at))
  } else {
    zone.format("%FT%T%.fZ", moment(at))
  }
}

pub fn moment(at: Instant) -> Moment {
  claim result.micros() == at

  Moment.epoch() + at * 1us
}

// Returns the same date and time in UTC, that many years later, or none if that's out of range.
pub fn years_after(at: Instant, years: Years) -> Instant? {
  claim (result is none) == (time.date(moment(at)).year + years > 9998)
  claim if result is some(end) {
    at < end
      and time.date(moment(end)) == time.date(moment(at)).plus_months(12 * years)
      and (end - at) % micros_per_day == 0
  }

  date = time.date(moment(at))
  Instant.of(at + time.days_between(date, try date.plus_months(12 * years)) * micros_per_day)
}

fn offset_at(viewer: Zone, at: Instant) -> Int {
  viewer.offset_at(moment(at)).seconds * micros_per_second
}

pub fn day_at(viewer: Zone, at: Instant) -> Day {
  // It's the date that the viewer's clock shows.
  claim time.Date.from_day_number(result) == viewer.to_local(moment(at)).date

  (at + offset_at(viewer, at)).floor_div(micros_per_day)
}

// Returns a deadline before which the viewer's date stays on the same side of the start of `day`.
// It may be early, but is never late. A date can be crossed in either direction, since some zones
// have put their clocks back just after midnight.
pub fn same_side_until(viewer: Zone, day: Day, now: Instant) -> Deadline {
  claim now < result
  claim every later: Instant {
    if now <= later < result {
      (day_at(viewer, later) >= day) == (day_at(viewer, now) >= day)
    }
  }

  // Clock changes only matter near that midnight, so there's no need to visit the others.
  midnight = day * micros_per_day
  if now >= midnight + max_offset { return end_of_time }
  if now < midnight - max_offset { return min(midnight - max_offset, end_of_time) }

  clock_change = viewer.next_change(moment(now))?.micros() else end_of_time
  crossing = midnight - offset_at(viewer, now)
  min(if now < crossing { min(crossing, clock_change) } else { clock_change }, end_of_time)
}
