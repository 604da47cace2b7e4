import ./helpers { instant, zone_named }

fn date_in(zone_name: Str, at: Str) -> Text {
  "{time.Date.from_day_number(day_at(zone_named(zone_name), instant(at)))}"
}

test "timestamps are read in the years 1 to 9998, and need an offset" {
  expect parse("1970-01-01T01:00:00.25+01:00") == 250_000
  expect parse("0001-01-01T00:00:00Z") == start_of_time
  expect parse("9998-12-31T23:59:59.999999Z") == end_of_time - 1
  expect parse(each("0000-12-31T23:59:59Z", "9999-01-01T00:00:00Z", "2026-03-08T12:00:00", ""))
    is none
}

test "an instant is written on the viewer's clock" {
  new_york = zone_named("America/New_York")
  expect format(new_york, instant("2026-03-08T06:59:59.5Z")) == "2026-03-08T01:59:59.500-05:00"
  expect format(new_york, instant("2026-03-08T07:00:00Z")) == "2026-03-08T03:00:00-04:00"
  expect format(new_york, instant("1850-01-01T00:00:00Z")) == "1850-01-01T00:00:00Z"
}

test "what's written reads back as the same instant" (at: Instant) {
  viewer = zone_named(each("America/New_York", "Africa/Monrovia", "Pacific/Kiritimati"))
  expect parse(format(viewer, at)) == at
}

test "an instant reads back at any offset, and is only in UTC where it has to be" (at: Instant) {
  for hours in -169..=169 {
    for nudge in [-60, -1, 0, 1, 60] {
      viewer = Zone.from_changes(zone.Offset { seconds: hours * 3600 + nudge, name: "XXX" }, [])
      written = format(viewer, at)
      expect parse(written) == at

      local = viewer.format("%FT%T%.f%:z", moment(at))
      expect if parse(local) == at { written == local } else { written.ends_with("Z") }
    }
  }
}

test "a trace from 29 February ends on the 28th if that year has no 29th" {
  leap_day = instant("2024-02-29T12:00:00.5Z")
  expect years_after(leap_day, 1) == instant("2025-02-28T12:00:00.5Z")
  expect years_after(leap_day, 4) == instant("2028-02-29T12:00:00.5Z")
}

test "the date is the viewer's" {
  expect date_in("America/New_York", "2026-03-08T04:59:59.999999Z") == "2026-03-07"
  expect date_in("America/New_York", "2026-03-08T05:00:00Z") == "2026-03-08"
  expect date_in("UTC", "1969-12-31T23:59:59Z") == "1969-12-31"
}

test "a date can be crossed backward" {
  // At 00:01 on 7 November 2010, Newfoundland went back to 23:01 on the 6th.
  viewer = zone_named("America/St_Johns")
  midnight = instant("2010-11-07T00:00:00-02:30")
  change = instant("2010-11-07T00:01:00-02:30")
  day = day_at(viewer, midnight)
  expect same_side_until(viewer, day, midnight - 1) == midnight
  expect same_side_until(viewer, day, midnight) == change
  expect day_at(viewer, change) == day - 1
  expect same_side_until(viewer, day, change) == instant("2010-11-07T00:00:00-03:30")
}
