import ./helpers { instant, zone_named }

fn plan_of(from: Str, until: Str, interval: Minutes, years: Years = 1) -> Plan {
  zones: List<Zone> = [zone_named("UTC"), zone_named("America/New_York")]
  Plan { zones, from: instant(from), until: instant(until), interval, years }
}

test "posts are a fixed time apart even across a clock change, and each visits every zone in turn" {
  plan = plan_of("2026-03-07T12:00:00-05:00", "2026-03-09T12:00:00-04:00", 1440)
  posts = List.filled_by(plan.trace_count(), trace => {
    post = plan.post(Ladder { rules: [] }, trace)
    clock.format(post.viewer, post.at)
  })

  expect posts == [
    "2026-03-07T17:00:00+00:00",
    "2026-03-07T12:00:00-05:00",
    "2026-03-08T17:00:00+00:00",
    "2026-03-08T13:00:00-04:00",
  ]
}

test "the last post is before the end, however narrowly" {
  from = "2026-01-01T00:00:00Z"
  expect plan_of(from, "2026-01-01T00:00:00.000001Z", 30).post_count() == 1
  expect plan_of(from, "2026-01-01T01:00:00Z", 30).post_count() == 2
  expect plan_of(from, "2026-01-01T01:00:00.000001Z", 30).post_count() == 3
}

test "it's the last post that decides whether the traces end in time" {
  from = "9993-12-31T23:00:00Z"
  expect plan_of(from, "9994-01-01T00:00:00Z", 30, years: 5).fits_in_time()
  expect not plan_of(from, "9994-01-01T00:00:01Z", 30, years: 5).fits_in_time()
  expect plan_of(from, "9994-01-01T00:30:00Z", 90, years: 5).fits_in_time()
}
