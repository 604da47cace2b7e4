import ./helpers { in_trace }

// Each stretch of the post's first twenty years, as its start and its winner's line.
fn outline(source: Str, zone_name: Str, posted: Str) -> List<Text> {
  in_trace([source], zone_name, posted, 20, (_ladder, post, found) => found.map(stretch => {
    winner = stretch.winner.map(index => "rule {index + 1}") else "gap"
    "{clock.format(post.viewer, stretch.from)} {winner}"
  }))
}

test "a gap of one microsecond is found" {
  ladder = "when hours < 1: new\nwhen calendar_days >= 1: old"
  expect outline(ladder, "UTC", "2026-01-01T22:59:59.999999Z") == [
    "2026-01-01T22:59:59.999999+00:00 rule 1",
    "2026-01-01T23:59:59.999999+00:00 gap",
    "2026-01-02T00:00:00+00:00 rule 2",
  ]
  expect outline(ladder, "UTC", "2026-01-01T23:00:00Z").size == 2
}

test "a rising count is one stretch, however often it changes" {
  ladder = each(`otherwise: {seconds}`, `otherwise: {calendar_days}`)
  expect outline(ladder, "Europe/Berlin", "2026-01-01T00:00:00Z")
    == ["2026-01-01T01:00:00+01:00 rule 1"]
}

test "a count that falls begins a new stretch" {
  expect outline(`otherwise: {calendar_days}`, "America/St_Johns", "2010-11-01T12:00:00-02:30")
    == ["2010-11-01T12:00:00-02:30 rule 1", "2010-11-06T23:01:00-03:30 rule 1"]
}
