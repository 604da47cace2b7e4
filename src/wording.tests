import ./ladder_file

fn wording_of(lines: [Str]) -> Wording { ladder_file.parse(lines.join("\n")).rules[0].wording }

fn posted() -> LocalTime { zone.Zone.new_utc().to_local(Moment.epoch()) }

fn may_match(one: Str, other: Str) -> Bool {
  wording_of(["otherwise: {one}"]).may_match(wording_of(["otherwise: {other}"]), posted())
}

fn may_repeat(one: Str, other: Str, least: Count = 0) -> Bool {
  wording_of(["plural one: n = 1", "otherwise:", "one: {one}", "other: {other}"])
    .may_repeat(least, posted())
}

test "two wordings may only match if they differ in nothing but numbers" {
  expect may_match(`{minutes} min`, each(`{hours} min`, "-5 min", `1{days} min`))
  expect may_match(`at {posted.time}`, `at 00:{minutes}`)
  expect not may_match(`{minutes} min`, each(`{minutes} mins`, `{hours} h`, "a min"))
}

test "a wording may only repeat itself if two of its forms look alike" {
  expect may_repeat(each("5h", `1{hours}h`), `{hours}h`)
  expect not may_repeat(each("an hour", `{hours} hour`, `{hours}h`), `{hours}h`)
  expect may_repeat("5h", `{hours}h`, least: 1)
  expect not may_repeat("5h", `{hours}h`, least: 2)
}

fn plural_wording(number: Int, one: Str, other: Str) -> Wording {
  wording_of(["plural one: n = {number}", "otherwise:", "one: {one}", "other: {other}"])
}

test "two wordings are written alike if they differ in nothing but what they count" {
  hours = plural_wording(1, "an hour", `{hours}h`)
  expect hours.is_written_like(plural_wording(1, "an hour", each(`{hours.rounded}h`, `{days}h`)))
  expect not hours.is_written_like(plural_wording(1, "an hour", each(`1{hours}h`, `{hours}m`)))
  expect not hours.is_written_like(plural_wording(1, "1h", `{hours}h`))
  expect not hours.is_written_like(plural_wording(2, "an hour", `{hours}h`))
  expect not hours.is_written_like(wording_of([`otherwise: {hours}h`]))
}
