// Runs each command on input that it has to refuse.
import server/scenarios { CommandResult, run_command }
import ../main { faults_trace, run_with, with_tool }

fn refusal(message: Str) -> CommandResult {
  CommandResult { exit_code: 2, stderr: "ago: {message}\n" }
}

fn not_a_time(text: Str) -> Text {
  "\"{text}\" isn't a time such as 2026-03-07T23:30:00-05:00, in the years 1 to 9998"
}

// Each command's arguments

test "label refuses a bad file, zone or time with exit code 2" with scenarios {
  with_tool(() => {
    expect run_command("label missing") == refusal(`"missing": no such file or folder`)
    expect run_command("label bad") == refusal("bad:2: expected <, <=, =, >= or >")
    expect run_command("label short -z Mars") == refusal(`"Mars" isn't a known time zone`)
    expect run_command("label short --now noon") == refusal("--now: {not_a_time("noon")}")
    expect run_command("label short 2026-01-01") == refusal(not_a_time("2026-01-01"))
    expect run_command("label short", input: "\nx\n") == refusal("input line 2: {not_a_time("x")}")
    expect run_command("label").exit_code == 2
  })
}

test "a bad time stops label, after the rows of the posts before it" with scenarios {
  ladder = "when minutes < 5: new\nwhen hours < 2: new\notherwise: old\n"
  command = "label a.ladder --zone UTC --now 2027-01-08T10:01:00Z"
  input = "2027-01-08T10:00:00.25Z\n2027-01-08 noon\n2027-01-08T09:00:00Z\n"
  row = "2027-01-08T10:00:00.250+00:00\tnew\t2027-01-08T12:00:00.250+00:00\tline 1\n"
  refused = refusal("input line 2: {not_a_time("2027-01-08 noon")}")
  with_tool(() => {
    expect run_with(ladder, command, input) == CommandResult { ..refused, stdout: row }
  })
}

test "trace needs a post, and years that fit" with scenarios {
  with_tool(() => {
    expect run_command("trace short") == refusal("there are no posts to trace")
    expect run_command("trace short 9994-01-01T00:00:00Z")
      == refusal("a trace can't go past the year 9998")
    expect run_command("trace short --years 0 2026-01-01T00:00:00Z").exit_code == 2
  })
}

test "check refuses bad input with exit code 2, and prints nothing else" with scenarios {
  start = "2026-01-01T00:00:00Z"
  too_late = refusal("a trace can't go past the year 9998")
  with_tool(() => {
    ladder = "when hours < 1: just now\notherwise: \{hours}h\n  means: hours = days\n"
    expect run_with(ladder, "check a.ladder --zone UTC --from {start}")
      == refusal("a.ladder:3: only measures of a day or longer can be equated")

    expect run_command("check short --from {start}") == refusal("check needs at least one --zone")
    expect run_command("check short -z UTC -z Mars --from {start}")
      == refusal(`"Mars" isn't a known time zone`)
    expect run_command("check short -z UTC -z Asia/Tokyo --zone UTC --from {start}")
      == refusal(`the zone "UTC" is given twice`)

    from = "check short -z UTC --from"
    expect run_command("{from} noon") == refusal("--from: {not_a_time("noon")}")
    expect run_command("{from} {start} --until noon") == refusal("--until: {not_a_time("noon")}")
    for until in ["2026-01-01T01:00:00+01:00", "2025-12-31T23:59:59Z"] {
      expect run_command("{from} {start} --until {until}")
        == refusal("--until must be after --from")
    }

    expect run_command("{from} 9993-01-02T00:00:00Z") == too_late
    expect run_command("{from} 9998-01-01T00:00:00Z --years 1") == too_late
    expect run_command("{from} {start} --until 9998-01-01T00:00:00Z --every 1") == too_late
  })
}

test "check needs --from, takes no posts, and keeps its numbers in range" with scenarios {
  from = "--from 2026-01-01T00:00:00Z"
  options = each(
    "",
    "{from} 2026-01-01T00:00:00Z",
    "{from} --every 0",
    "{from} --every 1441",
    "{from} --years 0",
  )
  with_tool(() => {
    refused = run_command("check short -z UTC {options}")
    expect refused.exit_code == 2 and refused.stdout == ""
  })
}

// Options that are given twice

test "an option can't be given twice, even with the same value" with scenarios {
  at = "2027-01-01T00:00:00Z"
  (command, option, value) = each(
    ("label short {at}", "--zone", "UTC"),
    ("label short {at}", "--now", at),
    ("trace short {at}", "--zone", "UTC"),
    ("trace short {at}", "--years", "5"),
    ("trace short {at}", "--show", "rules"),
    ("check short -z UTC", "--from", at),
    ("check short -z UTC --from {at}", "--until", "2027-01-02T00:00:00Z"),
    ("check short -z UTC --from {at}", "--every", "1440"),
    ("check short -z UTC --from {at}", "--years", "1"),
  )
  with_tool(() => {
    expect run_command("{command} {option} {value} {option}{each(" ", "=")}{value}")
      == refusal("{option} was given twice (see --help)")
  })
}

test "an option can't be given again in its short form" with scenarios {
  zones = each("-z UTC -z Asia/Tokyo", "-z UTC --zone UTC", "--zone UTC -zUTC")
  with_tool(() => {
    expect run_command("{each("label", "trace")} short {zones} 2027-01-01T00:00:00Z")
      == refusal("--zone was given twice (see --help)")
  })
}

test "trace refuses a second zone, and doesn't pass a ladder that has a gap in the first"
    with scenarios {
  with_tool(() => {
    ladder = "when calendar_days = 0: today\nwhen hours >= 6: earlier\n"
    expect run_with(ladder, "trace a.ladder --zone UTC --zone Asia/Tokyo 2027-01-07T23:30:00Z")
      == refusal("--zone was given twice (see --help)")
  })
}

// Mistakes in a ladder

test "a means line between plural forms is reported with its own line" with scenarios {
  ladder = """
    plural one: n = 1
    otherwise:
      one: a day ago
      means: calendar_days = days
      other: \{days} days ago
    """
  with_tool(() => {
    expect run_with(ladder, "trace a.ladder --zone UTC 2027-01-08T10:00:00Z")
      == refusal(`a.ladder:4: a "means" line goes below a rule, after any plural forms`)
  })
}

test "a count that can't be rounded is bad input, reported with its line" with scenarios {
  command = "label a.ladder --zone UTC --now 2026-01-10T12:00:00Z 2026-01-10T11:00:00Z"
  calendar = "when days < 30: recently\notherwise: \{months.rounded} months ago\n"
  in_a_test = "when minutes < 1: now\nwhen hours.rounded < 2: an hour ago\notherwise: earlier\n"
  both = "when minutes < 1: now\notherwise: \{hours.rounded}h (\{hours} whole)\n"
  exception = `a "means" test that equates two measures`
  with_tool(() => {
    expect run_with(calendar, command)
      == refusal("a.ladder:2: only seconds, minutes, hours, days and weeks can be rounded")
    expect run_with(in_a_test, command)
      == refusal("a.ladder:2: a test counts whole units: only a wording can round, or {exception}")
    expect run_with(both, command)
      == refusal("a.ladder:2: a rule can't show both hours.rounded and hours")
  })
}

test "a means line can't compare a rounded count with a number" with scenarios {
  ladder = """
    when hours < 36: \{hours}h
    otherwise: \{days.rounded} days ago
      means: days.rounded >= 2
    """
  with_tool(() => {
    refused = run_with(ladder, "{faults_trace} 2027-01-07T08:00:00Z")
    expect refused.exit_code == 2 and refused.stdout == ""
    expect refused.stderr.starts_with("ago: a.ladder:3: a test counts whole units")
  })
}
