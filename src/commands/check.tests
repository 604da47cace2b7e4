// Runs `ago check`.
import server/scenarios { CommandResult, run_command, start_command }
import ../main { run_with, with_tool }

// Its posts

test "check makes a year of posts by default, and a rule is used if any zone uses it"
    with scenarios {
  ladder = """
    when calendar_days = 0 and hours >= 24: earlier today
    when calendar_days = 0: today
    when calendar_days = 1: yesterday
      means: hours < 49
    otherwise: \{calendar_days} days ago
    """
  zones = "--zone UTC --zone America/New_York"
  posts = "--from 2026-01-01T04:00:00Z --every 1440 --years 1"
  output = """
    Checked 365 posts in 2 zones for 1 year: 0 flaws

    """
  with_tool(() => {
    expect run_with(ladder, "check a.ladder {zones} {posts}") == CommandResult { stdout: output }
  })
}

test "check doesn't wait for standard input" with scenarios {
  with_tool(() => {
    tool = start_command("check flawed -z UTC --from 2026-01-01T00:00:00Z --every 1440 --years 1")
    expect tool.wait_for_exit(1s) == 1
  })
}

// Flaws

test "check groups the flawed sample's faults into three flaws" with scenarios {
  zones = "--zone America/New_York --zone Europe/Berlin"
  posts = "--from 2026-01-31T00:00:00Z --until 2026-02-02T00:00:00Z --every 60"
  output = """
    gap after line 6: 52 of 96 traces
      first: America/New_York, posted 2026-01-30T19:00:00-05:00
      gap: no rule matches from 2026-02-27T19:00:00-05:00 until 2026-03-01T00:00:00-05:00
    line 5 runs backward after line 4: 44 of 96 traces
      first: America/New_York, posted 2026-01-30T19:00:00-05:00
      backward: at 2026-01-31T07:00:00-05:00, "12h ago" (line 5) comes after "last night" (line 4)
    unused: line 3 matches, but never wins; line 2 comes first
    Checked 48 posts in 2 zones for 5 years: 3 flaws

    """
  with_tool(() => {
    expect run_command("check flawed {zones} {posts}")
      == CommandResult { exit_code: 1, stdout: output }
  })
}

test "check finds flaws that few posts have, and counts no untested rule" with scenarios {
  ladder = """
    when seconds < 0: scheduled
    when calendar_days = 0: today
      means: hours < 24
    when calendar_days = 1: yesterday
    otherwise: \{days} days ago
      means: days >= 1
    """
  zones = "--zone UTC --zone America/New_York"
  posts = "--from 2026-03-07T00:00:00-05:00 --until 2026-11-02T00:00:00-05:00 --years 1"
  output = """
    line 5 runs backward after line 4: 1 of 23,040 traces
      first: America/New_York, posted 2026-03-07T23:30:00-05:00
      backward: at 2026-03-09T00:00:00-04:00, "0 days ago" (line 5) comes after "yesterday" (line 4)
    line 2 is untrue: 2 of 23,040 traces
      first: America/New_York, posted 2026-11-01T00:00:00-04:00
      untrue: "today" (line 2) from 2026-11-01T23:00:00-05:00 until 2026-11-02T00:00:00-05:00
    line 5 is untrue: 1 of 23,040 traces
      first: America/New_York, posted 2026-03-07T23:30:00-05:00
      untrue: "0 days ago" (line 5) from 2026-03-09T00:00:00-04:00 until 2026-03-09T00:30:00-04:00
    untested: line 1 is only for posts from the future
    Checked 11,520 posts in 2 zones for 1 year: 3 flaws

    """
  with_tool(() => {
    expect run_with(ladder, "check a.ladder {zones} {posts}")
      == CommandResult { exit_code: 1, stdout: output }
  })
}

test "check tells gaps apart by what came before them" with scenarios {
  ladder = """
    when minutes = 1..59: \{minutes}m
    when hours = 2..3: \{hours}h
      means: calendar_days = 0
    when hours = 5: \{hours}h
    """
  zones = "--zone Asia/Tokyo"
  posts = "--from 2026-06-01T21:00:00+09:00 --until 2026-06-01T21:30:00+09:00 --years 1"
  output = """
    gap at the post: 1 of 1 trace
      first: Asia/Tokyo, posted 2026-06-01T21:00:00+09:00
      gap: no rule matches from 2026-06-01T21:00:00+09:00 until 2026-06-01T21:01:00+09:00
    gap after line 1: 1 of 1 trace
      first: Asia/Tokyo, posted 2026-06-01T21:00:00+09:00
      gap: no rule matches from 2026-06-01T22:00:00+09:00 until 2026-06-01T23:00:00+09:00
    gap after line 2: 1 of 1 trace
      first: Asia/Tokyo, posted 2026-06-01T21:00:00+09:00
      gap: no rule matches from 2026-06-02T01:00:00+09:00 until 2026-06-02T02:00:00+09:00
    gap after line 4: 1 of 1 trace
      first: Asia/Tokyo, posted 2026-06-01T21:00:00+09:00
      gap: no rule matches from 2026-06-02T03:00:00+09:00 until the trace ends
    line 2 is untrue: 1 of 1 trace
      first: Asia/Tokyo, posted 2026-06-01T21:00:00+09:00
      untrue: "3h" (line 2) from 2026-06-02T00:00:00+09:00 until 2026-06-02T01:00:00+09:00
    Checked 1 post in 1 zone for 1 year: 5 flaws

    """
  with_tool(() => {
    expect run_with(ladder, "check a.ladder {zones} {posts}")
      == CommandResult { exit_code: 1, stdout: output }
  })
}

test "an example is the earliest post with the flaw, in the first zone where it has it"
    with scenarios {
  // In the first hour, only Japan has a midnight. The zone is named as it was given.
  ladder = "when hours < 1: today\nmeans: calendar_days = 0\notherwise: earlier"
  options = "-z UTC -z Japan -z Asia/Tokyo --from 2026-01-01T14:30:00Z --until 2026-01-02T00:00:00Z"
  output = """
    line 1 is untrue: 3 of 57 traces
      first: Japan, posted 2026-01-01T23:30:00+09:00
      untrue: "today" (line 1) from 2026-01-02T00:00:00+09:00 until 2026-01-02T00:30:00+09:00
    Checked 19 posts in 3 zones for 5 years: 1 flaw

    """
  with_tool(() => {
    expect run_with(ladder, "check a.ladder {options}")
      == CommandResult { exit_code: 1, stdout: output }
  })
}

test "check finds a whole count that runs backward after a rounded one" with scenarios {
  ladder = """
    when calendar_days = 0: \{hours.rounded}h
    otherwise: \{hours}h
    """
  posts = "--from 2026-01-01T22:00:00Z --until 2026-01-01T23:00:00Z --every 20 --years 1"
  output = """
    line 2 runs backward after line 1: 1 of 3 traces
      first: UTC, posted 2026-01-01T22:20:00+00:00
      backward: at 2026-01-02T00:00:00+00:00, "1h" (line 2) comes after "2h" (line 1)
    Checked 3 posts in 1 zone for 1 year: 1 flaw

    """
  with_tool(() => {
    expect run_with(ladder, "check a.ladder -z UTC {posts}")
      == CommandResult { exit_code: 1, stdout: output }
  })
}

test "today, as the form for 0 calendar days, doesn't run backward after hours" with scenarios {
  ladder = """
    plural zero: n = 0
    plural one: n = 1
    when hours < 6: \{hours}h
    otherwise:
      zero: today
      one: yesterday
      other: \{calendar_days} days ago
    """
  zones = "--zone UTC --zone America/New_York"
  posts = "--from 2027-11-06T00:00:00Z --until 2027-11-08T00:00:00Z --every 120 --years 1"
  with_tool(() => {
    expect run_with(ladder, "check a.ladder {zones} {posts}")
      == CommandResult { stdout: "Checked 24 posts in 2 zones for 1 year: 0 flaws\n" }
  })
}
