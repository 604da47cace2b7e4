// Runs `ago trace`.
import server/scenarios { CommandResult, run_command }
import ../main { faults_trace, late_trace, run_with, untrue_ladder, with_tool }

// Timelines

test "trace prints each rule's turn" with scenarios {
  output = """
    Posted 2026-03-07T23:30:00-05:00, traced until 2031-03-07T23:30:00-05:00
      2026-03-07T23:30:00-05:00  line 1    0h ... 5h
      2026-03-08T06:30:00-04:00  line 2    yesterday
      2026-03-09T00:00:00-04:00  line 3    earlier

    Traced 1 post for 5 years: 0 faults

    """
  with_tool(() => {
    expect run_command("trace short -z America/New_York 2026-03-08T04:30:00Z")
      == CommandResult { stdout: output }
  })
}

test "trace finds a fault of each kind in the flawed sample" with scenarios {
  output = """
    Posted 2026-03-07T23:30:00-05:00, traced until 2031-03-07T23:30:00-05:00
      2026-03-07T23:30:00-05:00  line 2    just now
      2026-03-08T00:30:00-05:00  line 4    last night
      2026-03-08T12:30:00-04:00  line 5    12h ago ... 47h ago
      2026-03-10T00:30:00-04:00  line 6    2d ago ... 27d ago
      2026-04-05T00:30:00-04:00  no rule   (gap)
      2026-04-07T00:00:00-04:00  line 7    1mo ago ... 60mo ago
    gap: no rule matches from 2026-04-05T00:30:00-04:00 until 2026-04-07T00:00:00-04:00
    backward: at 2026-03-08T12:30:00-04:00, "12h ago" (line 5) comes after "last night" (line 4)

    unused: line 3 matches, but never wins; line 2 comes first
    Traced 1 post for 5 years: 3 faults

    """
  with_tool(() => {
    expect run_command("trace flawed --zone America/New_York 2026-03-07T23:30:00-05:00")
      == CommandResult { exit_code: 1, stdout: output }
  })
}

test "--show labels lists every change" with scenarios {
  output = """
    Posted 2026-11-01T00:30:00-04:00, traced until 2031-11-01T00:30:00-04:00
      2026-11-01T00:30:00-04:00  line 1    0h
      2026-11-01T01:30:00-04:00  line 1    1h
      2026-11-01T01:30:00-05:00  line 1    2h
      2026-11-01T02:30:00-05:00  line 1    3h
      2026-11-01T03:30:00-05:00  line 1    4h
      2026-11-01T04:30:00-05:00  line 1    5h
      2026-11-01T05:30:00-05:00  no rule   (gap)
      2026-11-02T00:00:00-05:00  line 2    yesterday
      2026-11-03T00:00:00-05:00  line 3    earlier
    gap: no rule matches from 2026-11-01T05:30:00-05:00 until 2026-11-02T00:00:00-05:00

    Traced 1 post for 5 years: 1 fault

    """
  with_tool(() => {
    expect run_command("trace short -z America/New_York --show labels 2026-11-01T04:30:00Z")
      == CommandResult { exit_code: 1, stdout: output }
  })
}

test "--show faults leaves out timelines, and posts that have no fault" with scenarios {
  output = """
    Posted 2026-01-01T09:00:00+00:00, traced until 2031-01-01T09:00:00+00:00
    gap: no rule matches from 2026-01-01T15:00:00+00:00 until 2026-01-02T00:00:00+00:00

    Traced 2 posts for 5 years: 1 fault

    """
  with_tool(() => {
    expect run_command("trace short -z UTC --show faults 2026-01-01T23:00:00Z 2026-01-01T09:00:00Z")
      == CommandResult { exit_code: 1, stdout: output }
  })
}

test "trace follows rounded counts" with scenarios {
  ladder = """
    when minutes < 45: \{minutes}m
    when hours < 22: \{hours.rounded}h
    when days < 26: \{days.rounded}d
    otherwise: earlier
    """
  output = """
    Posted 2026-01-10T12:00:00+00:00, traced until 2027-01-10T12:00:00+00:00
      2026-01-10T12:00:00+00:00  line 1    0m ... 44m
      2026-01-10T12:45:00+00:00  line 2    1h ... 22h
      2026-01-11T10:00:00+00:00  line 3    1d ... 26d
      2026-02-05T12:00:00+00:00  line 4    earlier

    Traced 1 post for 1 year: 0 faults

    """
  with_tool(() => {
    expect run_with(ladder, "trace a.ladder --zone UTC --years 1 2026-01-10T12:00:00Z")
      == CommandResult { stdout: output }
  })
}

// Gaps and unused rules

test "trace reports gaps and unused rules, and exits with 1" with scenarios {
  output = """
    Posted 2026-01-01T00:00:00+00:00, traced until 2027-01-01T00:00:00+00:00
      2026-01-01T00:00:00+00:00  line 1    today
      2026-01-02T00:00:00+00:00  no rule   (gap)
    gap: no rule matches from 2026-01-02T00:00:00+00:00 until the trace ends

    unused: line 2 matches, but never wins; line 1 comes first
    unused: line 3 never matches during the trace
    Traced 1 post for 1 year: 3 faults

    """
  with_tool(() => {
    expect run_command("trace patchy -z UTC --years 1 2026-01-01T00:00:00Z")
      == CommandResult { exit_code: 1, stdout: output }
  })
}

test "a rule is used if any post uses it" with scenarios {
  morning = "2026-01-01T09:00:00Z"
  night = "2026-01-01T23:00:00Z"
  with_tool(() => {
    expect run_command("trace patchy -z UTC {morning}").stdout.contains("unused: line 2")
    posts = each("{morning}\n{night}", "{night}\n{morning}")
    expect not run_command("trace patchy -z UTC", input: posts).stdout.contains("unused")
  })
}

// Backward labels

test "trace finds hours after yesterday in a ladder of rising limits" with scenarios {
  (today, yesterday) = each(("< 1", "< 2"), ("= 0", "<= 1"), ("< 1", "= 1"))
  ladder = """
    when calendar_days {today}: today
    when calendar_days {yesterday} and hours < 6: yesterday
    otherwise: \{hours}h
    """
  output = """
    Posted 2026-01-10T23:30:00+00:00, traced until 2027-01-10T23:30:00+00:00
      2026-01-10T23:30:00+00:00  line 1    today
      2026-01-11T00:00:00+00:00  line 2    yesterday
      2026-01-11T05:30:00+00:00  line 3    6h ... 8759h
    backward: at 2026-01-11T05:30:00+00:00, "6h" (line 3) comes after "yesterday" (line 2)

    Traced 1 post for 1 year: 1 fault

    """
  with_tool(() => {
    expect run_with(ladder, late_trace) == CommandResult { exit_code: 1, stdout: output }
  })
}

test "a rule that also tests another measure doesn't narrow those below it" with scenarios {
  ladder = """
    when calendar_days = 0 and minutes < 5: just now
    when calendar_days < 2 and hours < 6: recently
    otherwise: \{hours}h
    """
  output = """
    Posted 2026-01-10T23:30:00+00:00, traced until 2027-01-10T23:30:00+00:00
      2026-01-10T23:30:00+00:00  line 1    just now
      2026-01-10T23:35:00+00:00  line 2    recently
      2026-01-11T05:30:00+00:00  line 3    6h ... 8759h

    Traced 1 post for 1 year: 0 faults

    """
  with_tool(() => {
    expect run_with(ladder, late_trace) == CommandResult { stdout: output }
  })
}

test "trace finds a step back to words whose upper limit is in a rule above" with scenarios {
  ladder = """
    when hours < 1: just now
    when hours < 12 and calendar_days = 1: yesterday
    when hours >= 24: \{days}d
    when hours >= 1: hours ago
    """
  output = """
    Posted 2026-01-10T23:30:00+00:00, traced until 2027-01-10T23:30:00+00:00
      2026-01-10T23:30:00+00:00  line 1    just now
      2026-01-11T00:30:00+00:00  line 2    yesterday
      2026-01-11T11:30:00+00:00  line 4    hours ago
      2026-01-11T23:30:00+00:00  line 3    1d ... 364d
    backward: at 2026-01-11T11:30:00+00:00, "hours ago" (line 4) comes after "yesterday" (line 2)

    Traced 1 post for 1 year: 1 fault

    """
  with_tool(() => {
    expect run_with(ladder, late_trace) == CommandResult { exit_code: 1, stdout: output }
  })
}

test "a 0 that's shown, or a 0 in elapsed time, runs backward" with scenarios {
  ladder = """
    plural zero: n = 0
    when minutes < 30: \{minutes}m
    when hours < 6:
      zero: just now
      other: \{hours}h
    when calendar_days < 3: \{calendar_days} days ago
    otherwise:
      zero: this week at \{posted.time}
      other: \{calendar_weeks}w
    """
  output = """
    Posted 2027-01-04T08:00:00+00:00, traced until 2028-01-04T08:00:00+00:00
    backward: at 2027-01-04T08:30:00+00:00, "just now" (line 3) comes after "29m" (line 2)
    backward: at 2027-01-04T14:00:00+00:00, "0 days ago" (line 6) comes after "5h" (line 3)

    Traced 1 post for 1 year: 2 faults

    """
  with_tool(() => {
    expect run_with(ladder, "{faults_trace} 2027-01-04T08:00:00Z")
      == CommandResult { exit_code: 1, stdout: output }
  })
}

test "clocks that go back over midnight make today run backward" with scenarios {
  ladder = "when calendar_days = 0: today\nwhen calendar_days = 1: yesterday\notherwise: earlier"
  command = "trace a.ladder --zone America/St_Johns --years 1 --show labels"
  output = """
    Posted 2010-11-06T12:00:00-02:30, traced until 2011-11-06T11:00:00-03:30
      2010-11-06T12:00:00-02:30  line 1    today
      2010-11-07T00:00:00-02:30  line 2    yesterday
      2010-11-06T23:01:00-03:30  line 1    today
      2010-11-07T00:00:00-03:30  line 2    yesterday
      2010-11-08T00:00:00-03:30  line 3    earlier
    backward: at 2010-11-06T23:01:00-03:30, "today" (line 1) comes after "yesterday" (line 2)

    Traced 1 post for 1 year: 1 fault

    """
  with_tool(() => {
    expect run_with(ladder, "{command} 2010-11-06T12:00:00-02:30")
      == CommandResult { exit_code: 1, stdout: output }
  })
}

test "hours that are worded as minutes are one fault, though each of them comes back"
    with scenarios {
  ladder = """
    when minutes < 60: \{minutes} min
    when hours < 24: \{hours} min
    otherwise: earlier
    """
  output = """
    Posted 2027-01-08T10:00:00+00:00, traced until 2028-01-08T10:00:00+00:00
      2027-01-08T10:00:00+00:00  line 1    0 min ... 59 min
      2027-01-08T11:00:00+00:00  line 2    1 min ... 23 min
      2027-01-09T10:00:00+00:00  line 3    earlier
    backward: at 2027-01-08T11:00:00+00:00, "1 min" (line 2) comes back after "59 min" (line 1)

    Traced 1 post for 1 year: 1 fault

    """
  with_tool(() => {
    expect run_with(ladder, "trace a.ladder --zone UTC --years 1 2027-01-08T10:00:00Z")
      == CommandResult { exit_code: 1, stdout: output }
  })
}

test "a plural form's words come back under their own rule, in a trace from 29 February"
    with scenarios {
  ladder = """
    plural one: n = 1
    when days = 3: a while ago
    when days < 30:
      one: 5d
      other: \{days}d
    """
  output = """
    Posted 2028-02-29T12:00:00+00:00, traced until 2029-02-28T12:00:00+00:00
    gap: no rule matches from 2028-03-30T12:00:00+00:00 until the trace ends
    backward: at 2028-03-05T12:00:00+00:00, "5d" (line 3) comes back after "4d" (line 3)

    Traced 1 post for 1 year: 2 faults

    """
  with_tool(() => {
    expect run_with(ladder, "{faults_trace} 2028-02-29T12:00:00Z")
      == CommandResult { exit_code: 1, stdout: output }
  })
}

// Untrue words

test "trace reports words that are untrue" with scenarios {
  command = "trace a.ladder --zone America/New_York --years 1 --show faults"
  output = """
    Posted 2026-03-07T23:30:00-05:00, traced until 2027-03-07T23:30:00-05:00
    untrue: "today" (line 1) from 2026-03-08T00:00:00-05:00 until 2026-03-09T00:30:00-04:00
    untrue: "yesterday" (line 3) from 2026-03-09T00:30:00-04:00 until 2026-03-10T00:30:00-04:00

    Traced 1 post for 1 year: 2 faults

    """
  with_tool(() => {
    expect run_with(untrue_ladder, "{command} 2026-03-07T23:30:00-05:00")
      == CommandResult { exit_code: 1, stdout: output }
  })
}

test "a means line may follow plural forms, and equate two measures" with scenarios {
  ladder = """
    plural one: n = 1
    when hours < 24: \{hours}h
    when days < 3:
      one: a day ago
      other: \{days} days ago
      means: calendar_days = days
    otherwise: long ago
      means: months >= 1 and years >= 1
    """
  output = """
    Posted 2026-01-10T18:00:00+00:00, traced until 2027-01-10T18:00:00+00:00
    untrue: "a day ago" (line 3) from 2026-01-12T00:00:00+00:00 until 2026-01-12T18:00:00+00:00
    untrue: "2 days ago" (line 3) from 2026-01-13T00:00:00+00:00 until 2026-01-13T18:00:00+00:00
    untrue: "long ago" (line 7) from 2026-01-13T18:00:00+00:00 until 2027-01-10T00:00:00+00:00

    Traced 1 post for 1 year: 3 faults

    """
  with_tool(() => {
    expect run_with(ladder, "{faults_trace} 2026-01-10T18:00:00Z")
      == CommandResult { exit_code: 1, stdout: output }
  })
}

test "a means line finds rounded days that call yesterday's post 2 days old" with scenarios {
  ladder = """
    when hours < 36: \{hours}h
    when hours < 84: \{days.rounded} days ago
      means: calendar_days = days.rounded
    when days < 12: \{weeks.rounded}w
      means: weeks.rounded = calendar_weeks
    otherwise: earlier
    """
  output = """
    Posted 2027-01-07T08:00:00+00:00, traced until 2028-01-07T08:00:00+00:00
    untrue: "2 days ago" (line 2) from 2027-01-08T20:00:00+00:00 until 2027-01-09T00:00:00+00:00
    untrue: "3 days ago" (line 2) from 2027-01-09T20:00:00+00:00 until 2027-01-10T00:00:00+00:00
    untrue: "1w" (line 4) from 2027-01-10T20:00:00+00:00 until 2027-01-11T00:00:00+00:00
    untrue: "2w" (line 4) from 2027-01-17T20:00:00+00:00 until 2027-01-18T00:00:00+00:00

    Traced 1 post for 1 year: 4 faults

    """
  with_tool(() => {
    expect run_with(ladder, "{faults_trace} 2027-01-07T08:00:00Z")
      == CommandResult { exit_code: 1, stdout: output }
  })
}

test "untrue lines follow the backward ones, with every --show" with scenarios {
  ladder = """
    when calendar_days = 1 and hours < 6: yesterday
      means: hours >= 1
    when hours >= 1: \{hours}h
      means: days < 2
    """
  ending = """
    gap: no rule matches from 2026-01-10T23:30:00+00:00 until 2026-01-11T00:00:00+00:00
    backward: at 2026-01-11T05:30:00+00:00, "6h" (line 3) comes after "yesterday" (line 1)
    untrue: "yesterday" (line 1) from 2026-01-11T00:00:00+00:00 until 2026-01-11T00:30:00+00:00
    untrue: "48h" (line 3) from 2026-01-12T23:30:00+00:00 until the trace ends

    Traced 1 post for 1 year: 4 faults

    """
  with_tool(() => {
    traced = run_with(ladder, "{late_trace} --show {each("faults", "rules", "labels")}")
    expect traced.exit_code == 1
    expect traced.stdout.ends_with(ending)
  })
}
