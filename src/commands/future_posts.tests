// Runs the commands on posts from the future, and on rules for them.
import server/scenarios { CommandResult }
import ../main { faults_trace, late_trace, run_with, with_tool }

// Rules that are only untested

test "a rule for future posts is untested, and isn't a fault" with scenarios {
  ladder = """
    when seconds < 0: scheduled
    when hours < 1: just now
    otherwise: \{hours}h
    """
  timeline = """
    Posted 2026-01-10T23:30:00+00:00, traced until 2027-01-10T23:30:00+00:00
      2026-01-10T23:30:00+00:00  line 2    just now
      2026-01-11T00:30:00+00:00  line 3    1h ... 8759h

    """
  ending = """
    untested: line 1 is only for posts from the future
    Traced 1 post for 1 year: 0 faults

    """
  with_tool(() => {
    expect run_with(ladder, late_trace) == CommandResult { stdout: "{timeline}\n{ending}" }
    expect run_with(ladder, "{late_trace} --show faults") == CommandResult { stdout: ending }

    every_label = run_with(ladder, "{late_trace} --show labels")
    expect every_label.exit_code == 0
    expect every_label.stdout.ends_with(" 8759h\n\n{ending}")
  })
}

test "untested rules and unused ones are listed together, in the ladder's order" with scenarios {
  ladder = """
    when years > 5: long ago
    when seconds <= -1 and calendar_days = 0: later today
    when calendar_days = -1: tomorrow
    when hours < 1: just now
    when minutes = -5..0: about now
    otherwise: \{hours}h
    """
  output = """
    unused: line 1 never matches during the trace
    untested: line 2 is only for posts from the future
    untested: line 3 is only for posts from the future
    unused: line 5 matches, but never wins; line 4 comes first
    Traced 1 post for 1 year: 2 faults

    """
  with_tool(() => {
    expect run_with(ladder, "{late_trace} --show faults")
      == CommandResult { exit_code: 1, stdout: output }
  })
}

test "a rule for future posts is like any other once it matches" with scenarios {
  // Half a minute after this post, Newfoundland went back to the day before.
  command = "trace a.ladder -z America/St_Johns --show faults 2010-11-07T00:00:30-02:30"
  hidden = """
    unused: line 2 matches, but never wins; line 1 comes first
    Traced 1 post for 5 years: 1 fault

    """
  with_tool(() => {
    expect run_with("otherwise: posted\nwhen calendar_days < 0: posted", command)
      == CommandResult { exit_code: 1, stdout: hidden }

    expect run_with("when calendar_days < 0: posted\notherwise: posted", command)
      == CommandResult { stdout: "Traced 1 post for 5 years: 0 faults\n" }
  })
}

// Rules below one that covers the future

test "a rule for future posts is a fault below one that covers the future" with scenarios {
  ladder = """
    when seconds < 60: just now
    when seconds < 0: scheduled
    otherwise: \{hours}h
    when calendar_days = -1: tomorrow
    """
  output = """
    unused: line 2 is for posts from the future, but line 1 comes first
    unused: line 4 is for posts from the future, but line 1 comes first
    Traced 1 post for 1 year: 2 faults

    """
  with_tool(() => {
    expect run_with(ladder, "{faults_trace} 2027-01-07T08:00:00Z")
      == CommandResult { exit_code: 1, stdout: output }
  })
}

test "check counts a rule for future posts as a flaw only below one that covers the future"
    with scenarios {
  ladder = """
    when calendar_days < 0: another day
    when minutes < -5: later today
    when seconds = -60..59: just now
    when minutes = -5..-2: soon
    when calendar_days < 1: today
    when seconds < 0: scheduled
    otherwise: earlier
    """
  posts = "--from 2027-01-07T00:00:00Z --until 2027-01-08T00:00:00Z --every 360 --years 1"
  output = """
    untested: line 1 is only for posts from the future
    untested: line 2 is only for posts from the future
    untested: line 4 is only for posts from the future
    unused: line 6 is for posts from the future, but line 5 comes first
    Checked 4 posts in 1 zone for 1 year: 1 flaw

    """
  with_tool(() => {
    expect run_with(ladder, "check a.ladder --zone UTC {posts}")
      == CommandResult { exit_code: 1, stdout: output }
  })
}

test "a rule below one that covers the future is a fault, though it wins where clocks go back"
    with scenarios {
  ladder = "when calendar_days < 1: today\nwhen seconds < 0: scheduled\notherwise: earlier"
  posted = "2010-11-06T23:30:00-03:30"
  label = "label a.ladder --zone America/St_Johns --now 2010-11-07T00:00:30-02:30 {posted}"
  trace = "trace a.ladder --zone America/St_Johns --years 1 --show faults {posted}"
  row = "{posted}\tscheduled\t2010-11-06T23:01:00-03:30\tline 2\n"
  output = """
    unused: line 2 is for posts from the future, but line 1 comes first
    Traced 1 post for 1 year: 1 fault

    """
  with_tool(() => {
    expect run_with(ladder, label) == CommandResult { stdout: row }
    expect run_with(ladder, trace) == CommandResult { exit_code: 1, stdout: output }
  })
}

// Labels

test "a half goes to the greater number for a post from the future" with scenarios {
  ladder = """
    when minutes < -80: \{hours.rounded}h
    when minutes < -30: soon
    when seconds < 0: \{hours.rounded}h
    otherwise: posted
    """
  viewer = "--zone UTC --now 2026-01-10T12:00:00Z"
  posts = "2026-01-10T13:30:00Z 2026-01-10T12:30:00Z"
  rows = """
    2026-01-10T13:30:00+00:00\t-1h\t2026-01-10T12:10:00+00:00\tline 1
    2026-01-10T12:30:00+00:00\t0h\t2026-01-10T12:30:00+00:00\tline 3

    """
  with_tool(() => {
    expect run_with(ladder, "label a.ladder {viewer} {posts}") == CommandResult { stdout: rows }
  })
}
