// Runs `ago label`.
import tasks
import server/scenarios { CommandResult, becomes_true, run_command, start_command }
import ../main { run_with, untrue_ladder, with_tool }

// Rows

test "label prints a row for each post, from arguments or standard input" with scenarios {
  command = "label short --zone America/New_York --now 2026-03-08T12:00:00-04:00"
  rows = """
    2026-03-08T10:15:00-04:00\t1h\t2026-03-08T12:15:00-04:00\tline 1
    2026-03-07T23:30:00-05:00\tyesterday\t2026-03-09T00:00:00-04:00\tline 2
    2025-12-31T19:00:00-05:00\tearlier\tnever\tline 3

    """
  with_tool(() => {
    expect run_command("{command} 2026-03-08T14:15:00Z 2026-03-08T04:30:00Z 2026-01-01T00:00:00Z")
      == CommandResult { stdout: rows }

    input = "2026-03-08T14:15:00Z\r\n\n 2026-03-08T04:30:00Z \n2026-01-01T00:00:00Z"
    expect run_command(command, input: input) == CommandResult { stdout: rows }
    expect run_command(command) == CommandResult {}
  })
}

test "a post in a gap is shown with the gap's end, and the exit code is 1" with scenarios {
  with_tool(() => {
    expect run_command("label short -z UTC --now 2026-01-01T12:00:00Z 2026-01-01T01:00:00Z")
      == CommandResult {
        exit_code: 1,
        stdout: "2026-01-01T01:00:00+00:00\t(gap)\t2026-01-02T00:00:00+00:00\tno rule\n",
      }
  })
}

test "the posts after one in a gap are labeled too" with scenarios {
  command = "label short --zone America/New_York --now 2027-03-14T23:30:00-04:00"
  input = "2027-03-13T05:00:00Z\n\n2027-03-14T06:00:00Z\n2027-03-13T04:59:59Z\n"
  rows = """
    2027-03-13T00:00:00-05:00\tyesterday\t2027-03-15T00:00:00-04:00\tline 2
    2027-03-14T01:00:00-05:00\t(gap)\t2027-03-15T00:00:00-04:00\tno rule
    2027-03-12T23:59:59-05:00\tearlier\tnever\tline 3

    """
  with_tool(() => {
    expect run_command(command, input: input) == CommandResult { exit_code: 1, stdout: rows }
  })
}

test "a wording shows the post's date and time, by the ladder's settings" with scenarios {
  ladder = """
    week starts: sunday
    weekday names: Mon, Tue, Wed, Thu, Fri, Sat, Sun
    month names: Jan, Feb, Mar, Apr, May, Jun, Jul, Aug, Sep, Oct, Nov, Dec
    when calendar_weeks = 0: \{posted.weekday} \{posted.time}
    when months < 1: \{posted.day} \{posted.month}
    when calendar_years = 0: \{months}mo
    otherwise: \{posted.year}
    """
  viewer = "--zone Europe/Berlin --now 2027-02-28T12:00:00+01:00"
  posts = "2027-02-27T23:05:00Z 2027-01-31T11:00:00Z 2027-01-28T17:00:00Z 2026-12-31T22:59:59Z"
  rows = """
    2027-02-28T00:05:00+01:00\tSun 00:05\t2027-03-07T00:00:00+01:00\tline 4
    2027-01-31T12:00:00+01:00\t31 Jan\t2027-03-01T00:00:00+01:00\tline 5
    2027-01-28T18:00:00+01:00\t1mo\t2027-03-28T00:00:00+01:00\tline 6
    2026-12-31T23:59:59+01:00\t2026\tnever\tline 7

    """
  with_tool(() => {
    expect run_with(ladder, "label a.ladder {viewer} {posts}") == CommandResult { stdout: rows }
  })
}

test "a row is the same even where the label's words are untrue" with scenarios {
  command = "label a.ladder --zone America/New_York --now 2026-03-09T12:00:00-04:00"
  row = "2026-03-07T23:30:00-05:00\tyesterday\t2026-03-10T00:30:00-04:00\tline 3\n"
  with_tool(() => {
    expect run_with(untrue_ladder, "{command} 2026-03-07T23:30:00-05:00")
      == CommandResult { stdout: row }
  })
}

// The viewer's clock

test "the viewer's clock is this machine's by default" with scenarios {
  with_tool(() => {
    posted = Clock.now() - 90m
    row = run_command("TZ=JST-9 label short {posted}").stdout
    expect row.contains("+09:00\t1h\t")
  })
}

test "a viewer who is 24 hours from UTC gets times in UTC, and labels by their own calendar"
    with scenarios {
  (viewer, day) = each(("XXX-24", 11), ("XXX24", 9))
  ladder = "when calendar_days = 0: day \{posted.day}\notherwise: earlier"
  posted = "2026-01-10T11:00:00Z"
  trace_output = """
    Posted 2026-01-10T11:00:00Z, traced until 2031-01-10T11:00:00Z
      2026-01-10T11:00:00Z       line 1    day {day}
      2026-01-11T00:00:00Z       line 2    earlier

    Traced 1 post for 5 years: 0 faults

    """
  with_tool(() => {
    expect run_with(ladder, "TZ={viewer} label a.ladder --now {posted} {posted}")
      == CommandResult { stdout: "{posted}\tday {day}\t2026-01-11T00:00:00Z\tline 1\n" }
    expect run_with(ladder, "TZ={viewer} trace a.ladder {posted}")
      == CommandResult { stdout: trace_output }
  })
}

test "a post that arrives while the command runs isn't from the future" with scenarios {
  with_tool(() => {
    tool = start_command("label short -z UTC")
    _ = tasks.sleep(2s)
    tool.type_text("{Clock.now()}\n")
    tool.close_input()
    expect tool.wait_for_exit(1s) == 0
    expect tool.stdout().split('\t').get(1) == "0h"
  })
}

type Seconds = Int where 0 <= it <= 200_000
data Arrival { wait: Seconds, age: Seconds }
type Feed = List<Arrival> where it.size <= 5

test "each row is true when it's printed, however slowly the posts arrive" (feed: Feed)
    with scenarios {
  with_tool(() => {
    tool = start_command("label short -z UTC")
    var rows = ""
    for arrival in feed {
      // Each arrives as a second begins, so that no midnight falls between then and its reading.
      _ = tasks.sleep(Clock.now().round_up(1s) - Clock.now() + arrival.wait * 1s)
      now = Clock.now()
      posted = now - arrival.age * 1s
      tool.type_text("{posted}\n")
      rows += run_command("label short -z UTC --now {now} {posted}").stdout
      expect becomes_true(1s, () => tool.stdout().size >= rows.size)
      expect tool.stdout() == rows
    }

    tool.close_input()
    expect tool.wait_for_exit(1s) == if rows.contains("(gap)") { 1 } else { 0 }
  })
}

test "--now holds for every post, however late it arrives" with scenarios {
  with_tool(() => {
    tool = start_command("label short -z UTC --now 2026-01-01T02:00:00Z")
    _ = tasks.sleep(2h)
    tool.type_text("2026-01-01T00:00:00Z\n")
    tool.close_input()
    expect tool.wait_for_exit(1s) == 0
    expect tool.stdout() == "2026-01-01T00:00:00+00:00\t2h\t2026-01-01T03:00:00+00:00\tline 1\n"
  })
}

// Rounded counts

test "a wording rounds to the nearest unit, while its rule's test counts whole ones"
    with scenarios {
  ladder = """
    plural one: n = 1
    when minutes < 45: just now
    when hours < 2:
      one: an hour ago
      other: \{hours.rounded} hours ago
    otherwise: earlier
    """
  viewer = "--zone UTC --now 2026-01-10T12:00:00Z"
  posts = "2026-01-10T11:20:00Z 2026-01-10T10:30:00Z 2026-01-10T10:01:00Z 2026-01-10T10:00:00Z"
  rows = """
    2026-01-10T11:20:00+00:00\tjust now\t2026-01-10T12:05:00+00:00\tline 2
    2026-01-10T10:30:00+00:00\t2 hours ago\t2026-01-10T12:30:00+00:00\tline 3
    2026-01-10T10:01:00+00:00\t2 hours ago\t2026-01-10T12:01:00+00:00\tline 3
    2026-01-10T10:00:00+00:00\tearlier\tnever\tline 6

    """
  with_tool(() => {
    expect run_with(ladder, "label a.ladder {viewer} {posts}") == CommandResult { stdout: rows }
  })
}

test "the plural form goes by the rounded count" with scenarios {
  ladder = """
    plural one: n % 10 = 1 and n % 100 != 11
    plural few: n % 10 = 2..4 and n % 100 != 12..14
    when hours < 510:
      one: \{days.rounded} день назад
      few: \{days.rounded} дня назад
      other: \{days.rounded} дней назад
    otherwise: давно
    """
  viewer = "--zone Europe/Moscow --now 2026-01-22T12:00:00+03:00"
  posts = "2026-01-01T09:00:00+03:00"
  rows = """
    2026-01-01T09:00:00+03:00\t21 день назад\t2026-01-22T15:00:00+03:00\tline 3

    """
  with_tool(() => {
    expect run_with(ladder, "label a.ladder {viewer} {posts}") == CommandResult { stdout: rows }
  })
}

test "a ladder may round in some rules and not in others" with scenarios {
  ladder = """
    when seconds < 2: \{seconds.rounded}s
    when minutes < 2: \{minutes.rounded}m
    when days < 7: \{days}d
    when weeks < 2: \{weeks.rounded}w
    otherwise: long ago
    """
  viewer = "--zone America/New_York --now 2026-03-12T12:00:00-04:00"
  posts = "2026-03-12T11:58:20-04:00 2026-03-10T13:00:00-04:00 2026-03-01T23:00:00-05:00"
  rows = """
    2026-03-12T11:58:20-04:00\t2m\t2026-03-12T12:00:20-04:00\tline 2
    2026-03-10T13:00:00-04:00\t1d\t2026-03-12T13:00:00-04:00\tline 3
    2026-03-01T23:00:00-05:00\t2w\t2026-03-16T00:00:00-04:00\tline 4

    """
  with_tool(() => {
    expect run_with(ladder, "label a.ladder {viewer} {posts}") == CommandResult { stdout: rows }
  })
}
