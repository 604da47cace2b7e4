// These tests run the real main on a simulated machine.
import server/scenarios { CommandResult, run_command }

const short_ladder: Str = """
  when hours < 6: \{hours}h
  when calendar_days = 1: yesterday
  when calendar_days >= 2: earlier
  """

fn with_tool(scene: fn()) {
  files: List<(Str, [u8])> = [("short", short_ladder.bytes), ("bad", "\nwhen days: x".bytes)]
  scenarios.run(main, autostart: false, files: files, scene)
}

fn refusal(message: Str) -> CommandResult {
  CommandResult { exit_code: 2, stderr: "ago: {message}\n" }
}

fn not_a_time(text: Str) -> Text {
  "\"{text}\" isn't a time such as 2026-03-07T23:30:00-05:00, in the years 1 to 9998"
}

test "label prints a row for each post, from arguments or standard input" with scenarios {
  command = "label short --zone America/New_York --now 2026-03-08T12:00:00-04:00"
  rows = """
    2026-03-08T10:15:00-04:00\t1h\t2026-03-08T12:15:00-04:00\tline 1
    2026-03-07T23:30:00-05:00\tyesterday\t2026-03-09T00:00:00-04:00\tline 2
    2025-12-31T19:00:00-05:00\tearlier\tnever\tline 3

    """
  with_tool(() => {
    expect run_command("{command} 2026-03-08T14:15:00Z 2026-03-08T04:30:00Z 2026-01-01T00:00:00Z")
      == CommandResult { stdout: rows }

    input = "2026-03-08T14:15:00Z\r\n\n 2026-03-08T04:30:00Z \n2026-01-01T00:00:00Z"
    expect run_command(command, input: input) == CommandResult { stdout: rows }
    expect run_command(command) == CommandResult {}
  })
}

test "a post in a gap is shown with the gap's end, and the exit code is 1" with scenarios {
  with_tool(() => {
    expect run_command("label short -z UTC --now 2026-01-01T12:00:00Z 2026-01-01T01:00:00Z")
      == CommandResult {
        exit_code: 1,
        stdout: "2026-01-01T01:00:00+00:00\t(gap)\t2026-01-02T00:00:00+00:00\tno rule\n",
      }
  })
}

test "the viewer's clock is this machine's by default" with scenarios {
  with_tool(() => {
    posted = Clock.now() - 90m
    row = run_command("TZ=JST-9 label short {posted}").stdout
    expect row.contains("+09:00\t1h\t")
  })
}

test "bad input is refused with exit code 2" with scenarios {
  with_tool(() => {
    expect run_command("label missing") == refusal(`"missing": no such file or folder`)
    expect run_command("label bad") == refusal("bad:2: expected <, <=, =, >= or >")
    expect run_command("label short -z Mars") == refusal(`"Mars" isn't a known time zone`)
    expect run_command("label short --now noon") == refusal("--now: {not_a_time("noon")}")
    expect run_command("label short 2026-01-01") == refusal(not_a_time("2026-01-01"))
    expect run_command("label short", input: "\nx\n") == refusal("input line 2: {not_a_time("x")}")
    expect run_command("label").exit_code == 2
  })
}
