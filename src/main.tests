// What the tests in commands/ share. They run the real main on a simulated machine.
import server/scenarios { CommandResult, run_command, write_file }
import ./samples

const short_ladder: Str = """
  when hours < 6: \{hours}h
  when calendar_days = 1: yesterday
  when calendar_days >= 2: earlier
  """

const patchy_ladder: Str = """
  when calendar_days = 0: today
  when hours < 3: lately
  when years = 1: last year
  """

pub const untrue_ladder: Str = """
  when days < 1: today
    means: calendar_days = 0
  when days = 1: yesterday
    means: calendar_days = 1
  otherwise: \{days} days ago
  """

// A year's trace of a post that's made half an hour before midnight.
pub const late_trace: Str = "trace a.ladder --zone UTC --years 1 2026-01-10T23:30:00Z"

// A year's faults, for the posts that follow it.
pub const faults_trace: Str = "trace a.ladder --zone UTC --years 1 --show faults"

// Runs the scene on a machine with the ladders short, patchy, flawed and bad.
pub fn with_tool(scene: fn()) {
  files: List<(Str, [u8])> = [
    ("short", short_ladder.bytes),
    ("patchy", patchy_ladder.bytes),
    ("flawed", samples.flawed.bytes),
    ("bad", "\nwhen days: x".bytes),
  ]
  scenarios.run(main, autostart: false, files: files, scene)
}

// Saves the ladder as a.ladder, for the command to name.
pub fn run_with(ladder: Str, command: Str, input: Str = "") -> CommandResult {
  write_file("a.ladder", ladder)
  run_command(command, input: input)
}
