// The command line: it reads the ladder and the posts, and chooses the exit code.
import cli
import io
import system
import tzdata
import zone { Zone }
import ./checker
import ./clock { Instant }
import ./ladder { Ladder }
import ./ladder_file
import ./plan { Minutes, Plan }
import ./report
import ./tracer { Detail, Tracer }

// Labels posts by a ladder of wording rules, and tests that ladder. A POSTED time is written as
// 2026-03-07T23:30:00-05:00. With none, they're read from standard input, one on each line.
type Command =
  // print each post's label and its expiry
  | label(ladder: cli.File, posted: List<Text>, LabelOptions)
  // follow each post for years, and report the ladder's faults
  | trace(ladder: cli.File, posted: List<Text>, TraceOptions)
  // trace many posts in several zones, and report each flaw once
  | check(ladder: cli.File, CheckOptions)

data LabelOptions {
  zone: Text?,  // the viewer's time zone, such as Europe/Berlin (default: this machine's)
  now: Text?,   // the time of viewing (default: the present)
}

data TraceOptions {
  zone: Text?,  // the viewer's time zone, such as Europe/Berlin (default: this machine's)
  years: clock.Years = 5,  // how long to follow each post
  show: Detail = :rules,  // how much to print
}

data CheckOptions {
  zones: List<Text>,       // a viewer's time zone, such as Europe/Berlin (required)
  from: Text,              // the time of the first post
  until: Text?,            // make posts before this time (default: a year after the first)
  interval: Minutes = 30,  // the time between posts
  years: clock.Years = 5,  // how long to follow each post
}

Command is cli.Cli
TraceOptions is cli.Cli { zone as "-z --zone NAME", show as "--show" }
LabelOptions is cli.Cli { zone as "-z --zone NAME", now as "--now TIME" }

CheckOptions is cli.Cli {
  zones as "-z --zone NAME",
  from as "--from TIME",
  until as "--until TIME",
  interval as "--every MINUTES"
}

table Outcome  | exit_code: u8 {
  clean        | 0
  faults_found | 1
}

type BadInput { message: Text }

fn main() -> u8 {
  outcome = run() catch e {
    message = match e {
      cli.Error(error) => return cli.report(error)
      BadInput(bad) => bad.message
      io.Error(error) => "{error}"
    }

    return io.report(2, "ago: {system.unquoted_line(message)}")
  }

  outcome.exit_code
}

fn run() -> Outcome {
  command = cli.read<Command>("ago", reject_repeats: true, prints_help: false) catch e {
    if e.reason != :help { fail e }

    // If cli printed the help, a failed write would exit with 101.
    io.with_stdout(print => for line in e.help { print("{line}\n") })
    return :clean
  }

  match command {
    :label(file, posted, options) => label_posts(read_ladder(file), posted, options)
    :trace(file, posted, options) => trace_posts(read_ladder(file), posted, options)
    :check(file, options) => check_ladder(read_ladder(file), read_plan(options))
  }
}

fn label_posts(ladder: Ladder, posted: [Text], options: LabelOptions) -> Outcome {
  viewer = find_zone(options.zone)
  given_now = options.now.map(text => read_instant(text, "--now: "))
  var outcome = Outcome.clean
  io.with_stdout(print => for_each_post(posted, at => {
    // Standard input may stay open for hours, so each post gets its own look at the clock.
    now = given_now else present()
    post = ladder.post(at, viewer)
    if ladder.winner(post, now) is none { outcome = :faults_found }
    print(report.label_row(ladder, post, now))
  }))

  outcome
}

fn present() -> Instant {
  Instant.of(Clock.now().micros())
    else fail BadInput { message: "this machine's clock isn't in the years 1 to 9998" }
}

fn trace_posts(ladder: Ladder, posted: [Text], options: TraceOptions) -> Outcome {
  viewer = find_zone(options.zone)
  var tracer = Tracer(ladder, options.show)
  io.with_stdout(print => {
    for_each_post(posted, at => {
      end = clock.years_after(at, options.years) else fail too_late()
      tracer.follow(ladder.post(at, viewer), end, print)
    })

    // With no posts, every rule would look unused.
    if tracer.post_count == 0 { fail BadInput { message: "there are no posts to trace" } }
    tracer.finish(options.years, print)
  })

  if tracer.fault_count == 0 { :clean } else { :faults_found }
}

fn too_late() -> BadInput { BadInput { message: "a trace can't go past the year 9998" } }

fn check_ladder(ladder: Ladder, plan: Plan) -> Outcome {
  var flaw_count = 0
  io.with_stdout(print => { flaw_count = checker.check(ladder, plan, print) })
  if flaw_count == 0 { :clean } else { :faults_found }
}

fn read_plan(options: CheckOptions) -> Plan {
  zones = find_zones(options.zones)
  from = read_instant(options.from, "--from: ")
  given_until = options.until.map(text => read_instant(text, "--until: "))
  until = given_until else clock.years_after(from, 1) else fail too_late()
  if until <= from { fail BadInput { message: "--until must be after --from" } }

  plan = Plan { zones, from, until, interval: options.interval, years: options.years }
  if not plan.fits_in_time() { fail too_late() }
  plan
}

fn find_zones(names: [Text]) -> List<Zone> {
  if names.is_empty() { fail BadInput { message: "check needs at least one --zone" } }

  var zones = List<Zone>()
  for index, name in names {
    if names[..index].has(name) {
      fail BadInput { message: "the zone \"{name}\" is given twice" }
    }

    zones.push(find_zone(name))
  }

  zones
}

fn read_ladder(file: cli.File) -> Ladder {
  ladder_file.parse(io.read_text(file.path())) catch ladder_file.ParseError(e) {
    fail BadInput { message: "{file.text()}:{e.line}: {e.message}" }
  }
}

fn find_zone(name: Text?) -> Zone {
  if name is some(named) {
    return tzdata.load(named) else fail BadInput { message: "\"{named}\" isn't a known time zone" }
  }

  zone.local(system.time_zone()) catch e { fail BadInput { message: "{e}" } }
}

// Reads standard input if the command line has no posts.
fn for_each_post(posted: [Text], handle: fn(Instant) fails BadInput | io.Error) {
  for text in posted { handle(read_instant(text, "")) }
  if not posted.is_empty() { return }

  var line_number = 0
  io.stdin().each_line(line => {
    line_number += 1
    text = line.trim()
    if not text.is_empty() { handle(read_instant(text, "input line {line_number}: ")) }
  })
}

fn read_instant(text: [u8], place: Str) -> Instant {
  clock.parse(text) else {
    expected = "a time such as 2026-03-07T23:30:00-05:00, in the years 1 to 9998"
    fail BadInput { message: "{place}\"{text.utf8_lossy()}\" isn't {expected}" }
  }
}
