// Traces all of a plan's posts, and prints each of the ladder's flaws once, with an example.
import ./backward
import ./clock { Instant }
import ./coverage { Coverage }
import ./flaw { Flaw }
import ./ladder { Ladder }
import ./plan { Plan }
import ./post { Post }
import ./report
import ./timeline
import ./tracer { Tracer }

// How many traces show a flaw, and the number of the first.
data Tally { count: Size, first: Size }

data Survey { tallies: Map<Flaw, Tally>, coverage: Coverage }

// Returns the number of flaws.
pub fn check<E>(ladder: Ladder, plan: Plan, print: fn([u8]) fails E) -> Int fails E {
  require plan.fits_in_time()

  // A ladder never passes if one of the traces shows a flaw.
  claim every flaw: Flaw, trace: Size {
    if succeeds and shows(flaw, ladder, plan, trace) { result > 0 }
  }

  Survey { tallies, coverage } = survey(ladder, plan)
  for flaw in tallies.keys().sorted_by(flaw => flaw.rank()) {
    Tally { count, first } = tallies[flaw]
    post = plan.post(ladder, first)
    print(report.flaw_heading(ladder, flaw, count, plan.trace_count()))
    print(report.example(post, first_fault(flaw, ladder, post, end_of(plan, post))))
  }

  flaw_count = tallies.size + coverage.report_unused(print)
  print(report.check_summary(plan, flaw_count))
  flaw_count
}

fn survey(ladder: Ladder, plan: Plan) -> Survey {
  claim are_exact(result.tallies, ladder, plan, plan.trace_count())
  claim is_of_plan(result.coverage, ladder, plan, plan.trace_count())

  var tallies = Map<Flaw, Tally>(), coverage = Coverage(ladder)
  for trace in 0..plan.trace_count() {
    invariant are_exact(tallies, ladder, plan, trace)
    invariant is_of_plan(coverage, ladder, plan, trace)

    post = plan.post(ladder, trace)
    end = end_of(plan, post)
    stretches = timeline.stretches(ladder, post, end)
    coverage.add(post, end, stretches)
    flaws = flaw.find(ladder, post, stretches, backward.find(ladder, post, stretches))
    prove every each: Flaw { flaws.has(each) == shows(each, ladder, plan, trace) }
    count_in(edit tallies, flaws, trace)
  }

  Survey { tallies, coverage }
}

fn count_in(edit tallies: Map<Flaw, Tally>, flaws: Set<Flaw>, trace: Size) {
  claim every each: Flaw {
    before = (old tallies).get(each)
    if flaws.has(each) {
      tallies.get(each) is some(tally)
        and tally.count == (before?.count else 0) + 1
        and tally.first == (before?.first else trace)
    } else {
      tallies.get(each) == before
    }
  }

  for found in flaws {
    tallies.get_or_insert(found, Tally { count: 0, first: trace }).count += 1
  }
}

fn end_of(plan: Plan, post: Post) -> Instant {
  clock.years_after(post.at, plan.years) else panic("the plan fits in time")
}

// Traces the post again as `ago trace` does, and returns its first line for that flaw.
fn first_fault(wanted: Flaw, ladder: Ladder, post: Post, end: Instant) -> Text {
  var tracer = Tracer(ladder, :faults)
  findings = tracer.examine(post, end)
  line = match wanted {
    :gap_at_post | :gap_after(_) => findings.gaps
      .first_where(gap => flaw.of_gap(ladder, post, gap) == wanted)
      .map(gap => report.gap(post, gap, end))
    :backward(_, _) => findings.reversals
      .first_where(found => flaw.of_reversal(found) == wanted)
      .map(found => report.reversal(ladder, post, found))
    :untrue(rule) => findings.untruths
      .first_where(period => period.rule == rule)
      .map(period => report.untruth(ladder, post, period, end))
  }

  line else panic("the trace showed this flaw before")
}

// Whether the plan's trace with that number shows the flaw.
spec fn shows(flaw: Flaw, ladder: Ladder, plan: Plan, trace: Int) -> Bool {
  if not 0 <= trace < plan.trace_count() { return false }
  post = plan.post(ladder, trace)
  end = clock.years_after(post.at, plan.years) else return false
  flaw.is_in(ladder, post, end, backward.find(ladder, post, timeline.stretches(ladder, post, end)))
}

// How many of the first `done` traces show the flaw.
spec fn times_shown(flaw: Flaw, ladder: Ladder, plan: Plan, done: Int) -> Int {
  if done <= 0 { return 0 }
  times_shown(flaw, ladder, plan, done - 1)
    + if shows(flaw, ladder, plan, done - 1) { 1 } else { 0 }
}

// Whether there's a tally for just the flaws that the first `done` traces show, and each is right.
spec fn are_exact(tallies: Map<Flaw, Tally>, ladder: Ladder, plan: Plan, done: Int) -> Bool {
  every flaw: Flaw {
    tally = tallies.get(flaw)
    first = tally?.first else done
    (tally?.count else 0) == times_shown(flaw, ladder, plan, done)
      and (tally is none or (first < done and shows(flaw, ladder, plan, first)))
      and every trace in 0..first { not shows(flaw, ladder, plan, trace) }
  }
}

// Whether the rules are judged by just the first `done` traces.
spec fn is_of_plan(coverage: Coverage, ladder: Ladder, plan: Plan, done: Int) -> Bool {
  identical(coverage.ladder, ladder)
    and coverage.traces.size == done <= plan.trace_count()
    and every number, trace in coverage.traces {
      identical(trace.post, plan.post(ladder, number))
        and clock.years_after(trace.post.at, plan.years) == trace.end
    }
}
