// Traces all of a plan's posts, and prints each of the ladder's flaws once, with an example.
import ./backward
import ./clock { Instant }
import ./coverage { Coverage }
import ./flaw { Flaw }
import ./ladder { Ladder }
import ./plan { Plan }
import ./post { Post }
import ./report
import ./timeline
import ./tracer { Tracer }

// How many traces show a flaw, and the number of the first.
data Tally { count: Size, first: Size }

data Survey { tallies: Map<Flaw, Tally>, coverage: Coverage }

// Returns the number of flaws.
pub fn check<E>(ladder: Ladder, plan: Plan, print: fn([u8]) fails E) -> Int fails E {
  require plan.fits_in_time()

  Survey { tallies, coverage } = survey(ladder, plan)
  for flaw in tallies.keys().sorted_by(flaw => flaw.rank()) {
    Tally { count, first } = tallies[flaw]
    post = plan.post(ladder, first)
    print(report.flaw_heading(ladder, flaw, count, plan.trace_count()))
    print(report.example(post, first_fault(flaw, ladder, post, end_of(plan, post))))
  }

  flaw_count = tallies.size + coverage.report_unused(print)
  print(report.check_summary(plan, flaw_count))
  flaw_count
}

fn survey(ladder: Ladder, plan: Plan) -> Survey {
  var tallies = Map<Flaw, Tally>(), coverage = Coverage(ladder)
  for trace in 0..plan.trace_count() {
    post = plan.post(ladder, trace)
    end = end_of(plan, post)
    stretches = timeline.stretches(ladder, post, end)
    coverage.add(post, end, stretches)
    for found in flaw.find(ladder, post, stretches, backward.find(ladder, post, stretches)) {
      tallies.get_or_insert(found, Tally { count: 0, first: trace }).count += 1
    }
  }

  Survey { tallies, coverage }
}

fn end_of(plan: Plan, post: Post) -> Instant {
  clock.years_after(post.at, plan.years) else panic("the plan fits in time")
}

// Traces the post again as `ago trace` does, and returns its first line for that flaw.
fn first_fault(wanted: Flaw, ladder: Ladder, post: Post, end: Instant) -> Text {
  var tracer = Tracer(ladder, :faults)
  findings = tracer.examine(post, end)
  line = match wanted {
    :gap_at_post | :gap_after(_) => findings.gaps
      .first_where(gap => flaw.of_gap(ladder, post, gap) == wanted)
      .map(gap => report.gap(post, gap, end))
    :backward(_, _) => findings.reversals
      .first_where(found => flaw.of_reversal(found) == wanted)
      .map(found => report.reversal(ladder, post, found))
    :untrue(rule) => findings.untruths
      .first_where(period => period.rule == rule)
      .map(period => report.untruth(ladder, post, period, end))
  }

  line else panic("the trace showed this flaw before")
}
