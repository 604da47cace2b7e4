// Traces posts one after another, and prints their timelines and the ladder's faults.
import ./backward { Reversal }
import ./clock { Instant }
import ./ladder { Ladder }
import ./meaning { Untruth }
import ./post { Post }
import ./report
import ./timeline { Stretch }
import ./usage { Usage, ever_matches, loses_to, wins }

pub type Detail =
  | faults  // only the faults
  | rules   // also each rule's turn
  | labels  // also every change of label

pub type Tracer {
  ladder: read Ladder,
  detail: Detail,
  usages: List<Usage>,
  pub readonly post_count: Int = 0,
  pub readonly fault_count: Int = 0,
  traces: ProofOnly<List<Trace>> = proof_only([]),
}
  claim @usages.size == @ladder.rules.size

  // What's recorded of each rule is true of every instant of all the posts so far.
  claim every index, usage in @usages { is_true_of(usage, @ladder, index, @traces) }

  // While there are no faults, each of those posts has had a label at every instant, and none
  // of its labels has come back or been untrue.
  claim @fault_count >= 0
    and if @fault_count == 0 {
      every trace in @traces {
        not has_gap(@ladder, trace)
          and not has_repeat(@ladder, trace)
          and not has_untruth(@ladder, trace)
      }
    }

// A post that was followed until `end`.
spec data Trace { post: Post, end: Instant }

spec fn is_true_of(usage: Usage, ladder: Ladder, index: Int, traces: [Trace]) -> Bool {
  rule = ladder.rules.get(index) else return false
  has_won = any trace in traces { wins(ladder, index, trace.post, trace.end) }
  match usage {
    :never_matched => not has_won
      and every trace in traces { not ever_matches(rule, trace.post, trace.end) }
    :hidden(winner) => not has_won
      and any trace in traces { loses_to(ladder, rule, winner, trace.post, trace.end) }
    :used => has_won
  }
}

// A rule that gave no label is a fault, unless it's for future posts and no trace reached it.
spec fn is_unused(ladder: Ladder, index: Int, traces: [Trace]) -> Bool {
  rule = ladder.rules.get(index) else return false
  has_won = any trace in traces { wins(ladder, index, trace.post, trace.end) }
  was_reached = any trace in traces { ever_matches(rule, trace.post, trace.end) }
  not has_won and (was_reached or not rule.needs_a_negative_count())
}

spec fn has_gap(ladder: Ladder, trace: Trace) -> Bool {
  any at: Instant {
    trace.post.at <= at < trace.end and ladder.winner(trace.post, at) is none
  }
}

spec fn has_repeat(ladder: Ladder, trace: Trace) -> Bool {
  any earlier: Instant, at: Instant {
    at < trace.end and backward.is_repeat(ladder, trace.post, earlier, at)
  }
}

spec fn has_untruth(ladder: Ladder, trace: Trace) -> Bool {
  any at: Instant, index: Size {
    trace.post.at <= at < trace.end and meaning.is_untrue(ladder, index, trace.post, at)
  }
}

// One post's timeline, and the faults in it.
data Findings {
  stretches: List<Stretch>,
  gaps: List<Stretch>,
  reversals: List<Reversal>,
  untruths: List<Untruth>,
}

pub fn Tracer.new(ladder: Ladder, detail: Detail) -> Tracer {
  claim result.traces.size == 0

  Tracer { ladder, detail, usages: List.filled(ladder.rules.size, Usage.never_matched) }
}

fn Tracer.examine(edit self, post: Post, end: Instant) -> Findings {
  claim @traces == old @traces + [Trace { post, end }]

  // The gaps hold just the instants at which the post has no label.
  claim every at: Instant {
    is_unlabeled = post.at <= at < end and @ladder.winner(post, at) is none
    is_unlabeled == any gap in result.gaps { gap.from <= at < gap.until }
  }

  // The backward labels are real, and none is missed.
  claim every found in result.reversals {
    found.label.at < end and backward.is_real(@ladder, post, found)
  }

  claim backward.has_every_step_back(result.reversals, @ladder, post, end)
  claim backward.has_every_return(result.reversals, @ladder, post, end)
  claim backward.has_every_repeat(result.reversals, @ladder, post, end)

  // The untrue periods hold just the instants at which the winner's `means` fails.
  claim meaning.are_the_untruths(result.untruths, @ladder, post, end)
  claim @fault_count
    == old @fault_count + result.gaps.size + result.reversals.size + result.untruths.size

  stretches = timeline.stretches(@ladder, post, end)
  gaps = stretches.filter(stretch => stretch.winner is none)
  reversals = backward.find(@ladder, post, stretches)
  untruths = meaning.untruths(@ladder, post, stretches)
  proof timeline.hold_every_instant(stretches, post.at, end)

  usage.record(edit @usages, @ladder, post, stretches)
  @post_count += 1
  @fault_count += gaps.size + reversals.size + untruths.size
  @traces = proof_only(@traces + [Trace { post, end }])
  Findings { stretches, gaps, reversals, untruths }
}

pub fn Tracer.follow<E>(edit self, post: Post, end: Instant, print: fn([u8]) fails E) fails E {
  claim @traces == old @traces + [Trace { post, end }]

  Findings { stretches, gaps, reversals, untruths } = @examine(post, end)
  if @detail == :faults and gaps.is_empty() and reversals.is_empty() and untruths.is_empty() {
    return
  }

  print(report.heading(post, end))
  match @detail {
    :faults => {}
    :rules => for stretch in stretches { print(report.stretch_row(@ladder, post, stretch)) }
    :labels => {
      var now = post.at
      while now < end {
        print(report.change_row(@ladder, post, now))
        now = @ladder.expiry(post, now) else break
      }
    }
  }

  for gap in gaps { print("{report.gap(post, gap, end)}\n") }
  for found in reversals { print("{report.reversal(@ladder, post, found)}\n") }
  for period in untruths { print("{report.untruth(@ladder, post, period, end)}\n") }
  print("\n")
}

// Reports the rules that none of the posts used.
pub fn Tracer.finish<E>(edit self, years: Int, print: fn([u8]) fails E) fails E {
  claim if succeeds {
    @fault_count
      == old @fault_count
        + range_list(0, @ladder.rules.size).count(index => is_unused(@ladder, index, @traces))
  }

  for index, usage in @usages {
    line = report.unused(@ladder, index, usage) else continue
    print("{line}\n")
    if usage.is_fault(@ladder.rules[index]) { @fault_count += 1 }
  }

  print(report.summary(@fault_count, @post_count, years))
}
