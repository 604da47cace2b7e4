// Traces posts one after another, and prints their timelines and the ladder's faults.
import ./backward { Reversal }
import ./clock { Instant }
import ./coverage { Coverage, Trace }
import ./ladder { Ladder }
import ./meaning { Untruth }
import ./post { Post }
import ./report
import ./timeline { Stretch }

pub type Detail =
  | faults  // only the faults
  | rules   // also each rule's turn
  | labels  // also every change of label

pub type Tracer {
  ladder: read Ladder,
  detail: Detail,
  coverage: Coverage,
  pub readonly post_count: Int = 0,
  pub readonly fault_count: Int = 0,
}
  claim identical(@coverage.ladder, @ladder)

  // While there are no faults, each of the posts so far has had a label at every instant, and none
  // of its labels has come back or been untrue.
  claim @fault_count >= 0
    and if @fault_count == 0 {
      every trace in @coverage.traces {
        not has_gap(@ladder, trace)
          and not has_comeback(@ladder, trace)
          and not has_untruth(@ladder, trace)
      }
    }

spec fn has_gap(ladder: Ladder, trace: Trace) -> Bool {
  any at: Instant {
    trace.post.at <= at < trace.end and ladder.winner(trace.post, at) is none
  }
}

spec fn has_comeback(ladder: Ladder, trace: Trace) -> Bool {
  any earlier: Instant, at: Instant {
    at < trace.end and backward.comes_back_from(ladder, trace.post, earlier, at)
  }
}

spec fn has_untruth(ladder: Ladder, trace: Trace) -> Bool {
  any at: Instant, index: Size {
    trace.post.at <= at < trace.end and meaning.is_untrue(ladder, index, trace.post, at)
  }
}

// One post's timeline, and the faults in it.
pub data Findings {
  stretches: List<Stretch>,
  gaps: List<Stretch>,
  reversals: List<Reversal>,
  untruths: List<Untruth>,
}

pub fn Tracer.new(ladder: Ladder, detail: Detail) -> Tracer {
  claim result.coverage.traces.size == 0

  Tracer { ladder, detail, coverage: Coverage(ladder) }
}

pub fn Tracer.examine(edit self, post: Post, end: Instant) -> Findings {
  claim @coverage.traces == old @coverage.traces + [Trace { post, end }]

  // The gaps hold just the instants at which the post has no label.
  claim every at: Instant {
    is_unlabeled = post.at <= at < end and @ladder.winner(post, at) is none
    is_unlabeled == any gap in result.gaps { gap.from <= at < gap.until }
  }

  // The backward labels are real, and none is missed.
  claim every found in result.reversals {
    found.label.at < end and backward.is_real(@ladder, post, found)
  }

  claim backward.has_every_step_back(result.reversals, @ladder, post, end)
  claim backward.has_every_comeback_unless_older(result.reversals, @ladder, post, end)
  claim backward.has_fault_for_every_comeback(result.reversals, @ladder, post, end)

  // The untrue periods hold just the instants at which the winner's `means` fails.
  claim meaning.are_the_untruths(result.untruths, @ladder, post, end)
  claim @fault_count
    == old @fault_count + result.gaps.size + result.reversals.size + result.untruths.size

  stretches = timeline.stretches(@ladder, post, end)
  gaps = stretches.filter(stretch => stretch.winner is none)
  reversals = backward.find(@ladder, post, stretches)
  untruths = meaning.untruths(@ladder, post, stretches)
  proof timeline.hold_every_instant(stretches, post.at, end)

  @coverage.add(post, end, stretches)
  @post_count += 1
  @fault_count += gaps.size + reversals.size + untruths.size
  Findings { stretches, gaps, reversals, untruths }
}

pub fn Tracer.follow<E>(edit self, post: Post, end: Instant, print: fn([u8]) fails E) fails E {
  claim @coverage.traces == old @coverage.traces + [Trace { post, end }]

  Findings { stretches, gaps, reversals, untruths } = @examine(post, end)
  if @detail == :faults and gaps.is_empty() and reversals.is_empty() and untruths.is_empty() {
    return
  }

  print(report.heading(post, end))
  match @detail {
    :faults => {}
    :rules => for stretch in stretches { print(report.stretch_row(@ladder, post, stretch)) }
    :labels => {
      var now = post.at
      while now < end {
        print(report.change_row(@ladder, post, now))
        now = @ladder.expiry(post, now) else break
      }
    }
  }

  for gap in gaps { print("{report.gap(post, gap, end)}\n") }
  for found in reversals { print("{report.reversal(@ladder, post, found)}\n") }
  for period in untruths { print("{report.untruth(@ladder, post, period, end)}\n") }
  print("\n")
}

// Reports the rules that none of the posts used.
pub fn Tracer.finish<E>(edit self, years: Int, print: fn([u8]) fails E) fails E {
  claim if succeeds { @fault_count == old @fault_count + @coverage.unused_count() }

  @fault_count += @coverage.report_unused(print)
  print(report.summary(@fault_count, @post_count, years))
}
