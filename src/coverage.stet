// Judges a ladder's rules over many traces together.
import ./clock { Instant }
import ./future
import ./ladder { Ladder }
import ./post { Post }
import ./report
import ./timeline { Stretch, is_timeline }
import ./usage { Usage, ever_matches, loses_to, wins }
import ./verdict

pub type Coverage {
  pub readonly ladder: read Ladder,
  usages: List<Usage>,
  pub readonly traces: ProofOnly<List<Trace>> = proof_only([]),
}
  claim @usages.size == @ladder.rules.size

  // What's recorded of each rule is true of every instant of all the posts so far.
  claim every index, usage in @usages { is_true_of(usage, @ladder, index, @traces) }

// A post that was followed until `end`.
pub spec data Trace { post: Post, end: Instant }

spec fn is_true_of(usage: Usage, ladder: Ladder, index: Int, traces: [Trace]) -> Bool {
  rule = ladder.rules.get(index) else return false
  has_won = any trace in traces { wins(ladder, index, trace.post, trace.end) }
  match usage {
    :never_matched => not has_won
      and every trace in traces { not ever_matches(rule, trace.post, trace.end) }
    :hidden(winner) => not has_won
      and any trace in traces { loses_to(ladder, rule, winner, trace.post, trace.end) }
    :used => has_won
  }
}

// A rule that gave no label is a fault, unless it's for future posts, no trace reached it and no
// rule above it covers the future.
spec fn is_unused(ladder: Ladder, index: Int, traces: [Trace]) -> Bool {
  rule = ladder.rules.get(index) else return false
  has_won = any trace in traces { wins(ladder, index, trace.post, trace.end) }
  was_reached = any trace in traces { ever_matches(rule, trace.post, trace.end) }
  is_covered = any earlier in 0..index { future.is_cover(ladder.rules[earlier]) }
  not has_won and (was_reached or is_covered or not future.needs_a_negative_count(rule))
}

pub spec fn Coverage.unused_count(self) -> Int {
  range_list(0, @ladder.rules.size).count(index => is_unused(@ladder, index, @traces))
}

pub fn Coverage.new(ladder: Ladder) -> Coverage {
  claim identical(result.ladder, ladder) and result.traces.size == 0

  Coverage { ladder, usages: List.filled(ladder.rules.size, Usage.never_matched) }
}

pub fn Coverage.add(edit self, post: Post, end: Instant, stretches: [Stretch]) {
  proved require is_timeline(stretches, @ladder, post, end)
  claim @traces == old @traces + [Trace { post, end }]

  usage.record(edit @usages, @ladder, post, stretches)
  @traces = proof_only(@traces + [Trace { post, end }])
}

// Prints a line for each rule that none of the posts used, and returns how many of them are faults.
pub fn Coverage.report_unused<E>(self, print: fn([u8]) fails E) -> Int fails E {
  claim if succeeds { result == @unused_count() }

  var fault_count = 0
  for index, verdict in verdict.judge(@ladder, @usages) {
    line = report.unused(@ladder, index, verdict) else continue
    print("{line}\n")
    if verdict.is_fault() { fault_count += 1 }
  }

  fault_count
}
