// Groups a trace's faults into flaws, by their kind and the rules that are behind them.
import ./backward { Reversal }
import ./clock { Instant }
import ./ladder { Ladder }
import ./meaning
import ./post { Post }
import ./timeline { Stretch, is_timeline }

// A rule is given by its position.
pub type Flaw =
  | gap_at_post
  | gap_after(rule: Size)
  | backward(rule: Size, after: Size)
  | untrue(rule: Size)

// Flaws are listed in the order of this key.
pub table Flaw.rank(self) -> (Int, Size, Size) {
  :gap_at_post           => (0, 0, 0)
  :gap_after(rule)       => (1, rule, 0)
  :backward(rule, after) => (2, rule, after)
  :untrue(rule)          => (3, rule, 0)
}

pub fn of_gap(ladder: Ladder, post: Post, gap: Stretch) -> Flaw {
  if gap.from == post.at { return :gap_at_post }
  :gap_after(ladder.winner(post, gap.from - 1) else panic("a gap is never split in two"))
}

pub fn of_reversal(found: Reversal) -> Flaw { :backward(found.label.rule, found.earlier.rule) }

pub fn find(ladder: Ladder, post: Post, stretches: [Stretch], reversals: [Reversal]) -> Set<Flaw> {
  spec end = timeline.end_of(stretches, post)
  proved require is_timeline(stretches, ladder, post, end)
  proved require timeline.has_whole_gaps(stretches)
  claim every flaw: Flaw { result.has(flaw) == flaw.is_in(ladder, post, end, reversals) }

  proof timeline.hold_every_instant(stretches, post.at, end)
  var flaws = Set.of(reversals.map(found => of_reversal(found)))
  for index, stretch in stretches {
    spec done = timeline.end_of(stretches[..index], post)

    invariant every flaw: Flaw { flaws.has(flaw) == flaw.is_in(ladder, post, done, reversals) }

    if stretch.winner is not some(rule) {
      flaws.add(of_gap(ladder, post, stretch))
    } else if meaning.is_ever_untrue(ladder, post, stretch) {
      flaws.add(:untrue(rule))
    }
  }

  flaws
}

// Whether a trace until `end`, with those backward labels, shows the flaw.
pub spec fn Flaw.is_in(self, ladder: Ladder, post: Post, end: Int, reversals: [Reversal]) -> Bool {
  match self {
    :gap_at_post => post.at < end and ladder.winner(post, post.at) is none
    :gap_after(rule) => any at: Instant {
      post.at < at < end and ladder.winner(post, at - 1) == rule and ladder.winner(post, at) is none
    }
    :backward(rule, after) => any found in reversals {
      found.label.rule == rule and found.earlier.rule == after
    }
    :untrue(rule) => any at: Instant {
      post.at <= at < end and meaning.is_untrue(ladder, rule, post, at)
    }
  }
}
