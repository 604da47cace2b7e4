// Which of a ladder's rules the traced posts have used.
import ./clock { Instant }
import ./ladder { Ladder, Rule }
import ./post { Post }
import ./timeline { Stretch, is_timeline }

pub type Usage =
  | never_matched
  // It matched, but never won. This is the rule that beat it the first time.
  | hidden(winner: Size)
  | used

// Whether the rule at `index` gives the post its label at some instant before `end`.
pub spec fn wins(ladder: Ladder, index: Int, post: Post, end: Int) -> Bool {
  any at: Instant { post.at <= at < end and ladder.winner(post, at) == index }
}

pub spec fn ever_matches(rule: Rule, post: Post, end: Int) -> Bool {
  any at: Instant { post.at <= at < end and rule.matches(post, at) }
}

// Whether `rule` matches at some instant at which the rule at `winner` gives the label.
pub spec fn loses_to(ladder: Ladder, rule: Rule, winner: Int, post: Post, end: Int) -> Bool {
  any at: Instant {
    post.at <= at < end and rule.matches(post, at) and ladder.winner(post, at) == winner
  }
}

// Whether `after` is what's known of the rule at `index`, from `before` and the post's time until
// `end`.
pub spec fn is_updated(
  before: Usage,
  after: Usage,
  ladder: Ladder,
  index: Int,
  post: Post,
  end: Int,
) -> Bool {
  rule = ladder.rules.get(index) else return false
  has_won = before is :used or wins(ladder, index, post, end)
  match after {
    :never_matched => before is :never_matched and not ever_matches(rule, post, end)
    :hidden(winner) =>
      not has_won and (before == after or loses_to(ladder, rule, winner, post, end))
    :used => has_won
  }
}

// Adds one post's timeline to `usages`, which has an item for each rule.
pub fn record(edit usages: List<Usage>, ladder: Ladder, post: Post, stretches: [Stretch]) {
  spec end = timeline.end_of(stretches, post)
  proved require usages.size == ladder.rules.size, is_timeline(stretches, ladder, post, end)
  claim usages.size == ladder.rules.size
  claim every index, usage in usages {
    is_updated((old usages)[index], usage, ladder, index, post, end)
  }

  proof timeline.hold_every_instant(stretches, post.at, end)
  for stretch in stretches {
    winner = stretch.winner else continue
    usages[winner] = :used
    for index in winner + 1..usages.size {
      if usages[index] is :never_matched and matches_during(ladder.rules[index], post, stretch) {
        usages[index] = :hidden(winner)
      }
    }
  }
}

fn matches_during(rule: Rule, post: Post, stretch: Stretch) -> Bool {
  claim result == any at: Instant {
    stretch.from <= at < stretch.until and rule.matches(post, at)
  }

  var now = stretch.from
  while not rule.matches(post, now) {
    next = rule.same_match_until(post, now)
    if next >= stretch.until { return false }
    now = next
  }

  true
}
