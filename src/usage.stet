// Which of a ladder's rules the traced posts have used.
import ./ladder { Ladder, Rule }
import ./post { Post }
import ./timeline { Stretch }

pub type Usage =
  | never_matched
  // It matched, but never won. This is the rule that beat it the first time.
  | hidden(winner: Size)
  | used

// Adds one post's timeline to `usages`, which has an item for each rule.
pub fn record(edit usages: List<Usage>, ladder: Ladder, post: Post, stretches: [Stretch]) {
  for stretch in stretches {
    winner = stretch.winner else continue
    usages[winner] = :used
    for index in winner + 1..usages.size {
      if usages[index] is :never_matched and matches_during(ladder.rules[index], post, stretch) {
        usages[index] = :hidden(winner)
      }
    }
  }
}

fn matches_during(rule: Rule, post: Post, stretch: Stretch) -> Bool {
  var now = stretch.from
  while not rule.matches(post, now) {
    next = rule.same_match_until(post, now)
    if next >= stretch.until { return false }
    now = next
  }

  true
}
