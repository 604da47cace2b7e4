// Which rules are for posts from the future, and which cover the future and so hide those below.
import ./clock { Instant }
import ./ladder { Ladder, Rule, Test }
import ./post { Post, Threshold }

pub fn is_for_future_posts(rule: Rule) -> Bool {
  claim result == needs_a_negative_count(rule)

  rule.tests.any(test => is_only_negative(test))
}

fn is_only_negative(test: Test) -> Bool {
  claim result == every count: Threshold { count < 0 or not test.allows(count) }

  least = max(test.from else 0, 0)
  test.below is some(below) and below <= least
}

// Returns the position of the first rule that covers the future.
pub fn first_cover(ladder: Ladder) -> Size? {
  claim if result is some(cover) { cover < ladder.rules.size and is_cover(ladder.rules[cover]) }
  claim every earlier in 0..(result else ladder.rules.size) { not is_cover(ladder.rules[earlier]) }

  ladder.rules.find_where(rule => rule.tests.all(test => covers_the_future(test)))
}

fn covers_the_future(test: Test) -> Bool {
  claim result == allows_every_future_count(test)

  prove if test.from is some(from) { not test.allows(min(from, 0) - 1) }
  prove if test.below is some(below) and below < 0 { not test.allows(-1) }

  // On the calendar, a post from later today is 0 units old.
  greatest = if test.measure.is_elapsed { -1 } else { 0 }
  test.from is none and (test.below is not some(below) or greatest < below)
}

// Nobody is told that a rule is hidden if a reader could see it, before the post or after, unless
// the clocks go back over midnight between the two.
pub proof fn never_wins_below_the_cover(ladder: Ladder, index: Size, post: Post, now: Instant) {
  require first_cover(ladder) is some(cover) and cover < index < ladder.rules.size
  require is_for_future_posts(ladder.rules[index])
  require clock.day_at(post.viewer, min(post.at, now))
    <= clock.day_at(post.viewer, max(post.at, now))
  claim ladder.winner(post, now) != index
}

// What follows is README.md's definition, a count at a time.

// Whether one of its tests passes only for negative counts.
pub spec fn needs_a_negative_count(rule: Rule) -> Bool {
  any test in rule.tests {
    every count: Threshold { count < 0 or not test.allows(count) }
  }
}

pub spec fn is_cover(rule: Rule) -> Bool {
  every test in rule.tests { allows_every_future_count(test) }
}

// Whether it passes for every negative count, and for 0 too unless it's in elapsed time.
spec fn allows_every_future_count(test: Test) -> Bool {
  (every count: Int { count >= 0 or test.allows(count) })
    and (test.measure is :seconds | :minutes | :hours | :days | :weeks or test.allows(0))
}
