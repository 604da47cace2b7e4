// Follows a post through time, and records which rule labels it when.
import ./clock { Deadline, Instant }
import ./ladder { Ladder }
import ./post { Post }

// A period in which one rule wins and the count that it shows never falls, or a gap if there's no
// winner.
pub data Stretch { from: Instant, until: Deadline, winner: Size? } where from < until

// Divides the time from the post until `end` into stretches, each as long as it can be.
pub fn stretches(ladder: Ladder, post: Post, end: Deadline) -> List<Stretch> {
  require post.at < end

  // No instant is left out, and each has the winner that its stretch names.
  claim covers(result, post.at, end)
  claim every stretch in result { is_true_to(ladder, post, stretch) }

  var found = List<Stretch>(), current = step(ladder, post, post.at, end)
  while current.until < end {
    next = step(ladder, post, current.until, end)
    if next.winner == current.winner and not count_falls(ladder, post, current) {
      current.until = next.until
    } else {
      found.push(current)
      current = next
    }
  }

  found.push(current)
  found
}

spec fn covers(found: [Stretch], start: Int, end: Int) -> Bool {
  if found.size == 0 { return start == end }
  found[0].from == start
    and found[found.size - 1].until == end
    and every i in 1..found.size { found[i - 1].until == found[i].from }
}

spec fn is_true_to(ladder: Ladder, post: Post, stretch: Stretch) -> Bool {
  every at: Instant {
    if stretch.from <= at < stretch.until { ladder.winner(post, at) == stretch.winner }
  }
}

// Returns a stretch that begins at `from`, which may be shorter than it could be.
fn step(ladder: Ladder, post: Post, from: Instant, end: Deadline) -> Stretch {
  require from < end
  claim result.from == from and result.until <= end and is_true_to(ladder, post, result)

  winner = ladder.winner(post, from)
  var until = min(end, ladder.same_matches_until(post, from))

  // An elapsed count only rises, so years of seconds take one step. A calendar count falls if the
  // clocks go back over midnight.
  if winner is some(index) and ladder.rules[index].wording.measure?.is_elapsed == false {
    until = min(until, ladder.rules[index].same_count_until(post, from))
  }

  Stretch { from, until, winner }
}

// Whether the count that the stretch's rule shows falls as the stretch ends.
fn count_falls(ladder: Ladder, post: Post, stretch: Stretch) -> Bool {
  rule = ladder.rules[stretch.winner else return false]
  rule.shown_count(post, stretch.until) < rule.shown_count(post, stretch.until - 1)
}
