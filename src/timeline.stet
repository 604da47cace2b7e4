// Follows a post through time, and records which rule labels it when.
import ./clock { Deadline, Instant }
import ./ladder { Ladder }
import ./post { Post }

// A period in which one rule wins and the count that it shows never falls, or a gap if there's no
// winner.
pub data Stretch { from: Instant, until: Deadline, winner: Size? } where from < until

pub spec fn Stretch.has(self, at: Int) -> Bool { @from <= at < @until }

// Divides the time from the post until `end` into stretches, each as long as it can be.
pub fn stretches(ladder: Ladder, post: Post, end: Deadline) -> List<Stretch> {
  require post.at < end

  // No instant is left out, and each has the winner that its stretch names.
  claim covers(result, post.at, end)
  claim every stretch in result { is_true_to(ladder, post, stretch) }

  // The count that a label shows never falls inside a stretch.
  claim every stretch in result { never_falls(ladder, post, stretch) }

  // A gap is never split in two.
  claim has_whole_gaps(result)

  var found = List<Stretch>(), current = step(ladder, post, post.at, end)
  while current.until < end {
    next = step(ladder, post, current.until, end)
    if next.winner == current.winner and not count_falls(ladder, post, current) {
      current.until = next.until
    } else {
      found.push(current)
      current = next
    }
  }

  found.push(current)
  found
}

// All that a search of the stretches relies on.
pub spec fn is_timeline(found: [Stretch], ladder: Ladder, post: Post, end: Int) -> Bool {
  covers(found, post.at, end) and every stretch in found { is_steady(ladder, post, stretch) }
}

// Whether the stretch's rule wins all through it, and its count never falls. That's all that a
// search of one stretch relies on.
pub spec fn is_steady(ladder: Ladder, post: Post, stretch: Stretch) -> Bool {
  is_true_to(ladder, post, stretch) and never_falls(ladder, post, stretch)
}

pub spec fn end_of(found: [Stretch], post: Post) -> Int { found.last()?.until else post.at }

pub spec fn covers(found: [Stretch], start: Int, end: Int) -> Bool {
  if found.size == 0 { return start == end }
  found[0].from == start
    and found[found.size - 1].until == end
    and every i in 1..found.size { found[i - 1].until == found[i].from }
}

pub spec fn has_whole_gaps(found: [Stretch]) -> Bool {
  every i in 1..found.size {
    found[i - 1].winner is not none or found[i].winner is not none
  }
}

pub spec fn is_true_to(ladder: Ladder, post: Post, stretch: Stretch) -> Bool {
  every at: Instant {
    if stretch.from <= at < stretch.until { ladder.winner(post, at) == stretch.winner }
  }
}

spec fn never_falls(ladder: Ladder, post: Post, stretch: Stretch) -> Bool {
  winner = stretch.winner else return true
  rule = ladder.rules.get(winner) else return false
  every earlier: Instant, later: Instant {
    if stretch.from <= earlier <= later < stretch.until {
      rule.shown_count(post, earlier) <= rule.shown_count(post, later)
    }
  }
}

// Returns a stretch that begins at `from`, which may be shorter than it could be.
fn step(ladder: Ladder, post: Post, from: Instant, end: Deadline) -> Stretch {
  require from < end
  claim result.from == from and result.until <= end and is_steady(ladder, post, result)

  winner = ladder.winner(post, from)
  var until = min(end, ladder.same_matches_until(post, from))

  // An elapsed count only rises, so years of seconds take one step. A calendar count falls if the
  // clocks go back over midnight.
  if winner is some(index) and ladder.rules[index].wording.counter?.measure.is_elapsed == false {
    until = min(until, ladder.rules[index].same_count_until(post, from))
  }

  Stretch { from, until, winner }
}

// Whether the count that the stretch's rule shows falls as the stretch ends.
fn count_falls(ladder: Ladder, post: Post, stretch: Stretch) -> Bool {
  rule = ladder.rules[stretch.winner else return false]
  rule.shown_count(post, stretch.until) < rule.shown_count(post, stretch.until - 1)
}

// Stretches with no holes between them hold every instant from their start to their end, and no
// other.
pub proof fn hold_every_instant(found: [Stretch], start: Int, end: Int) {
  require covers(found, start, end)
  claim every stretch in found { start <= stretch.from and stretch.until <= end }
  claim every at: Instant {
    if start <= at < end {
      any stretch in found { stretch.from <= at < stretch.until }
    }
  }
}
