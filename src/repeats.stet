// Finds where a post's timeline shows the same words again.
import ./clock { Instant }
import ./ladder { Ladder }
import ./post { Count, Measure, Post }
import ./timeline { Stretch, is_timeline, is_true_to, never_falls }

// The words of the post's label at an instant, or none in a gap.
pub spec fn words_at(ladder: Ladder, post: Post, at: Instant) -> [u8]? {
  winner = try ladder.winner(post, at)
  ladder.rules[winner].words(post, at)
}

pub spec fn says(ladder: Ladder, post: Post, at: Instant, text: [u8]) -> Bool {
  words_at(ladder, post, at) == some(text)
}

pub fn was_shown(ladder: Ladder, post: Post, past: [Stretch], text: Str) -> Bool {
  spec end = timeline.end_of(past, post)
  proved require is_timeline(past, ladder, post, end)
  claim result == any at: Instant { post.at <= at < end and says(ladder, post, at, text) }

  proof timeline.hold_every_instant(past, post.at, end)
  for stretch in past {
    if shows(ladder, post, stretch, text) { return true }
  }

  false
}

// Whether the label is `text` at any instant of the stretch. A stretch can have billions of labels,
// so this only looks at the counts that could give those words.
fn shows(ladder: Ladder, post: Post, stretch: Stretch, text: Str) -> Bool {
  proved require is_true_to(ladder, post, stretch), never_falls(ladder, post, stretch)
  claim result == any at: Instant {
    stretch.from <= at < stretch.until and says(ladder, post, at, text)
  }

  rule = ladder.rules[stretch.winner else return false]
  prove every at: Instant {
    if stretch.from <= at < stretch.until {
      words_at(ladder, post, at) == some(rule.words(post, at))
    }
  }

  measure = rule.wording.measure else return rule.label(post, stretch.from) == text
  counts = rule.wording.possible_counts(text)
  for index, count in counts {
    invariant every at: Instant {
      if stretch.from <= at < stretch.until and says(ladder, post, at, text) {
        counts[index..].has(post.count(measure, at))
      }
    }

    at = first_reaching(post, measure, count, stretch) else continue
    prove every later: Instant {
      if stretch.from <= later < stretch.until and post.count(measure, later) == count {
        rule.shown_count(post, at) == rule.shown_count(post, later)
      }
    }

    if rule.label(post, at) == text { return true }
  }

  false
}

// Returns the stretch's first instant at which the measure is at least `count`.
fn first_reaching(post: Post, measure: Measure, count: Count, stretch: Stretch) -> Instant? {
  claim if result is some(at) {
    stretch.from <= at < stretch.until and post.count(measure, at) >= count
  }

  claim every at: Instant {
    if stretch.from <= at < (result else stretch.until) { post.count(measure, at) < count }
  }

  var now = stretch.from
  while post.count(measure, now) < count {
    next = post.same_side_until(measure, count, now)
    if next >= stretch.until { return none }
    now = next
  }

  now
}
