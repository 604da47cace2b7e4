// What the search for backward labels knows as it goes, and why it can skip most labels.
part of backward

// Whether `previous` is the last label that's shown before `end`, or none if there isn't one.
spec fn is_latest(previous: Label?, ladder: Ladder, post: Post, end: Int) -> Bool {
  label = previous else return is_gap(ladder, post, post.at, end)
  is_shown(ladder, post, label) and label.at < end and is_gap(ladder, post, label.at + 1, end)
}

// Whether no label between the last step back and `end` reads as older than `oldest`.
spec fn is_oldest(
  oldest: Label?,
  reversals: [Reversal],
  ladder: Ladder,
  post: Post,
  end: Int,
) -> Bool {
  (if oldest is some(label) { is_shown(ladder, post, label) and label.at < end })
    and every at: Instant {
      if post.at <= at < end and ages_at(ladder, post, at).from is some(from) {
        has_step_back(reversals, at, end - 1) or (oldest?.ages.from is some(most) and from <= most)
      }
    }
}

spec fn has_the_comebacks(reversals: [Reversal], ladder: Ladder, post: Post, end: Int) -> Bool {
  has_every_comeback_unless_older(reversals, ladder, post, end)
    and has_fault_for_every_comeback(reversals, ladder, post, end)
}

// The stretch's first instant that may still have a comeback to report.
spec fn unsearched(reversals: [Reversal], post: Post, stretch: Stretch) -> Int {
  max(stretch.from, last_fault(reversals, post) + 1)
}

spec fn is_at_most(one: i128?, other: i128?) -> Bool {
  one == other or (one is some(low) and other is some(high) and low <= high)
}

// Whether the later label reads as no younger, and as older if its words differ.
spec fn has_aged(ladder: Ladder, post: Post, earlier: Instant, later: Instant) -> Bool {
  is_at_most(ages_at(ladder, post, earlier).from, ages_at(ladder, post, later).from)
    and is_at_most(ages_at(ladder, post, earlier).below, ages_at(ladder, post, later).below)
    and not reads_younger(ladder, post, later, earlier)
    and (words_at(ladder, post, earlier) == words_at(ladder, post, later)
      or reads_younger(ladder, post, earlier, later))
}

// This is why one look at each stretch is enough.
proof fn only_gets_older(ladder: Ladder, post: Post, stretch: Stretch) {
  require is_steady(ladder, post, stretch)
  claim every earlier: Instant, later: Instant {
    if stretch.from <= earlier <= later < stretch.until { has_aged(ladder, post, earlier, later) }
  } by {
    if stretch.winner is some(winner) { ages_with_its_count(ladder, post, winner, earlier, later) }
  }
}

proof fn ages_with_its_count(
  ladder: Ladder,
  post: Post,
  winner: Size,
  earlier: Instant,
  later: Instant,
) {
  require ladder.winner(post, earlier) == winner, ladder.winner(post, later) == winner

  spec rule = ladder.rules[winner]
  spec above = ladder.rules[..winner]

  require rule.shown_count(post, earlier) <= rule.shown_count(post, later)

  claim has_aged(ladder, post, earlier, later)

  prove ages_at(ladder, post, later) == reading.ages(rule, above, post, later)
  reading.reads_as_some_age(rule, above, post, later)
}
