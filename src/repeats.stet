// Finds where a post's timeline shows the same words again.
import ./clock { Instant }
import ./counter { Counter }
import ./ladder { Ladder, Rule }
import ./post { Count, Post }
import ./timeline { Stretch, is_steady, is_timeline }

part proofs/repeats

// The words of the post's label at an instant, or none in a gap.
pub spec fn words_at(ladder: Ladder, post: Post, at: Instant) -> [u8]? {
  winner = try ladder.winner(post, at)
  ladder.rules[winner].words(post, at)
}

pub spec fn says(ladder: Ladder, post: Post, at: Instant, text: [u8]) -> Bool {
  words_at(ladder, post, at) == some(text)
}

pub fn was_shown(ladder: Ladder, post: Post, past: [Stretch], text: Str) -> Bool {
  spec end = timeline.end_of(past, post)
  proved require is_timeline(past, ladder, post, end)
  claim result == any at: Instant { post.at <= at < end and says(ladder, post, at, text) }

  proof timeline.hold_every_instant(past, post.at, end)
  for stretch in past {
    if first_shown(ladder, post, stretch, text) is not none { return true }
  }

  false
}

// Returns the stretch's first instant with words that `past` has at `since` or later.
pub fn first_seen_before(
  ladder: Ladder,
  post: Post,
  past: [Stretch],
  since: Instant,
  stretch: Stretch,
) -> Instant? {
  spec end = timeline.end_of(past, post)
  proved require is_timeline(past, ladder, post, end), is_steady(ladder, post, stretch)
  proved require post.at <= since
  claim if result is some(at) {
    stretch.has(at) and any earlier: Instant {
      since <= earlier < end and is_same_label(ladder, post, earlier, at)
    }
  }

  claim every earlier: Instant, at: Instant {
    if since <= earlier < end and stretch.has(at) and is_same_label(ladder, post, earlier, at) {
      is_by(result, at)
    }
  }

  proof timeline.hold_every_instant(past, post.at, end)
  var first: Instant? = none
  for earlier in past {
    if earlier.until <= since or earlier.winner is none { continue }
    recent = Stretch { ..earlier, from: max(earlier.from, since) }
    first = sooner(first, first_shared(ladder, post, stretch, recent))
  }

  first
}

// Returns the first instant at which the stretch's label changes to words that it has already had.
pub fn first_within(ladder: Ladder, post: Post, stretch: Stretch) -> Instant? {
  proved require is_steady(ladder, post, stretch)
  claim if result is some(at) {
    stretch.has(at) and comes_back_within(ladder, post, stretch, at)
  }

  claim every at: Instant {
    if stretch.has(at) and comes_back_within(ladder, post, stretch, at) { is_by(result, at) }
  }

  rule = ladder.rules[try stretch.winner]
  var first: Instant? = none, now = stretch.from
  while now < (first else stretch.until) and may_repeat(rule, post, now) {
    invariant stretch.has(now)

    invariant every earlier: Instant, at: Instant {
      if stretch.from <= earlier < now
          and stretch.has(at)
          and earlier < at
          and is_same_label(ladder, post, earlier, at)
          and not is_same_label(ladder, post, at - 1, at) {
        is_by(first, at) or is_same_label(ladder, post, now, at) and now < at
      }
    }

    next = next_count(rule, post, stretch, now) else break
    text = rule.label(post, now)
    if rule.label(post, next) != text {
      first = sooner(first, first_shown(ladder, post, Stretch { ..stretch, from: next }, text))
    }

    now = next
  }

  first
}

// Returns false only if each count that the rule shows from `now` on gives different words.
fn may_repeat(rule: Rule, post: Post, now: Instant) -> Bool {
  claim every one: Instant, other: Instant {
    if rule.shown_count(post, now) <= rule.shown_count(post, one) < rule.shown_count(post, other)
        and rule.words(post, one) == rule.words(post, other) {
      result
    }
  }

  rule.wording.may_repeat(rule.shown_count(post, now), post.local_time())
}

// Returns the first instant of `stretch` whose words `other` has too. That takes a walk through the
// labels of one or the other, so this looks for a short one. It's inline so that the post's local
// time is worked out once for all of the past's stretches.
inline fn first_shared(ladder: Ladder, post: Post, stretch: Stretch, other: Stretch) -> Instant? {
  proved require is_steady(ladder, post, stretch), is_steady(ladder, post, other)
  claim is_first_shared(result, ladder, post, stretch, other)

  rule = ladder.rules[try stretch.winner]
  other_rule = ladder.rules[try other.winner]

  if not rule.wording.may_match(other_rule.wording, post.local_time()) { return none }

  // A wording that was only interrupted, or that began or ceased to round, has counted on. It can
  // only meet a lookalike form, and those seldom outlast the first few counts.
  if has_counted_on(rule, post, stretch, other_rule, other) {
    until = lookalikes_until(other_rule, post, other)
    proof only_meets_lookalikes(ladder, post, stretch, other, until)
    if until == other.from { return none }
    return first_shared_by_others_labels(ladder, post, stretch, Stretch { ..other, until })
  }

  if rise(rule, post, stretch) <= rise(other_rule, post, other) {
    first_shared_by_own_labels(ladder, post, stretch, other)
  } else {
    first_shared_by_others_labels(ladder, post, stretch, other)
  }
}

// Looks in `other` for each of the stretch's labels, until it finds one.
fn first_shared_by_own_labels(
  ladder: Ladder,
  post: Post,
  stretch: Stretch,
  other: Stretch,
) -> Instant? {
  proved require is_steady(ladder, post, stretch), is_steady(ladder, post, other)
  claim is_first_shared(result, ladder, post, stretch, other)

  rule = ladder.rules[try stretch.winner]
  prove every at: Instant {
    if stretch.has(at) { words_at(ladder, post, at) == some(rule.words(post, at)) }
  }

  var now = stretch.from
  while first_shown(ladder, post, other, rule.label(post, now)) is none {
    prove not is_shared(ladder, post, other, now)
    now = try next_count(rule, post, stretch, now)
  }

  now
}

// Looks in the stretch for every one of `other`'s labels, since any of them may come first there.
fn first_shared_by_others_labels(
  ladder: Ladder,
  post: Post,
  stretch: Stretch,
  other: Stretch,
) -> Instant? {
  proved require is_steady(ladder, post, stretch), is_steady(ladder, post, other)
  claim is_first_shared(result, ladder, post, stretch, other)

  other_rule = ladder.rules[try other.winner]
  var first: Instant? = none, now = other.from
  loop {
    invariant other.has(now)
    invariant if first is some(at) { stretch.has(at) and is_shared(ladder, post, other, at) }
    invariant every done: Instant, at: Instant {
      if other.from <= done < now and stretch.has(at) and is_same_label(ladder, post, done, at) {
        is_by(first, at)
      }
    }

    first = sooner(first, first_shown(ladder, post, stretch, other_rule.label(post, now)))
    now = next_count(other_rule, post, other, now) else return first
  }
}

// Whether the stretch has the same wording as `other`, and only greater counts.
fn has_counted_on(
  rule: Rule,
  post: Post,
  stretch: Stretch,
  other_rule: Rule,
  other: Stretch,
) -> Bool {
  rule.wording.is_written_like(other_rule.wording)
    and other_rule.shown_count(post, other.until - 1) < rule.shown_count(post, stretch.from)
}

// Returns the instant from which no greater count can repeat the stretch's words, or else its end.
fn lookalikes_until(rule: Rule, post: Post, stretch: Stretch) -> Int {
  claim stretch.from <= result <= stretch.until
  claim if result < stretch.until { not may_repeat(rule, post, result) }

  posted = post.local_time()
  var now = stretch.from
  while rule.wording.may_repeat(rule.shown_count(post, now), posted) {
    now = next_count(rule, post, stretch, now) else return stretch.until
  }

  now
}

// How far the count that the rule shows goes up during the stretch.
fn rise(rule: Rule, post: Post, stretch: Stretch) -> Int {
  rule.shown_count(post, stretch.until - 1) - rule.shown_count(post, stretch.from)
}

// Returns the stretch's next instant at which the count that the rule shows may move.
fn next_count(rule: Rule, post: Post, stretch: Stretch, now: Instant) -> Instant? {
  claim if result is some(next) { now < next < stretch.until }
  claim every at: Instant {
    if now <= at < (result else stretch.until) { rule.words(post, at) == rule.words(post, now) }
  }

  next = rule.same_count_until(post, now)
  if next < stretch.until { next } else { none }
}

// Returns the stretch's first instant at which the label is `text`. A stretch can have billions of
// labels, so this only looks at the counts that could give those words.
fn first_shown(ladder: Ladder, post: Post, stretch: Stretch, text: Str) -> Instant? {
  proved require is_steady(ladder, post, stretch)
  claim if result is some(at) { stretch.has(at) and says(ladder, post, at, text) }
  claim every at: Instant {
    if stretch.has(at) and says(ladder, post, at, text) { is_by(result, at) }
  }

  rule = ladder.rules[try stretch.winner]
  prove every at: Instant {
    if stretch.has(at) { words_at(ladder, post, at) == some(rule.words(post, at)) }
  }

  counter = rule.wording.counter
    else return if rule.label(post, stretch.from) == text { stretch.from } else { none }
  counts = rule.wording.possible_counts(text)
  var first: Instant? = none
  for index, count in counts {
    invariant every at: Instant {
      if stretch.has(at) and says(ladder, post, at, text) {
        is_by(first, at) or counts[index..].has(counter.count(post, at))
      }
    }

    at = first_reaching(post, counter, count, stretch) else continue
    prove every later: Instant {
      if stretch.has(later) and counter.count(post, later) == count {
        rule.shown_count(post, at) == rule.shown_count(post, later)
      }
    }

    if rule.label(post, at) == text { first = sooner(first, at) }
  }

  first
}

// Returns the stretch's first instant at which the counter is at least `count`.
fn first_reaching(post: Post, counter: Counter, count: Count, stretch: Stretch) -> Instant? {
  claim if result is some(at) {
    stretch.from <= at < stretch.until and counter.count(post, at) >= count
  }

  claim every at: Instant {
    if stretch.from <= at < (result else stretch.until) { counter.count(post, at) < count }
  }

  var now = stretch.from
  while counter.count(post, now) < count {
    next = counter.same_side_until(post, count, now)
    if next >= stretch.until { return none }
    now = next
  }

  now
}

pub fn sooner(one: Instant?, other: Instant?) -> Instant? {
  if one is some(first) and other is some(second) { min(first, second) } else { one else other }
}

// Whether an instant was found, and is no later than `at`.
spec fn is_by(found: Instant?, at: Instant) -> Bool { found is some(first) and first <= at }

spec fn is_same_label(ladder: Ladder, post: Post, one: Instant, other: Instant) -> Bool {
  words_at(ladder, post, one) is some(text) and says(ladder, post, other, text)
}

// Whether `other` has the label at `at` too.
spec fn is_shared(ladder: Ladder, post: Post, other: Stretch, at: Instant) -> Bool {
  any instant: Instant {
    other.has(instant) and is_same_label(ladder, post, instant, at)
  }
}

// Whether `found` is the first instant of `stretch` whose words `other` has too, if there is one.
spec fn is_first_shared(
  found: Instant?,
  ladder: Ladder,
  post: Post,
  stretch: Stretch,
  other: Stretch,
) -> Bool {
  (if found is some(at) { stretch.has(at) and is_shared(ladder, post, other, at) })
    and every at: Instant {
      if stretch.has(at) and is_shared(ladder, post, other, at) { is_by(found, at) }
    }
}

// Whether the label changes at `at` to words that the stretch has already had.
spec fn comes_back_within(ladder: Ladder, post: Post, stretch: Stretch, at: Instant) -> Bool {
  stretch.from < at and not is_same_label(ladder, post, at - 1, at) and any earlier: Instant {
    stretch.from <= earlier < at and is_same_label(ladder, post, earlier, at)
  }
}
