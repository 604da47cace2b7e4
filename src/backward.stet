// Finds labels that run backward, by the age that reading.stet takes their words for. A
// step back is a label that reads as younger than an earlier one. A comeback is one whose words
// were shown before, with others in between.
import ./clock { Instant }
import ./ladder { Ladder }
import ./post { Post }
import ./reading { Ages }
import ./repeats { says, words_at }
import ./timeline { Stretch, is_steady, is_timeline, is_true_to }

part proofs/backward

// A label that was shown at an instant, and the position of its rule.
pub type Label {
  pub readonly at: Instant,
  pub readonly text: Text,
  pub readonly rule: Size,
  ages: Ages,
}

pub type Kind = reads_younger | comes_back

// `label` appears, although `earlier` was shown before it.
pub data Reversal { kind: Kind, earlier: Label, label: Label }

// Within a stretch a label only gets older, so only the first new label of each can be a step back.
// Any of its labels can be a comeback.
pub fn find(ladder: Ladder, post: Post, stretches: [Stretch]) -> List<Reversal> {
  spec end = timeline.end_of(stretches, post)
  proved require is_timeline(stretches, ladder, post, end)

  // All that's reported really happens, and nothing that happens is missed.
  claim every found in result { found.label.at < end and is_real(ladder, post, found) }
  claim has_every_step_back(result, ladder, post, end)
  claim has_every_comeback_unless_older(result, ladder, post, end)
  claim has_fault_for_every_comeback(result, ladder, post, end)

  var reversals = List<Reversal>(), previous: Label? = none, oldest: Label? = none
  for index, stretch in stretches {
    spec done = timeline.end_of(stretches[..index], post)

    invariant every found in reversals { found.label.at < done and is_real(ladder, post, found) }
    invariant has_every_step_back(reversals, ladder, post, done)
    invariant has_the_comebacks(reversals, ladder, post, done)
    invariant is_latest(previous, ladder, post, done)
    invariant is_oldest(oldest, reversals, ladder, post, done)

    prove done == stretch.from
    rule = stretch.winner else continue
    proof only_gets_older(ladder, post, stretch)
    if step_back_in(ladder, post, stretch, previous, oldest) is some(found) {
      reversals.push(found)
      oldest = none  // Start afresh, so that one step back is reported once.
    }

    add_comebacks(edit reversals, ladder, post, stretches[..index], stretch, previous)
    last = label_at(ladder, rule, post, stretch.until - 1)
    if last.is_at_least_as_old_as(oldest) { oldest = last }
    previous = last
  }

  reversals
}

// `previous` is the last label before the stretch, and `oldest` is the one that reads as oldest.
fn step_back_in(
  ladder: Ladder,
  post: Post,
  stretch: Stretch,
  previous: Label?,
  oldest: Label?,
) -> Reversal? {
  proved require is_steady(ladder, post, stretch), is_latest(previous, ladder, post, stretch.from)
  proved require if oldest is some(label) {
    is_shown(ladder, post, label) and label.at < stretch.from
  }

  claim if result is some(found) {
    found.kind is :reads_younger and stretch.has(found.label.at) and is_real(ladder, post, found)
  }

  claim every before: Instant, at: Instant {
    if stretch.has(at)
        and replaces(ladder, post, before, at)
        and oldest is some(earlier)
        and reads_younger(ladder, post, at, earlier.at) {
      result is not none
    }
  }

  // It's the stretch's first change of words.
  claim every before: Instant, at: Instant {
    if stretch.has(at) and replaces(ladder, post, before, at) and result is some(found) {
      found.label.at <= at
    }
  }

  proof only_gets_older(ladder, post, stretch)
  earlier = try oldest
  label = try first_change(ladder, post, stretch, try previous)
  if not label.is_younger_than(earlier) { return none }
  Reversal { kind: :reads_younger, earlier, label }
}

// `past` has the stretches before this one.
fn add_comebacks(
  edit reversals: List<Reversal>,
  ladder: Ladder,
  post: Post,
  past: [Stretch],
  stretch: Stretch,
  previous: Label?,
) {
  proved require is_timeline(past, ladder, post, stretch.from), is_steady(ladder, post, stretch)
  proved require is_latest(previous, ladder, post, stretch.from)
  proved require every found in reversals {
    found.label.at < stretch.until and is_real(ladder, post, found)
  }

  proved require has_the_comebacks(reversals, ladder, post, unsearched(reversals, post, stretch))
  claim every found in old reversals { reversals.has(found) }
  claim every found in reversals {
    found.label.at < stretch.until and is_real(ladder, post, found)
  }

  claim has_the_comebacks(reversals, ladder, post, stretch.until)

  loop {
    invariant has_the_comebacks(reversals, ladder, post, unsearched(reversals, post, stretch))

    since = last_fault(reversals, post)
    reversals.push(next_comeback(ladder, post, past, stretch, previous, since) else return)
  }
}

fn last_fault(reversals: [Reversal], post: Post) -> Instant {
  reversals.last()?.label.at else post.at
}

// Returns the stretch's first comeback after `since`, which is the last fault. One that reads as
// older than the label it replaces only counts if its words have been shown since then, so that the
// climb after a step back isn't reported again.
fn next_comeback(
  ladder: Ladder,
  post: Post,
  past: [Stretch],
  stretch: Stretch,
  previous: Label?,
  since: Instant,
) -> Reversal? {
  proved require is_timeline(past, ladder, post, stretch.from), is_steady(ladder, post, stretch)
  proved require is_latest(previous, ladder, post, stretch.from), post.at <= since < stretch.until
  claim if result is some(found) {
    since < found.label.at and stretch.has(found.label.at) and is_real(ladder, post, found)
  }

  claim every earlier: Instant, at: Instant {
    if since <= earlier and stretch.has(at) and comes_back_from(ladder, post, earlier, at) {
      result is some(found) and found.label.at <= at
    }
  }

  claim every before: Instant, at: Instant {
    if since < at and stretch.has(at) and comes_back_no_older(ladder, post, before, at) {
      result is some(found) and found.label.at == at
    }
  }

  proof only_gets_older(ladder, post, stretch)
  rule = try stretch.winner
  var first: Instant? = none
  if previous is some(before) and first_change(ladder, post, stretch, before) is some(change) {
    // Only a label at the stretch's very start can read as no older than the one before it.
    is_no_older = change.at == stretch.from and not before.is_younger_than(change)
    if is_no_older and since < change.at and repeats.was_shown(ladder, post, past, change.text) {
      return Reversal { kind: :comes_back, earlier: before, label: change }
    }

    changed = Stretch { ..stretch, from: change.at }
    first = repeats.first_seen_before(ladder, post, past, since, changed)
  }

  recent = Stretch { ..stretch, from: max(stretch.from, since) }
  first = repeats.sooner(first, repeats.first_within(ladder, post, recent))
  at = try first
  earlier = if at > stretch.from {
    label_at(ladder, rule, post, at - 1)
  } else {
    previous else panic("a label came before")
  }

  Reversal { kind: :comes_back, earlier, label: label_at(ladder, rule, post, at) }
}

// Returns the stretch's first label whose words aren't those of `previous`. That comes after the
// stretch's start if its rule took over with the same words.
fn first_change(ladder: Ladder, post: Post, stretch: Stretch, previous: Label) -> Label? {
  proved require is_true_to(ladder, post, stretch), is_latest(previous, ladder, post, stretch.from)
  claim if result is some(label) {
    stretch.from <= label.at < stretch.until
      and is_shown(ladder, post, label)
      and replaces(
        ladder,
        post,
        if label.at == stretch.from { previous.at } else { label.at - 1 },
        label.at,
      )
  }

  claim every before: Instant, at: Instant {
    if stretch.from <= at < stretch.until and replaces(ladder, post, before, at) {
      result is some(label)
        and label.at <= at
        and before == if at == stretch.from { previous.at } else { at - 1 }
    }
  }

  prove every before: Instant, at: Instant {
    if stretch.from <= at < stretch.until and replaces(ladder, post, before, at) {
      before == if at == stretch.from { previous.at } else { at - 1 }
    }
  } by {
    prove ladder.winner(post, at - 1) is not none or at == stretch.from
  }

  rule = try stretch.winner
  first = label_at(ladder, rule, post, stretch.from)
  if first.text != previous.text { return first }

  expiry = try ladder.expiry(post, stretch.from)
  if expiry < stretch.until { label_at(ladder, rule, post, expiry) } else { none }
}

fn Label.is_younger_than(self, other: Label) -> Bool {
  @ages.below is some(below) and other.ages.from is some(from) and below <= from
}

fn Label.is_at_least_as_old_as(self, other: Label?) -> Bool {
  other_from = other?.ages.from else return true
  @ages.from is some(from) and from >= other_from
}

fn label_at(ladder: Ladder, rule: Size, post: Post, now: Instant) -> Label {
  proved require post.at <= now and ladder.winner(post, now) == rule
  claim result.at == now and is_shown(ladder, post, result)

  Label {
    at: now,
    text: ladder.rules[rule].label(post, now),
    rule,
    ages: reading.ages(ladder.rules[rule], ladder.rules[..rule], post, now),
  }
}

// What follows is README.md's definition, for any instant. It knows nothing of stretches.

spec fn ages_at(ladder: Ladder, post: Post, at: Instant) -> Ages {
  winner = ladder.winner(post, at) else return Ages {}
  reading.ages(ladder.rules[winner], ladder.rules[..winner], post, at)
}

spec fn is_shown(ladder: Ladder, post: Post, label: Label) -> Bool {
  post.at <= label.at
    and ladder.winner(post, label.at) == label.rule
    and says(ladder, post, label.at, label.text)
    and label.ages == ages_at(ladder, post, label.at)
}

spec fn is_gap(ladder: Ladder, post: Post, from: Int, until: Int) -> Bool {
  every at: Instant {
    if from <= at < until { ladder.winner(post, at) is none }
  }
}

// Whether the label at `at` has other words than the one at `before`, with at most a gap between.
spec fn replaces(ladder: Ladder, post: Post, before: Instant, at: Instant) -> Bool {
  post.at <= before < at
    and is_gap(ladder, post, before + 1, at)
    and words_at(ladder, post, before) is some(one)
    and words_at(ladder, post, at) is some(other)
    and one != other
}

spec fn reads_younger(ladder: Ladder, post: Post, at: Instant, than: Instant) -> Bool {
  ages_at(ladder, post, at).below is some(below)
    and ages_at(ladder, post, than).from is some(from)
    and below <= from
}

// Whether words that were shown earlier replace those at `before`.
spec fn comes_back_after(ladder: Ladder, post: Post, before: Instant, at: Instant) -> Bool {
  replaces(ladder, post, before, at) and any earlier: Instant {
    post.at <= earlier < at and words_at(ladder, post, earlier) == words_at(ladder, post, at)
  }
}

// Whether the label changes at `at` to the words that it had at `earlier`.
pub spec fn comes_back_from(ladder: Ladder, post: Post, earlier: Instant, at: Instant) -> Bool {
  post.at <= earlier < at
    and words_at(ladder, post, earlier) == words_at(ladder, post, at)
    and any before: Instant { replaces(ladder, post, before, at) }
}

spec fn comes_back_no_older(ladder: Ladder, post: Post, before: Instant, at: Instant) -> Bool {
  comes_back_after(ladder, post, before, at) and not reads_younger(ladder, post, before, at)
}

pub spec fn is_real(ladder: Ladder, post: Post, found: Reversal) -> Bool {
  at = found.label.at
  is_shown(ladder, post, found.label)
    and is_shown(ladder, post, found.earlier)
    and found.earlier.at < at
    and match found.kind {
      :reads_younger => reads_younger(ladder, post, at, found.earlier.at)
        and any before: Instant { replaces(ladder, post, before, at) }
      :comes_back => comes_back_after(ladder, post, found.earlier.at, at)
    }
}

spec fn has_step_back(reversals: [Reversal], after: Int, last: Int) -> Bool {
  any found in reversals {
    found.kind is :reads_younger and after < found.label.at <= last
  }
}

// Whenever a new label reads as younger than an earlier one, a step back is reported between them.
pub spec fn has_every_step_back(
  reversals: [Reversal],
  ladder: Ladder,
  post: Post,
  end: Int,
) -> Bool {
  every earlier: Instant, before: Instant, at: Instant {
    if post.at <= earlier < at < end
        and replaces(ladder, post, before, at)
        and reads_younger(ladder, post, at, earlier) {
      has_step_back(reversals, earlier, at)
    }
  }
}

spec fn has_fault(reversals: [Reversal], after: Int, last: Int) -> Bool {
  any found in reversals { after < found.label.at <= last }
}

// Whenever a reader sees the same words twice with others between, a fault is reported between the
// two, whatever age the rules take those words for.
pub spec fn has_fault_for_every_comeback(
  reversals: [Reversal],
  ladder: Ladder,
  post: Post,
  end: Int,
) -> Bool {
  every earlier: Instant, at: Instant {
    if at < end and comes_back_from(ladder, post, earlier, at) { has_fault(reversals, earlier, at) }
  }
}

// Whenever a label comes back and doesn't read as older, that very instant is reported.
pub spec fn has_every_comeback_unless_older(
  reversals: [Reversal],
  ladder: Ladder,
  post: Post,
  end: Int,
) -> Bool {
  every before: Instant, at: Instant {
    if at < end and comes_back_no_older(ladder, post, before, at) {
      any found in reversals { found.label.at == at }
    }
  }
}
