// What a rule's words mean, and the periods in which they're untrue.
import ./clock { Deadline, Instant, end_of_time }
import ./counter { Counter }
import ./ladder { Ladder, Rule, Test }
import ./post { Post }
import ./timeline { Stretch, is_timeline, is_true_to }

// One of the tests on a `means` line.
pub type Assertion = passes(Test) | equal(Counter, Counter)

// A period in which the rule at that position wins, and its words are untrue.
pub data Untruth { from: Instant, until: Deadline, rule: Size } where from < until

pub fn untruths(ladder: Ladder, post: Post, stretches: [Stretch]) -> List<Untruth> {
  spec end = timeline.end_of(stretches, post)
  proved require is_timeline(stretches, ladder, post, end)
  claim are_the_untruths(result, ladder, post, end)

  var found = List<Untruth>()
  for stretch in stretches { add_untruths(edit found, ladder, post, stretch) }

  found
}

fn add_untruths(edit found: List<Untruth>, ladder: Ladder, post: Post, stretch: Stretch) {
  proved require post.at <= stretch.from, is_true_to(ladder, post, stretch)
  proved require are_the_untruths(found, ladder, post, stretch.from)
  claim are_the_untruths(found, ladder, post, stretch.until)

  rule = stretch.winner else return
  means = ladder.rules[rule].means
  var now = stretch.from
  loop {
    invariant stretch.has(now) and are_the_untruths(found, ladder, post, now)

    until = min(same_truth_until(means, post, now), stretch.until)
    if not is_true(means, post, now) {
      add_or_extend(edit found, Untruth { from: now, until, rule })
    }

    if until == stretch.until { return }
    now = until
  }
}

// A period can outlast a stretch, since a count that falls begins a new one under the same rule.
fn add_or_extend(edit found: List<Untruth>, next: Untruth) {
  if edit found.last() is some(last) and last.until == next.from and last.rule == next.rule {
    last.until = next.until
  } else {
    found.push(next)
  }
}

// This stops at the first untrue instant, since a stretch may have an untrue period every day.
pub fn is_ever_untrue(ladder: Ladder, post: Post, stretch: Stretch) -> Bool {
  proved require is_true_to(ladder, post, stretch)
  claim result
    == (stretch.winner is some(rule)
      and any at: Instant { stretch.has(at) and is_untrue(ladder, rule, post, at) })

  means = ladder.rules[stretch.winner else return false].means
  var now = stretch.from
  while is_true(means, post, now) {
    invariant stretch.has(now) and every at: Instant {
      if stretch.from <= at < now { is_true(means, post, at) }
    }

    next = same_truth_until(means, post, now)
    if next >= stretch.until { return false }
    now = next
  }

  true
}

fn is_true(means: [Assertion], post: Post, now: Instant) -> Bool {
  claim result == every assertion in means { assertion.is_met(post, now) }

  means.all(assertion => assertion.holds(post, now))
}

fn Assertion.holds(self, post: Post, now: Instant) -> Bool {
  claim result == @is_met(post, now)

  match self {
    :passes(test) => test.passes(post, now)
    :equal(one, other) => one.count(post, now) == other.count(post, now)
  }
}

// These two deadlines may be early, but are never late.

fn same_truth_until(means: [Assertion], post: Post, now: Instant) -> Deadline {
  claim now < result
  claim every later: Instant {
    if now <= later < result { is_true(means, post, later) == is_true(means, post, now) }
  }

  // While one test fails, the others don't matter.
  if means.first_where(assertion => not assertion.holds(post, now)) is some(failing) {
    return failing.same_result_until(post, now)
  }

  var deadline: Deadline = end_of_time
  for assertion in means {
    deadline = min(deadline, assertion.same_result_until(post, now))
  }

  deadline
}

fn Assertion.same_result_until(self, post: Post, now: Instant) -> Deadline {
  claim now < result
  claim every later: Instant {
    if now <= later < result { @is_met(post, later) == @is_met(post, now) }
  }

  match self {
    :passes(test) => test.same_result_until(post, now)
    :equal(one, other) => min(one.same_count_until(post, now), other.same_count_until(post, now))
  }
}

// What follows is README.md's definition, for any instant. It knows nothing of stretches.

spec fn Assertion.is_met(self, post: Post, at: Instant) -> Bool {
  match self {
    :passes(test) => test.allows(post.count(test.measure, at))
    :equal(one, other) => one.count(post, at) == other.count(post, at)
  }
}

// Whether the rule at `index` wins, and a test on its `means` line fails.
pub spec fn is_untrue(ladder: Ladder, index: Int, post: Post, at: Instant) -> Bool {
  rule = ladder.rules.get(index) else return false
  ladder.winner(post, at) == index
    and any assertion in rule.means { not assertion.is_met(post, at) }
}

// The periods hold just the untrue instants before `end`. They're in order, and none is split in
// two.
pub spec fn are_the_untruths(found: [Untruth], ladder: Ladder, post: Post, end: Int) -> Bool {
  (every period in found { post.at <= period.from and period.until <= end })
    and (every period in found {
      every at: Instant {
        if period.from <= at < period.until { is_untrue(ladder, period.rule, post, at) }
      }
    })
    and (every at: Instant, index: Size {
      if post.at <= at < end and is_untrue(ladder, index, post, at) {
        any period in found { period.from <= at < period.until }
      }
    })
    and every i in 1..found.size {
      found[i - 1].until < found[i].from
        or (found[i - 1].until == found[i].from and found[i - 1].rule != found[i].rule)
    }
}

spec fn differ_only_in_means(ladder: Ladder, other: Ladder) -> Bool {
  ladder.rules.size == other.rules.size and every index, rule in ladder.rules {
    rule.tests == other.rules[index].tests and rule.wording == other.rules[index].wording
  }
}

pub proof fn never_changes_a_label(ladder: Ladder, other: Ladder, post: Post, now: Instant) {
  require differ_only_in_means(ladder, other)
  claim ladder.winner(post, now) == other.winner(post, now)
  claim ladder.label(post, now) == other.label(post, now)
}

pub proof fn never_changes_an_expiry(ladder: Ladder, other: Ladder, post: Post, now: Instant) {
  require differ_only_in_means(ladder, other)
  claim ladder.expiry(post, now) == other.expiry(post, now)

  never_changes_a_label(ladder, other, post, now)
  never_changes_a_label(ladder, other, post, ladder.expiry(post, now) else now)
  never_changes_a_label(ladder, other, post, other.expiry(post, now) else now)
}
