// A ladder of rules, the label that it gives a post, and when that label expires.
import zone { Zone }
import ./clock { Deadline, Instant, end_of_time }
import ./counter { unit_of }
import ./meaning { Assertion }
import ./post { Count, Measure, Post, Threshold, Weekday }
import ./wording { Wording }

// Passes when the count is at least `from` and less than `below`.
pub data Test { measure: Measure, from: Threshold? = none, below: Threshold? = none }

// A test as a ladder's file writes it: `< n`, `<= n`, `>= n`, `> n` or `= first..last`.
pub type Comparison =
  | less_than(Count)
  | at_most(Count)
  | at_least(Count)
  | more_than(Count)
  | between(first: Count, last: Count)

// A rule matches when all of its tests pass. `line` is where it stands in the ladder's file. Its
// words are true when all that it `means` holds, which has no bearing on whether it matches.
pub data Rule { line: Int, tests: List<Test>, wording: Wording, means: List<Assertion> = [] }

pub data Ladder { rules: List<Rule>, week_start: Weekday = :monday }

pub fn Ladder.post(self, at: Instant, viewer: Zone) -> Post {
  Post { at, viewer, week_start: @week_start }
}

pub fn Test.new(measure: Measure, comparison: Comparison) -> Test {
  // It allows just the counts that the comparison names.
  claim result.measure == measure
  claim every count: Threshold {
    result.allows(count) == match comparison {
      :less_than(number) => count < number
      :at_most(number) => count <= number
      :at_least(number) => count >= number
      :more_than(number) => count > number
      :between(first, last) => first <= count <= last
    }
  }

  match comparison {
    :less_than(number) => Test { measure, below: number }
    :at_most(number) => Test { measure, below: number + 1 }
    :at_least(number) => Test { measure, from: number }
    :more_than(number) => Test { measure, from: number + 1 }
    :between(first, last) => Test { measure, from: first, below: last + 1 }
  }
}

pub spec fn Test.allows(self, count: Int) -> Bool {
  (@from else Int.min_value()) <= count < (@below else Int.max_value())
}

// Whether the count passes all of the rule's tests in that measure.
pub spec fn Rule.allows(self, measure: Measure, count: Threshold) -> Bool {
  every test in @tests { test.measure != measure or test.allows(count) }
}

pub fn Test.passes(self, post: Post, now: Instant) -> Bool {
  claim result == @allows(post.count(@measure, now))

  count = post.count(@measure, now)
  (@from is not some(from) or count >= from) and (@below is not some(below) or count < below)
}

pub fn Rule.matches(self, post: Post, now: Instant) -> Bool {
  // It matches just when the count of each of its tests is in that test's range.
  claim result == every test in @tests { test.allows(post.count(test.measure, now)) }

  @tests.all(test => test.passes(post, now))
}

// Returns the position of the rule that gives the label, or none in a gap.
pub fn Ladder.winner(self, post: Post, now: Instant) -> Size? {
  // The first rule that matches wins, and there's only a gap if none does.
  claim if result is some(winner) {
    winner < @rules.size
      and @rules[winner].matches(post, now)
      and every earlier in 0..winner { not @rules[earlier].matches(post, now) }
  } else {
    every rule in @rules { not rule.matches(post, now) }
  }

  @rules.find_where(rule => rule.matches(post, now))
}

// The count that the rule's wording shows, which is 0 if it shows none.
pub fn Rule.shown_count(self, post: Post, now: Instant) -> Count {
  // Wherever the words name a count, whole or rounded, that's the number that stands there.
  claim every piece in @wording.pieces_for(result) {
    if piece is :count(counter) { result == counter.count(post, now) }
  }

  // A rounded count is never more than half a unit from the post's true age.
  claim every piece in @wording.pieces_for(result) {
    if piece is :count(counter) and counter.is_rounded {
      unit = unit_of(counter.measure)
      2 * (now - post.at - result * unit).abs() <= unit
    }
  }

  if @wording.counter is some(counter) { counter.count(post, now) } else { 0 }
}

pub fn Rule.label(self, post: Post, now: Instant) -> Text {
  claim result == @words(post, now)

  @wording.render(@shown_count(post, now), post.local_time())
}

// The rule's wording, in the form that its count takes, with the post's date on the viewer's clock.
pub spec fn Rule.words(self, post: Post, now: Instant) -> [u8] {
  count = @shown_count(post, now)
  posted = post.viewer.to_local(Moment.epoch() + post.at * 1us)
  wording.spelled(@wording.pieces_for(count), count, posted)
}

// Returns none in a gap, where no rule matches.
pub fn Ladder.label(self, post: Post, now: Instant) -> Text? {
  // The label is the wording of the first rule that matches, and there's one if any rule does.
  claim every index, rule in @rules {
    is_first = every earlier in 0..index { not @rules[earlier].matches(post, now) }
    if is_first and rule.matches(post, now) {
      result is some(label) and label == rule.words(post, now)
    }
  }

  claim if every rule in @rules { not rule.matches(post, now) } { result is none }

  @rules[try @winner(post, now)].label(post, now)
}

// Returns the first instant after `now` that has another label, or none if no instant does. Going
// into a gap or out of one is a change, and going to another rule with the same words isn't.
pub fn Ladder.expiry(self, post: Post, now: Instant) -> Instant? {
  // The label stays the same until its expiry.
  claim every later: Instant {
    if now <= later < (result else end_of_time) { @label(post, later) == @label(post, now) }
  }

  // It changes at that instant.
  claim if result is some(expiry) { now < expiry and @label(post, expiry) != @label(post, now) }
  claim terminates

  label = @label(post, now)
  var at = now
  loop {
    invariant now <= at and every later: Instant {
      if now <= later <= at { @label(post, later) == label }
    }

    decreases end_of_time - at

    at = try Instant.of(@same_label_until(post, at))
    if @label(post, at) != label { return at }
  }
}

// The deadlines from here on may be early, but are never late.

fn Ladder.same_label_until(self, post: Post, now: Instant) -> Deadline {
  claim now < result
  claim every later: Instant {
    if now <= later < result { @label(post, later) == @label(post, now) }
  }

  deadline = @same_matches_until(post, now)
  winner = @winner(post, now) else return deadline
  min(deadline, @rules[winner].same_count_until(post, now))
}

pub fn Ladder.same_matches_until(self, post: Post, now: Instant) -> Deadline {
  claim now < result
  claim every later: Instant {
    if now <= later < result {
      every rule in @rules { rule.matches(post, later) == rule.matches(post, now) }
    }
  }

  var deadline: Deadline = end_of_time
  for rule in @rules { deadline = min(deadline, rule.same_match_until(post, now)) }
  deadline
}

pub fn Rule.same_match_until(self, post: Post, now: Instant) -> Deadline {
  claim now < result
  claim every later: Instant {
    if now <= later < result { @matches(post, later) == @matches(post, now) }
  }

  var deadline: Deadline = end_of_time
  for test in @tests { deadline = min(deadline, test.same_result_until(post, now)) }
  deadline
}

pub fn Test.same_result_until(self, post: Post, now: Instant) -> Deadline {
  claim now < result
  claim every later: Instant {
    if now <= later < result { @passes(post, later) == @passes(post, now) }
  }

  min(
    if @from is some(from) { post.same_side_until(@measure, from, now) } else { end_of_time },
    if @below is some(below) { post.same_side_until(@measure, below, now) } else { end_of_time },
  )
}

pub fn Rule.same_count_until(self, post: Post, now: Instant) -> Deadline {
  claim now < result
  claim every later: Instant {
    if now <= later < result { @shown_count(post, later) == @shown_count(post, now) }
  }

  counter = @wording.counter else return end_of_time
  counter.same_count_until(post, now)
}
