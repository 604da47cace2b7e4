// A ladder of rules, the label that it gives a post, and when that label expires.
import zone { Zone }
import ./clock { Deadline, Instant, end_of_time }
import ./counter { unit_of }
import ./meaning { Assertion }
import ./post { Count, Measure, Post, Threshold, Weekday }
import ./wording { Wording }

// Passes when the count is at least `from` and less than `below`.
pub data Test { measure: Measure, from: Threshold? = none, below: Threshold? = none }

// A test as a ladder's file writes it: `< n`, `<= n`, `>= n`, `> n` or `= first..last`.
pub type Comparison =
  | less_than(Count)
  | at_most(Count)
  | at_least(Count)
  | more_than(Count)
  | between(first: Count, last: Count)

// A rule matches when all of its tests pass. `line` is where it stands in the ladder's file. Its
// words are true when all that it `means` holds, which has no bearing on whether it matches.
pub data Rule { line: Int, tests: List<Test>, wording: Wording, means: List<Assertion> = [] }

pub data Ladder { rules: List<Rule>, week_start: Weekday = :monday }

pub fn Ladder.post(self, at: Instant, viewer: Zone) -> Post {
  Post { at, viewer, week_start: @week_start }
}

pub fn Test.new(measure: Measure, comparison: Comparison) -> Test {
  // It allows just the counts that the comparison names.
  claim result.measure == measure
  claim every count: Threshold {
    result.allows(count) == match comparison {
      :less_than(number) => count < number
      :at_most(number) => count <= number
      :at_least(number) => count >= number
      :more_than(number) => count > number
      :between(first, last) => first <= count <= last
    }
  }

  match comparison {
    :less_than(number) => Test { measure, below: number }
    :at_most(number) => Test { measure, below: number + 1 }
    :at_least(number) => Test { measure, from: number }
    :more_than(number) => Test { measure, from: number + 1 }
    :between(first, last) => Test { measure, from: first, below: last + 1 }
  }
}

pub spec fn Test.allows(self, count: Int) -> Bool {
  (@from else Int.min_value()) <= count < (@below else Int.max_value())
}

// Whether the count passes all of the rule's tests in that measure.
pub spec fn Rule.allows(self, measure: Measure, count: Threshold) -> Bool {
  every test in @tests { test.measure != measure or test.allows(count) }
}

// Whether one of its tests passes only for negative counts.
pub spec fn Rule.needs_a_negative_count(self) -> Bool {
  any test in @tests {
    every count: Threshold { count < 0 or not test.allows(count) }
  }
}

pub fn Rule.is_for_future_posts(self) -> Bool {
  claim result == @needs_a_negative_count()

  @tests.any(test => test.is_only_negative())
}

fn Test.is_only_negative(self) -> Bool {
  claim result == every count: Threshold { count < 0 or not @allows(count) }

  least = max(@from else 0, 0)
  @below is some(below) and below <= least
}

pub spec fn Rule.allows_every_future_count(self) -> Bool {
  every test in @tests { test.allows_every_future_count() }
}

// Whether it passes for every negative count, and for 0 too unless it's in elapsed time.
spec fn Test.allows_every_future_count(self) -> Bool {
  (every count: Int { count >= 0 or @allows(count) })
    and (@measure is :seconds | :minutes | :hours | :days | :weeks or @allows(0))
}

// Returns the position of the first rule that covers the future.
pub fn Ladder.future_cover(self) -> Size? {
  claim if result is some(cover) {
    cover < @rules.size and @rules[cover].allows_every_future_count()
  }

  claim every earlier in 0..(result else @rules.size) {
    not @rules[earlier].allows_every_future_count()
  }

  @rules.find_where(rule => rule.tests.all(test => test.covers_the_future()))
}

fn Test.covers_the_future(self) -> Bool {
  claim result == @allows_every_future_count()

  prove if @from is some(from) { not @allows(min(from, 0) - 1) }
  prove if @below is some(below) and below < 0 { not @allows(-1) }

  // On the calendar, a post from later today is 0 units old.
  greatest = if @measure.is_elapsed { -1 } else { 0 }
  @from is none and (@below is not some(below) or greatest < below)
}

// Nobody is told that a rule is hidden if a reader could see it, before the post or after, unless
// the clocks go back over midnight between the two.
pub proof fn never_wins_below_the_cover(ladder: Ladder, index: Size, post: Post, now: Instant) {
  require ladder.future_cover() is some(cover) and cover < index < ladder.rules.size
  require ladder.rules[index].is_for_future_posts()
  require clock.day_at(post.viewer, min(post.at, now))
    <= clock.day_at(post.viewer, max(post.at, now))
  claim ladder.winner(post, now) != index
}

pub fn Test.passes(self, post: Post, now: Instant) -> Bool {
  claim result == @allows(post.count(@measure, now))

  count = post.count(@measure, now)
  (@from is not some(from) or count >= from) and (@below is not some(below) or count < below)
}

pub fn Rule.matches(self, post: Post, now: Instant) -> Bool {
  // It matches just when the count of each of its tests is in that test's range.
  claim result == every test in @tests { test.allows(post.count(test.measure, now)) }

  @tests.all(test => test.passes(post, now))
}

// Returns the position of the rule that gives the label, or none in a gap.
pub fn Ladder.winner(self, post: Post, now: Instant) -> Size? {
  // The first rule that matches wins, and there's only a gap if none does.
  claim if result is some(winner) {
    winner < @rules.size
      and @rules[winner].matches(post, now)
      and every earlier in 0..winner { not @rules[earlier].matches(post, now) }
  } else {
    every rule in @rules { not rule.matches(post, now) }
  }

  @rules.find_where(rule => rule.matches(post, now))
}

// The count that the rule's wording shows, which is 0 if it shows none.
pub fn Rule.shown_count(self, post: Post, now: Instant) -> Count {
  // Wherever the words name a count, whole or rounded, that's the number that stands there.
  claim every piece in @wording.pieces_for(result) {
    if piece is :count(counter) { result == counter.count(post, now) }
  }

  // A rounded count is never more than half a unit from the post's true age.
  claim every piece in @wording.pieces_for(result) {
    if piece is :count(counter) and counter.is_rounded {
      unit = unit_of(counter.measure)
      2 * (now - post.at - result * unit).abs() <= unit
    }
  }

  if @wording.counter is some(counter) { counter.count(post, now) } else { 0 }
}

pub fn Rule.label(self, post: Post, now: Instant) -> Text {
  claim result == @words(post, now)

  @wording.render(@shown_count(post, now), post.local_time())
}

// The rule's wording, in the form that its count takes, with the post's date on the viewer's clock.
pub spec fn Rule.words(self, post: Post, now: Instant) -> [u8] {
  count = @shown_count(post, now)
  posted = post.viewer.to_local(Moment.epoch() + post.at * 1us)
  wording.spelled(@wording.pieces_for(count), count, posted)
}

// Returns none in a gap, where no rule matches.
pub fn Ladder.label(self, post: Post, now: Instant) -> Text? {
  // The label is the wording of the first rule that matches, and there's one if any rule does.
  claim every index, rule in @rules {
    is_first = every earlier in 0..index { not @rules[earlier].matches(post, now) }
    if is_first and rule.matches(post, now) {
      result is some(label) and label == rule.words(post, now)
    }
  }

  claim if every rule in @rules { not rule.matches(post, now) } { result is none }

  @rules[try @winner(post, now)].label(post, now)
}

// Returns the first instant after `now` that has another label, or none if no instant does. Going
// into a gap or out of one is a change, and going to another rule with the same words isn't.
pub fn Ladder.expiry(self, post: Post, now: Instant) -> Instant? {
  // The label stays the same until its expiry.
  claim every later: Instant {
    if now <= later < (result else end_of_time) { @label(post, later) == @label(post, now) }
  }

  // It changes at that instant.
  claim if result is some(expiry) { now < expiry and @label(post, expiry) != @label(post, now) }
  claim terminates

  label = @label(post, now)
  var at = now
  loop {
    invariant now <= at and every later: Instant {
      if now <= later <= at { @label(post, later) == label }
    }

    decreases end_of_time - at

    at = try Instant.of(@same_label_until(post, at))
    if @label(post, at) != label { return at }
  }
}

// The deadlines from here on may be early, but are never late.

fn Ladder.same_label_until(self, post: Post, now: Instant) -> Deadline {
  claim now < result
  claim every later: Instant {
    if now <= later < result { @label(post, later) == @label(post, now) }
  }

  deadline = @same_matches_until(post, now)
  winner = @winner(post, now) else return deadline
  min(deadline, @rules[winner].same_count_until(post, now))
}

pub fn Ladder.same_matches_until(self, post: Post, now: Instant) -> Deadline {
  claim now < result
  claim every later: Instant {
    if now <= later < result {
      every rule in @rules { rule.matches(post, later) == rule.matches(post, now) }
    }
  }

  var deadline: Deadline = end_of_time
  for rule in @rules { deadline = min(deadline, rule.same_match_until(post, now)) }
  deadline
}

pub fn Rule.same_match_until(self, post: Post, now: Instant) -> Deadline {
  claim now < result
  claim every later: Instant {
    if now <= later < result { @matches(post, later) == @matches(post, now) }
  }

  var deadline: Deadline = end_of_time
  for test in @tests { deadline = min(deadline, test.same_result_until(post, now)) }
  deadline
}

pub fn Test.same_result_until(self, post: Post, now: Instant) -> Deadline {
  claim now < result
  claim every later: Instant {
    if now <= later < result { @passes(post, later) == @passes(post, now) }
  }

  min(
    if @from is some(from) { post.same_side_until(@measure, from, now) } else { end_of_time },
    if @below is some(below) { post.same_side_until(@measure, below, now) } else { end_of_time },
  )
}

pub fn Rule.same_count_until(self, post: Post, now: Instant) -> Deadline {
  claim now < result
  claim every later: Instant {
    if now <= later < result { @shown_count(post, later) == @shown_count(post, now) }
  }

  counter = @wording.counter else return end_of_time
  counter.same_count_until(post, now)
}
