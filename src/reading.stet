// The age that a reader takes from a label's words, which needn't be the true one: "2 days ago"
// reads as two or three days, even for a post that's 25 hours old.
import ./clock { Instant }
import ./ladder { Rule }
import ./post { Measure, Post, Threshold, max_count }

// The ages, in seconds, that a label suggests. A missing end is unbounded.
pub data Ages { from: i128? = none, below: i128? = none }

// What the rule's label reads as at `now`. `above` has the rules that are listed before it.
pub fn ages(rule: Rule, above: [Rule], post: Post, now: Instant) -> Ages {
  claim never panics

  // "2 days ago" reads as two days and less than three, and a count of 0 as no time at all, except
  // in words like "today". A reader can't tell whether the count was rounded.
  claim if rule.wording.counter is some(counter) {
    count = counter.count(post, now)
    measure = counter.measure
    is_like_today = measure is :calendar_days | :calendar_weeks | :calendar_months | :calendar_years
      and every piece in rule.wording.pieces_for(0) { piece is not :count(_) }
    result.from is some(from)
      and from == count * measure.seconds_long
      and result.below is some(below)
      and below == from + if count == 0 and not is_like_today { 1 } else { measure.seconds_long }
  } else {
    result == ages_by_tests(rule, above)
  }

  counter = rule.wording.counter else return ages_by_tests(rule, above)
  count = i128(counter.count(post, now))
  measure = counter.measure

  // "0 months ago" reads as no time at all, but "this month" as anything up to a month.
  if count == 0 and not (measure.counts_turns and rule.wording.leaves_out(0)) {
    return Ages { from: 0, below: 1 }
  }

  Ages { from: count * measure.seconds_long, below: (count + 1) * measure.seconds_long }
}

// Words with no count, such as "yesterday", mean what the rule's tests in its largest unit say,
// less what the rules above it take.
fn ages_by_tests(rule: Rule, above: [Rule]) -> Ages {
  claim never panics
  claim if rule.tests.is_empty() { result == Ages {} }
  claim every largest in rule.tests {
    if every test in rule.tests { Int(test.measure) <= Int(largest.measure) } {
      result.is_reading_of(largest.measure, rule, above) and result.is_in_whole(largest.measure)
    }
  }

  measure = rule.tests.max_by(test => Int(test.measure))?.measure else return Ages {}
  if counts_left(measure, rule, above) is some(left) {
    from = i128(left.first) * measure.seconds_long
    if left.last == endless { return Ages { from } }
    return Ages { from, below: i128(left.last + 1) * measure.seconds_long }
  }

  tests = rule.tests.filter(test => test.measure == measure)
  Ages {
    from: tests
      .filter_map(test => test.from)
      .max()
      .map(count => i128(count) * measure.seconds_long),
    below: tests
      .filter_map(test => test.below)
      .min()
      .map(count => i128(count) * measure.seconds_long),
  }
}

// This stands for all the counts from here up, since no test can tell them apart.
const endless = max_count + 1

// The counts from `first` to `last`. It's empty if `last` is the smaller.
data Span { first: End, last: End }
type End = Int where -endless <= it <= endless

fn Span.has(self, count: End) -> Bool { @first <= count <= @last }

// Returns the least and the greatest count that's left to a rule, once the rules above it have
// taken theirs, or none if there isn't one.
fn counts_left(measure: Measure, rule: Rule, above: [Rule]) -> Span? {
  claim never panics
  claim if result is some(span) {
    0 <= span.first <= span.last
      and is_left(span.first, measure, rule, above)
      and is_left(span.last, measure, rule, above)
  }

  claim every count: Threshold {
    if is_left(count, measure, rule, above) { result is some(span) and span.has(count) }
  }

  allowed_by(rule, measure).without(above.filter_map(earlier => taken_by(earlier, measure)))
}

// Moves each end inward until it's in none of the `taken` spans.
fn Span.without(self, take taken: List<Span>) -> Span? {
  claim if result is some(left) {
    @first <= left.first <= left.last <= @last
      and is_free(left.first, old taken)
      and is_free(left.last, old taken)
  }

  claim every count: End {
    if @has(count) and is_free(count, old taken) { result is some(left) and left.has(count) }
  }

  // In this order, an end never moves into a span that has been passed.
  var first = @first, last = @last
  taken.sort_by_int(span => span.first)
  for at, span in taken {
    invariant @first <= first and is_free(first, taken[..at])
    invariant every count: End {
      if @first <= count < first { not is_free(count, taken) }
    }

    if span.has(first) { first = try End.of(span.last + 1) }
  }

  taken.sort_by_int(span => -span.last)
  for at, span in taken {
    invariant last <= @last and is_free(last, taken[..at])
    invariant every count: End {
      if last < count <= @last { not is_free(count, taken) }
    }

    if span.has(last) { last = try End.of(span.first - 1) }
  }

  if first <= last { Span { first, last } } else { none }
}

spec fn is_free(count: End, taken: [Span]) -> Bool {
  every span in taken { not span.has(count) }
}

fn taken_by(rule: Rule, measure: Measure) -> Span? {
  claim every count: Threshold {
    (result is some(span) and span.has(count)) == (count >= 0 and takes(rule, measure, count))
  }

  if rule.tests.is_empty() or rule.tests.any(test => test.measure != measure) { return none }
  allowed_by(rule, measure)
}

fn allowed_by(rule: Rule, measure: Measure) -> Span {
  claim result.first >= 0
  claim every count: Threshold {
    result.has(count) == (count >= 0 and rule.allows(measure, count))
  }

  var span = Span { first: 0, last: endless }
  for test in rule.tests {
    if test.measure != measure { continue }
    if test.from is some(from) { span.first = max(span.first, from) }
    if test.below is some(below) { span.last = min(span.last, below - 1) }
  }

  span
}

// A label never reads as younger than itself, since its words read as some age.
pub proof fn reads_as_some_age(rule: Rule, above: [Rule], post: Post, now: Instant) {
  require rule.matches(post, now)

  spec found = ages(rule, above, post, now)
  claim if found.from is some(from) and found.below is some(below) { from < below }

  if rule.wording.counter is none
      and rule.tests.max_by(test => Int(test.measure)) is some(largest) {
    spec left = counts_left(largest.measure, rule, above)
    spec count = left?.first else post.count(largest.measure, now)
    prove ages_by_tests(rule, above).has(count * largest.measure.seconds_long)
  }
}

// What follows is README.md's definition, a count at a time.

spec fn Ages.has(self, seconds: Int) -> Bool {
  (@from is not some(from) or from <= seconds) and (@below is not some(below) or seconds < below)
}

spec fn Ages.is_in_whole(self, measure: Measure) -> Bool {
  (@from else 0) % measure.seconds_long == 0 and (@below else 0) % measure.seconds_long == 0
}

// Whether the ages run from the least count that's left to the rule to the greatest. If none is
// left, they're those that its own tests allow.
spec fn Ages.is_reading_of(self, measure: Measure, rule: Rule, above: [Rule]) -> Bool {
  is_any_left = any count: Threshold { is_left(count, measure, rule, above) }
  every count: Threshold {
    @has(count * measure.seconds_long)
      == if is_any_left {
        (any low: Threshold { low <= count and is_left(low, measure, rule, above) })
          and any high: Threshold { count <= high and is_left(high, measure, rule, above) }
      } else {
        rule.allows(measure, count)
      }
  }
}

spec fn is_left(count: Threshold, measure: Measure, rule: Rule, above: [Rule]) -> Bool {
  count >= 0
    and rule.allows(measure, count)
    and every earlier in above { not takes(earlier, measure, count) }
}

spec fn takes(rule: Rule, measure: Measure, count: Threshold) -> Bool {
  rule.tests.size > 0
    and every test in rule.tests { test.measure == measure and test.allows(count) }
}
