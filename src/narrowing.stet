// Finds the counts that are left to a rule, once the rules above it have taken theirs.
import ./ladder { Rule }
import ./post { Measure, Threshold, max_count }

// This stands for all the counts from here up, since no test can tell them apart.
pub const endless = max_count + 1

// The counts from `first` to `last`. It's empty if `last` is the smaller.
pub data Span { first: End, last: End }
type End = Int where -endless <= it <= endless

pub fn Span.has(self, count: End) -> Bool { @first <= count <= @last }

// Returns the least and the greatest count that's left, or none if there isn't one.
pub fn counts_left(measure: Measure, rule: Rule, above: [Rule]) -> Span? {
  claim never panics
  claim if result is some(span) {
    0 <= span.first <= span.last
      and is_left(span.first, measure, rule, above)
      and is_left(span.last, measure, rule, above)
  }

  claim every count: Threshold {
    if is_left(count, measure, rule, above) { result is some(span) and span.has(count) }
  }

  allowed_by(rule, measure).without(above.filter_map(earlier => taken_by(earlier, measure)))
}

// Moves each end inward until it's in none of the `taken` spans.
fn Span.without(self, take taken: List<Span>) -> Span? {
  claim if result is some(left) {
    @first <= left.first <= left.last <= @last
      and is_free(left.first, old taken)
      and is_free(left.last, old taken)
  }

  claim every count: End {
    if @has(count) and is_free(count, old taken) { result is some(left) and left.has(count) }
  }

  // In this order, an end never moves into a span that has been passed.
  var first = @first, last = @last
  taken.sort_by_int(span => span.first)
  for at, span in taken {
    invariant @first <= first and is_free(first, taken[..at])
    invariant every count: End {
      if @first <= count < first { not is_free(count, taken) }
    }

    if span.has(first) { first = try End.of(span.last + 1) }
  }

  taken.sort_by_int(span => -span.last)
  for at, span in taken {
    invariant last <= @last and is_free(last, taken[..at])
    invariant every count: End {
      if last < count <= @last { not is_free(count, taken) }
    }

    if span.has(last) { last = try End.of(span.first - 1) }
  }

  if first <= last { Span { first, last } } else { none }
}

spec fn is_free(count: End, taken: [Span]) -> Bool {
  every span in taken { not span.has(count) }
}

fn taken_by(rule: Rule, measure: Measure) -> Span? {
  claim every count: Threshold {
    (result is some(span) and span.has(count)) == (count >= 0 and takes(rule, measure, count))
  }

  if rule.tests.is_empty() or rule.tests.any(test => test.measure != measure) { return none }
  allowed_by(rule, measure)
}

fn allowed_by(rule: Rule, measure: Measure) -> Span {
  claim result.first >= 0
  claim every count: Threshold {
    result.has(count) == (count >= 0 and rule.allows(measure, count))
  }

  var span = Span { first: 0, last: endless }
  for test in rule.tests {
    if test.measure != measure { continue }
    if test.from is some(from) { span.first = max(span.first, from) }
    if test.below is some(below) { span.last = min(span.last, below - 1) }
  }

  span
}

// What follows is README.md's definition, a count at a time.

pub spec fn is_left(count: Threshold, measure: Measure, rule: Rule, above: [Rule]) -> Bool {
  count >= 0
    and rule.allows(measure, count)
    and every earlier in above { not takes(earlier, measure, count) }
}

spec fn takes(rule: Rule, measure: Measure, count: Threshold) -> Bool {
  rule.tests.size > 0
    and every test in rule.tests { test.measure == measure and test.allows(count) }
}
