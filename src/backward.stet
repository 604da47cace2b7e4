// Finds labels that run backward. That goes by the age that a reader takes from the words, and not
// by the true age: "2 days ago" reads as two or three days, even for a post that's 25 hours old.
import ./clock { Instant }
import ./ladder { Ladder, Rule }
import ./post { Count, Measure, Post }
import ./timeline { Stretch }

// The ages, in seconds, that a label suggests. A missing end is unbounded.
data Ages { from: i128? = none, below: i128? = none }

// A label that was shown at an instant, and the position of its rule.
pub type Label {
  pub readonly at: Instant,
  pub readonly text: Text,
  pub readonly rule: Size,
  ages: Ages,
}

pub type Kind = reads_younger | comes_back

// `label` appears, although `earlier` was shown before it.
pub data Reversal { kind: Kind, earlier: Label, label: Label }

// Within a stretch a label only gets older, so only the first new label of each can run backward.
pub fn find(ladder: Ladder, post: Post, stretches: [Stretch]) -> List<Reversal> {
  var reversals = List<Reversal>(), previous: Label? = none, oldest: Label? = none
  for index, stretch in stretches {
    rule = stretch.winner else continue
    if previous is some(before)
        and first_change(ladder, rule, post, stretch, before) is some(label) {
      if oldest is some(earlier) and label.is_younger_than(earlier) {
        reversals.push(Reversal { kind: :reads_younger, earlier, label })
        oldest = none  // Start afresh, so that one step back is reported once.
      } else if label.at == stretch.from
          and not before.is_younger_than(label)
          and stretches[..index].any(past => shows(ladder, post, past, label.text)) {
        reversals.push(Reversal { kind: :comes_back, earlier: before, label })
      }
    }

    last = label_at(ladder, rule, post, stretch.until - 1)
    if last.is_at_least_as_old_as(oldest) { oldest = last }
    previous = last
  }

  reversals
}

// Returns the stretch's first label whose words aren't those of `before`. That comes after the
// stretch's start if its rule took over with the same words.
fn first_change(ladder: Ladder, rule: Size, post: Post, stretch: Stretch, before: Label) -> Label? {
  first = label_at(ladder, rule, post, stretch.from)
  if first.text != before.text { return first }

  expiry = try ladder.expiry(post, stretch.from)
  if expiry < stretch.until { label_at(ladder, rule, post, expiry) } else { none }
}

// Whether the label is `text` at any instant of the stretch. A stretch can have billions of labels,
// so this only looks at the counts that could give those words.
fn shows(ladder: Ladder, post: Post, stretch: Stretch, text: Str) -> Bool {
  rule = ladder.rules[stretch.winner else return false]
  measure = rule.wording.measure else return rule.label(post, stretch.from) == text
  for count in rule.wording.possible_counts(text) {
    at = first_reaching(post, measure, count, stretch) else continue
    if rule.label(post, at) == text { return true }
  }

  false
}

// Returns the stretch's first instant at which the measure is at least `count`.
fn first_reaching(post: Post, measure: Measure, count: Count, stretch: Stretch) -> Instant? {
  var now = stretch.from
  while post.count(measure, now) < count {
    next = post.same_side_until(measure, count, now)
    if next >= stretch.until { return none }
    now = next
  }

  now
}

fn Label.is_younger_than(self, other: Label) -> Bool {
  @ages.below is some(below) and other.ages.from is some(from) and below <= from
}

fn Label.is_at_least_as_old_as(self, other: Label?) -> Bool {
  other_from = other?.ages.from else return true
  @ages.from is some(from) and from >= other_from
}

fn label_at(ladder: Ladder, rule: Size, post: Post, now: Instant) -> Label {
  Label {
    at: now,
    text: ladder.rules[rule].label(post, now),
    rule,
    ages: ages(ladder.rules[rule], post, now),
  }
}

fn ages(rule: Rule, post: Post, now: Instant) -> Ages {
  measure = rule.wording.measure else return ages_by_tests(rule)
  count = i128(post.count(measure, now))

  // "0 months ago" reads as no time at all, and not as anything up to a month.
  if count == 0 { return Ages { from: 0, below: 1 } }
  Ages { from: count * measure.seconds_long, below: (count + 1) * measure.seconds_long }
}

// Words with no count, such as "yesterday", mean what the rule's tests in its largest unit say.
fn ages_by_tests(rule: Rule) -> Ages {
  measure = rule.tests.max_by(test => Int(test.measure))?.measure else return Ages {}
  tests = rule.tests.filter(test => test.measure == measure)
  Ages {
    from: tests
      .filter_map(test => test.from)
      .max()
      .map(count => i128(count) * measure.seconds_long),
    below: tests
      .filter_map(test => test.below)
      .min()
      .map(count => i128(count) * measure.seconds_long),
  }
}
