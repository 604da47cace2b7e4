// Finds labels that run backward. That goes by the age that a reader takes from the words, and not
// by the true age: "2 days ago" reads as two or three days, even for a post that's 25 hours old.
import ./clock { Instant }
import ./ladder { Ladder, Rule }
import ./post { Post }
import ./timeline { Stretch }

// The ages, in seconds, that a label suggests. A missing end is unbounded.
data Ages { from: i128? = none, below: i128? = none }

// A label that was shown, and the position of its rule.
pub type Label { pub readonly text: Text, pub readonly rule: Size, ages: Ages }

pub type Kind = reads_younger | comes_back

// At `at`, `label` appears, although `earlier` was shown before it.
pub data Reversal { kind: Kind, at: Instant, earlier: Label, label: Label }

// Within a stretch a label only gets older, so only the ends of each need a look.
pub fn find(ladder: Ladder, post: Post, stretches: [Stretch]) -> List<Reversal> {
  var reversals = List<Reversal>(), seen = Set<Text>()
  var previous: Label? = none, oldest: Label? = none
  for stretch in stretches {
    rule = stretch.winner else continue
    first = label_at(ladder, rule, post, stretch.from)
    last = label_at(ladder, rule, post, stretch.until - 1)
    if previous is some(before) and before.text != first.text {
      if oldest is some(earlier) and first.is_younger_than(earlier) {
        reversals.push(Reversal { kind: :reads_younger, at: stretch.from, earlier, label: first })
        oldest = none  // Start afresh, so that one step back is reported once.
      } else if seen.has(first.text) and not before.is_younger_than(first) {
        reversals.push(Reversal {
          kind: :comes_back,
          at: stretch.from,
          earlier: before,
          label: first,
        })
      }
    }

    if last.is_at_least_as_old_as(oldest) { oldest = last }
    seen.extend([first.text, last.text])
    previous = last
  }

  reversals
}

fn Label.is_younger_than(self, other: Label) -> Bool {
  @ages.below is some(below) and other.ages.from is some(from) and below <= from
}

fn Label.is_at_least_as_old_as(self, other: Label?) -> Bool {
  other_from = other?.ages.from else return true
  @ages.from is some(from) and from >= other_from
}

fn label_at(ladder: Ladder, rule: Size, post: Post, now: Instant) -> Label {
  Label {
    text: ladder.rules[rule].label(post, now),
    rule,
    ages: ages(ladder.rules[rule], post, now),
  }
}

fn ages(rule: Rule, post: Post, now: Instant) -> Ages {
  measure = rule.wording.measure else return ages_by_tests(rule)
  count = i128(post.count(measure, now))

  // "0 months ago" reads as no time at all, and not as anything up to a month.
  if count == 0 { return Ages { from: 0, below: 1 } }
  Ages { from: count * measure.seconds_long, below: (count + 1) * measure.seconds_long }
}

// Words with no count, such as "yesterday", mean what the rule's tests in its largest unit say.
fn ages_by_tests(rule: Rule) -> Ages {
  measure = rule.tests.max_by(test => Int(test.measure))?.measure else return Ages {}
  tests = rule.tests.filter(test => test.measure == measure)
  Ages {
    from: tests
      .filter_map(test => test.from)
      .max()
      .map(count => i128(count) * measure.seconds_long),
    below: tests
      .filter_map(test => test.below)
      .min()
      .map(count => i128(count) * measure.seconds_long),
  }
}
