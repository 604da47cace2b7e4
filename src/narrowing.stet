// Finds the counts that are left to a rule, once the rules above it have taken theirs.
import ./ladder { Rule }
import ./post { Measure, Threshold }

// This is README.md's definition. The greatest Threshold stands for all the counts from there up,
// since no test can tell them apart.
pub spec fn is_left(count: Threshold, measure: Measure, rule: Rule, above: [Rule]) -> Bool {
  count >= 0
    and rule.allows(measure, count)
    and every earlier in above { not takes(earlier, measure, count) }
}

spec fn takes(rule: Rule, measure: Measure, count: Threshold) -> Bool {
  rule.tests.size > 0
    and every test in rule.tests { test.measure == measure and test.allows(count) }
}
