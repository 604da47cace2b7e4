import ./helpers { in_trace }

// The flaws in the first year of a post that's made half an hour before midnight, in order.
fn flaws_in(lines: [Str]) -> List<Flaw> {
  in_trace(lines, "UTC", "2026-01-10T23:30:00Z", 1, (ladder, post, stretches) => {
    flaws = find(ladder, post, stretches, backward.find(ladder, post, stretches))
    flaws.keys().sorted_by(flaw => flaw.rank())
  })
}

test "gaps go by the rule that won just before" {
  expect flaws_in([]) == [:gap_at_post]
  expect flaws_in(["when hours = 5: b", "when hours = 2: a"])
    == [:gap_at_post, :gap_after(0), :gap_after(1)]
}

test "a backward label goes by its two rules, whether it reads as younger or comes back" {
  expect flaws_in(["when calendar_days = 1 and hours < 6: yesterday", `otherwise: {hours}h`])
    == [:backward(1, 0)]
  expect flaws_in(["when calendar_days = 1: yesterday", "otherwise: lately"]) == [:backward(1, 0)]
}

test "a rule that's untrue every day is one flaw, and one that's never untrue is none" {
  ladder: List<Str> = [
    "when calendar_days = 0: today",
    "means: calendar_days = days",
    `otherwise: {days}d`,
    "means: calendar_days = days",
  ]
  expect flaws_in(ladder) == [:untrue(1)]
}

test "flaws are ordered by kind, then by their first rule, and then by their second" {
  ordered: List<Flaw> = [
    :gap_at_post,
    :gap_after(0),
    :gap_after(10),
    :backward(1, 2),
    :backward(1, 10),
    :backward(2, 0),
    :untrue(0),
    :untrue(1),
  ]
  expect ordered.reversed().sorted_by(flaw => flaw.rank()) == ordered
}
