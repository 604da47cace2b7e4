fn counts_up_to(last: Count, text: Str) -> List<Int> {
  condition = Condition.parse(text)
  var counts = List<Int>()
  for count in -2..=last {
    if condition.holds(count) { counts.push(count) }
  }

  counts
}

test "a condition picks the counts that CLDR's syntax means, and no negative one" {
  expect counts_up_to(30, "n = 0, 1") == [0, 1]
  expect counts_up_to(3, "n != 1") == [0, 2, 3]
  expect counts_up_to(30, "n % 10 = 2..4 and n % 100 != 12..14") == [2, 3, 4, 22, 23, 24]
  expect counts_up_to(12, "n = 7 or n%2=0 and n=9..11,2") == [2, 7, 10]
}

test "only a plain equation is a single number" {
  expect Condition.parse("n = 2").single_number() == 2
  several = each("n = 0, 1", "n = 1..2", "n != 1", "n % 10 = 1", "n = 1 or n = 2")
  expect Condition.parse(several).single_number() is none
}

test "a mistake in a condition is refused" {
  expect Condition.parse("n % 0 = 1") fails Mistake {
    message: "the number after % must be at least 1",
  }

  expect Condition.parse("i = 1") fails Mistake { message: `expected n at "i = 1"` }
  expect Condition.parse("n < 1") fails Mistake { message: `expected = or != at "< 1"` }
  expect Condition.parse("n = 1 2") fails Mistake { message: `expected "and" or "or" at "2"` }
}
