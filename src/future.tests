import ./ladder_file
import ./post { Measure }

fn covers(head: Str) -> Bool { first_cover(ladder_file.parse("{head}: words")) == 0 }

test "a rule covers the future if each test allows every negative count, and on the calendar 0" {
  measure = each(Measure.all)
  is_elapsed = measure is :seconds | :minutes | :hours | :days | :weeks
  expect covers("otherwise") and covers("when {measure.name} < 1")
  expect covers("when {measure.name} < 0") == is_elapsed
  expect covers("when seconds < 60 and {measure.name} <= -1") == is_elapsed
  expect not covers("when {measure.name} {each("< -1", "= -5..5", ">= -999999999999")}")
}
