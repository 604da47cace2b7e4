// The small pieces that a ladder's lines are made of.
import scan { Scanner }
import ./post { Count, Measure }

// What's wrong with a line. The caller knows which line it is.
pub data Mistake { message: Text }

pub const name_chars = ascii_set_where(c => c is 'a'..='z' | 'A'..='Z' | '0'..='9' | '_')
const number_chars = ascii_set("-0123456789")

pub fn expected(what: Str, edit scanner: Scanner) -> Mistake {
  _ = scanner.skip_to_token()
  rest = scanner.eat_until('\n')
  Mistake {
    message: if rest.is_empty() { "expected {what}" } else { "expected {what} at \"{rest}\"" },
  }
}

pub fn read_number(edit scanner: Scanner) -> Count {
  digits = scanner.eat_word(number_chars)
  if digits.is_empty() { fail expected("a whole number", edit scanner) }
  if digits.to_int() is some(number) and Count.of(number) is some(count) { return count }
  fail Mistake { message: "{digits} isn't a whole number of at most 12 digits" }
}

// Reads `3` or `3..5`, and returns the first and last numbers.
pub fn read_range(edit scanner: Scanner) -> (Count, Count) {
  first = read_number(edit scanner)
  last = if scanner.eat_token("..") { read_number(edit scanner) } else { first }
  if last < first {
    fail Mistake { message: "the range {first}..{last} is empty" }
  }

  (first, last)
}

pub fn measure_named(name: Str) -> Measure {
  Measure.from_name(name) else {
    names = Measure.all.map(measure => measure.name).join(", ")
    fail Mistake { message: "\"{name}\" isn't a measure: use one of {names}" }
  }
}
