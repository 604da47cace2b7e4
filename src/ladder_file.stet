// Reads a ladder from its file, whose every line is `head: body`. README.md describes the format.
import scan { Scanner }
import ./ladder { Ladder, Rule, Test }
import ./post { Measure, Weekday }
import ./syntax { Mistake, expected, name_chars, read_number, read_range }
import ./wording { Piece, Wording }

pub data ParseError { line: Int, message: Text }

type Parser { rules: List<Rule> = [], week_start: Weekday? = none }

pub fn parse(source: Str) -> Ladder fails ParseError {
  var parser = Parser {}
  for index, text in source.trim_prefix("\u{FEFF}").lines() {
    line = index + 1
    if text.is_blank() or text.trim_start().starts_with("#") { continue }
    parser.read_line(line, text) catch e { fail ParseError { line, message: e.message } }
  }

  Ladder { rules: parser.rules, week_start: parser.week_start else :monday }
}

fn Parser.read_line(edit self, line: Int, text: Str) {
  (before, some(after)) = text.cut(':')
    else fail Mistake { message: "expected a colon, as in \"when seconds < 60: just now\"" }
  head = before.trim()
  body = after.trim()

  // These would break up the rows of the output.
  if body.chars.any(c => c is '\u{0}'..='\u{1F}' | '\u{7F}'..='\u{9F}' | '\u{2028}' | '\u{2029}') {
    fail Mistake { message: "a tab or another control character can't come after the colon" }
  }

  match head.words().list() {
    ["when", ..] => @add_rule(line, read_tests(head.trim_prefix("when")), body)
    ["otherwise"] => @add_rule(line, [], body)
    ["week", "starts"] => @set_week_start(body)
    else => fail Mistake { message: "\"{head}\" isn't a rule or a setting" }
  }
}

fn Parser.set_week_start(edit self, name: Str) {
  @check_setting(is_set: @week_start is not none)
  @week_start = Weekday.from_name(name.lower_ascii())
    else fail Mistake { message: "expected a day of the week in English, such as sunday" }
}

fn Parser.check_setting(self, is_set: Bool) {
  if is_set { fail Mistake { message: "this was already set" } }
  if not @rules.is_empty() { fail Mistake { message: "settings go above the first rule" } }
}

fn Parser.add_rule(edit self, line: Int, take tests: List<Test>, body: Str) {
  @rules.push(Rule { line, tests, wording: read_wording(body) })
}

fn read_tests(text: Str) -> List<Test> {
  var scanner = scan.new(text)
  var tests: List<Test> = [read_test(edit scanner)]
  while scanner.eat_keyword("and", name_chars) { tests.push(read_test(edit scanner)) }
  if scanner.skip_to_token() is not none { fail expected("\"and\" or a colon", edit scanner) }
  tests
}

fn read_test(edit scanner: Scanner) -> Test {
  name = scanner.eat_word(name_chars)
  if name.is_empty() { fail expected("a measure", edit scanner) }
  measure = syntax.measure_named(name)
  if scanner.eat_token("<=") {
    return Test { measure, below: read_number(edit scanner) + 1 }
  }

  if scanner.eat_token("<") { return Test { measure, below: read_number(edit scanner) } }
  if scanner.eat_token(">=") { return Test { measure, from: read_number(edit scanner) } }
  if scanner.eat_token(">") { return Test { measure, from: read_number(edit scanner) + 1 } }
  if not scanner.eat_token("=") { fail expected("<, <=, =, >= or >", edit scanner) }

  (first, last) = read_range(edit scanner)
  Test { measure, from: first, below: last + 1 }
}

fn read_wording(text: Str) -> Wording {
  if text.is_empty() { fail Mistake { message: "the wording is missing" } }

  var scanner = scan.new(text), pieces = List<Piece>()
  var shown: Measure? = none
  loop {
    words = scanner.eat_until_one_of(braces)
    if not words.is_empty() { pieces.push(:literal(words)) }
    if scanner.is_at_end() { return Wording { measure: shown, pieces } }

    measure = syntax.measure_named(read_placeholder(edit scanner))
    if shown is some(other) and other != measure {
      fail Mistake { message: "a rule can't show both {other.name} and {measure.name}" }
    }

    shown = measure
    pieces.push(:count)
  }
}

const braces = ascii_set("\{}")

// Returns the name between a pair of braces.
fn read_placeholder(edit scanner: Scanner) -> Str {
  is_opened = scanner.eat("\{")
  name = scanner.eat_until_one_of(braces)
  if not is_opened or not scanner.eat("}") { fail Mistake { message: "a brace has no partner" } }
  name
}
