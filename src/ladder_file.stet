// Reads a ladder from its file, whose every line is `head: body`. README.md describes the format.
import scan { Scanner }
import ./counter { Counter }
import ./ladder { Comparison, Ladder, Rule, Test }
import ./meaning { Assertion }
import ./plural { Category, Condition }
import ./post { Measure, Weekday }
import ./syntax { Mistake, expected, name_chars, read_number, read_range }
import ./wording { Form, MonthNames, Piece, WeekdayNames, Wording }

pub data ParseError { line: Int, message: Text }

type Line { number: Int, head: Str, body: Str }

type Parser {
  rules: List<Rule> = [],
  week_start: Weekday? = none,
  plurals: Map<Category, Condition> = Map(),
  weekday_names: WeekdayNames? = none,
  month_names: MonthNames? = none,
}

const misplaced_means: Str = "a \"means\" line goes below a rule, after any plural forms"

pub fn parse(source: Str) -> Ladder fails ParseError {
  lines = split_lines(source)
  var parser = Parser {}, at = 0
  while at < lines.size {
    line = lines[at]
    forms = line.forms(below: lines[at + 1..])
    parser.read_line(line, forms) catch Mistake(e) { fail line.error(e.message) }
    at += 1 + forms.size
  }

  Ladder { rules: parser.rules, week_start: parser.week_start else :monday }
}

// Leaves out comments and blank lines.
fn split_lines(source: Str) -> List<Line> {
  var lines = List<Line>()
  for index, text in source.trim_prefix("\u{FEFF}").lines() {
    if text.is_blank() or text.trim_start().starts_with("#") { continue }

    (head, body) = text.cut(':')
    line = Line { number: index + 1, head: head.trim(), body: (body else "").trim() }
    if body is none {
      fail line.error("expected a colon, as in \"when seconds < 60: just now\"")
    }

    if line.body.chars.any(breaks_a_row) {
      fail line.error("a tab or another control character can't come after the colon")
    }

    lines.push(line)
  }

  lines
}

fn breaks_a_row(c: Char) -> Bool {
  c is '\u{0}'..='\u{1F}' | '\u{7F}'..='\u{9F}' | '\u{2028}' | '\u{2029}'
}

fn Line.error(self, message: Str) -> ParseError { ParseError { line: @number, message } }

// The plural form that the line gives, if it gives one.
fn Line.category(self) -> Category? { Category.from_name(@head) }

// Returns the plural forms that follow a line with nothing after its colon. It refuses a `means`
// line among them, or the rule would be blamed for lacking the forms below that.
fn Line.forms(self, below: [Line]) -> [Line] {
  if not @body.is_empty() { return [] }

  end = below.find_where(line => line.category() is none) else below.size
  if below[end..] is [next, form, ..] and next.head == "means" and form.category() is not none {
    fail next.error(misplaced_means)
  }

  below[..end]
}

fn Parser.read_line(edit self, line: Line, forms: [Line]) {
  if line.category() is not none {
    fail Mistake { message: "a plural form goes below a rule that has nothing after its colon" }
  }

  match line.head.words().list() {
    ["when", ..] => @add_rule(line, read_tests(line.head.trim_prefix("when")), forms)
    ["otherwise"] => @add_rule(line, [], forms)
    ["means"] => @set_means(line.body)
    ["week", "starts"] => @set_week_start(line.body)
    ["weekday", "names"] => @set_weekday_names(line.body)
    ["month", "names"] => @set_month_names(line.body)
    ["plural", name] => @add_plural(name, line.body)
    else => fail Mistake { message: "\"{line.head}\" isn't a rule or a setting" }
  }
}

fn Parser.set_week_start(edit self, name: Str) {
  @check_setting(is_set: @week_start is not none)
  @week_start = Weekday.from_name(name.lower_ascii())
    else fail Mistake { message: "expected a day of the week in English, such as sunday" }
}

fn Parser.set_weekday_names(edit self, text: Str) {
  @check_setting(is_set: @weekday_names is not none)
  @weekday_names = read_names(text, 7)
}

fn Parser.set_month_names(edit self, text: Str) {
  @check_setting(is_set: @month_names is not none)
  @month_names = read_names(text, 12)
}

fn read_names(text: Str, count: Int) -> List<Text> {
  names: List<Text> = text.split(',').map(name => "{name.trim()}")
  if names.size != count or names.any(name => name.is_empty()) {
    fail Mistake { message: "expected {count} names, with commas between them" }
  }

  names
}

fn Parser.add_plural(edit self, name: Str, condition: Str) {
  category = Category.from_name(name) else :other
  if category == :other {
    fail Mistake { message: "expected plural zero, one, two, few or many" }
  }

  @check_setting(is_set: @plurals.has(category))
  @plurals[category] = Condition.parse(condition)
}

fn Parser.check_setting(self, is_set: Bool) {
  if is_set { fail Mistake { message: "this was already set" } }
  if not @rules.is_empty() { fail Mistake { message: "settings go above the first rule" } }
}

fn Parser.add_rule(edit self, line: Line, take tests: List<Test>, forms: [Line]) {
  wording = if forms.is_empty() { @plain_wording(line.body) } else { @plural_wording(forms) }
  @rules.push(Rule { line: line.number, tests, wording })
}

// Settings can't come between rules, so the last rule is the one just above.
fn Parser.set_means(edit self, text: Str) {
  edit rule = @rules.last() else fail Mistake { message: misplaced_means }
  if not rule.means.is_empty() {
    fail Mistake { message: "this rule already has a \"means\" line" }
  }

  rule.means = read_assertions(text)
}

fn read_tests(text: Str) -> List<Test> { read_joined(text, read_test, "\"and\" or a colon") }

fn read_assertions(text: Str) -> List<Assertion> { read_joined(text, read_assertion, "\"and\"") }

// Reads all of the text, as items with `and` between them. `sequel` says what may follow an item.
fn read_joined<T: Owned>(
  text: Str,
  read_item: fn(edit Scanner) -> T fails Mistake,
  sequel: Str,
) -> List<T> {
  var scanner = scan.new(text)
  var items: List<T> = [read_item(edit scanner)]
  while scanner.eat_keyword("and", name_chars) { items.push(read_item(edit scanner)) }
  if scanner.skip_to_token() is not none { fail expected(sequel, edit scanner) }
  items
}

fn read_test(edit scanner: Scanner) -> Test {
  Test(read_name(edit scanner).whole_measure(), read_comparison(edit scanner))
}

fn read_comparison(edit scanner: Scanner) -> Comparison {
  if scanner.eat_token("<=") { return :at_most(read_number(edit scanner)) }
  if scanner.eat_token("<") { return :less_than(read_number(edit scanner)) }
  if scanner.eat_token(">=") { return :at_least(read_number(edit scanner)) }
  if scanner.eat_token(">") { return :more_than(read_number(edit scanner)) }
  if not scanner.eat_token("=") { fail expected("<, <=, =, >= or >", edit scanner) }

  (first, last) = read_range(edit scanner)
  :between(first, last)
}

fn read_assertion(edit scanner: Scanner) -> Assertion {
  if not is_at_equation(scanner) { return :passes(read_test(edit scanner)) }

  one = read_name(edit scanner).counter()
  _ = scanner.eat_token("=")
  other = read_name(edit scanner).counter()
  if min(one.measure.seconds_long, other.measure.seconds_long) < Measure.days.seconds_long {
    fail Mistake { message: "only measures of a day or longer can be equated" }
  }

  :equal(one, other)
}

// Looks ahead for a name, `=` and another name. A Scanner is only a position in its text, so this
// reads from a copy, and the caller's stays where it is.
fn is_at_equation(scanner: Scanner) -> Bool {
  var ahead = copy scanner
  _ = read_name(edit ahead)
  ahead.eat_token("=") and ahead.skip_to_token() is some(next) and next.is_letter()
}

// A count as it's written, such as `hours` or `hours.rounded`. Its word may not be a measure.
type CountName { word: Str, is_rounded: Bool }

const rounded: Str = ".rounded"

fn read_name(edit scanner: Scanner) -> CountName {
  word = scanner.eat_word(name_chars)
  if word.is_empty() { fail expected("a measure", edit scanner) }
  is_rounded = scanner.peek() == '.' and scanner.eat_keyword(rounded, name_chars)
  CountName { word, is_rounded }
}

// Takes all of a placeholder's text for the name.
fn CountName.new(text: Str) -> CountName {
  word = text.strip_suffix(rounded)
  CountName { word: word else text, is_rounded: word is not none }
}

fn CountName.whole_measure(self) -> Measure {
  if @is_rounded {
    exception = "a \"means\" test that equates two measures"
    fail Mistake { message: "a test counts whole units: only a wording can round, or {exception}" }
  }

  syntax.measure_named(@word)
}

fn CountName.counter(self) -> Counter {
  measure = syntax.measure_named(@word)
  if @is_rounded and not measure.is_elapsed {
    fail Mistake { message: "only seconds, minutes, hours, days and weeks can be rounded" }
  }

  Counter { measure, is_rounded: @is_rounded }
}

fn Parser.plain_wording(self, text: Str) -> Wording {
  pieces = @read_pieces(text)
  Wording { counter: shown_counter(pieces), other: pieces }
}

fn Parser.plural_wording(self, lines: [Line]) -> Wording {
  var written = Map<Category, List<Piece>>()
  for line in lines {
    category = line.category() else panic("parse only passes the lines of forms")
    if written.has(category) { fail line.error("this form was already given") }
    written[category] = @read_form(category, line.body) catch e { fail line.error(e.message) }
  }

  forms = @forms_of(written)
  other = written.get(:other) else fail missing_form(:other)
  Wording { counter: shown_counter(forms.flat_map(form => form.pieces) + other), forms, other }
}

fn Parser.forms_of(self, written: Map<Category, List<Piece>>) -> List<Form> {
  // Each of the language's conditions gets the words that were written for it, and they keep the
  // order in which they were set.
  claim succeeds == every category, _ in @plurals { written.has(category) }
  claim if succeeds {
    result.size == @plurals.size and every index, plural in @plurals.entry_list() {
      result[index].condition == plural.value and written.get(plural.key) == result[index].pieces
    }
  }

  var forms = List<Form>()
  for category, condition in @plurals {
    forms.push(Form { condition, pieces: written.get(category) else fail missing_form(category) })
  }

  forms
}

fn missing_form(category: Category) -> Mistake {
  Mistake { message: "the form \"{category.name}\" is missing" }
}

fn Parser.read_form(self, category: Category, text: Str) -> List<Piece> {
  condition = @plurals.get(category)
  if condition is none and category != :other { fail missing_setting("plural {category.name}") }

  // Russian's "one" also takes 21, so "a minute ago" would be wrong there. This also keeps the
  // search for an expiry short, since a label can't outlast many counts.
  pieces = @read_pieces(text)
  if shown_counter(pieces) is none and condition?.single_number() is none {
    fail Mistake { message: "this form must show its count, since it stands for several numbers" }
  }

  pieces
}

fn shown_counter(pieces: [Piece]) -> Counter? {
  var shown: Counter? = none
  for piece in pieces {
    :count(counter) = piece else continue
    if shown is some(other) and other != counter {
      fail Mistake { message: "a rule can't show both {other.name()} and {counter.name()}" }
    }

    shown = counter
  }

  shown
}

fn Parser.read_pieces(self, text: Str) -> List<Piece> {
  if text.is_empty() { fail Mistake { message: "the wording is missing" } }

  var scanner = scan.new(text), pieces = List<Piece>()
  loop {
    words = scanner.eat_until_one_of(braces)
    if not words.is_empty() { pieces.push(:literal(words)) }
    if scanner.is_at_end() { return pieces }
    pieces.push(@piece_named(read_placeholder(edit scanner)))
  }
}

fn Parser.piece_named(self, name: Str) -> Piece {
  part = name.strip_prefix("posted.") else return :count(CountName(name).counter())
  match part {
    "time" => :posted_time
    "weekday" => :posted_weekday(@weekday_names else fail missing_setting("weekday names"))
    "day" => :posted_day
    "month" => :posted_month(@month_names else fail missing_setting("month names"))
    "year" => :posted_year
    else => fail Mistake { message: "expected time, weekday, day, month or year after \"posted.\"" }
  }
}

fn missing_setting(name: Str) -> Mistake { Mistake { message: "there's no \"{name}\" setting" } }

const braces = ascii_set("\{}")

// Returns the name between a pair of braces.
fn read_placeholder(edit scanner: Scanner) -> Str {
  is_opened = scanner.eat("\{")
  name = scanner.eat_until_one_of(braces)
  if not is_opened or not scanner.eat("}") { fail Mistake { message: "a brace has no partner" } }
  name
}
