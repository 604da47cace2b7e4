// What a rule says.
import zone { LocalTime }
import ./counter { Counter }
import ./plural { Condition }
import ./post { Count }

part proofs/wording

pub type WeekdayNames = List<Text> where it.size == 7  // From Monday.
pub type MonthNames = List<Text> where it.size == 12

pub type Piece =
  | literal(Text)
  | count(Counter)
  | posted_time
  | posted_weekday(WeekdayNames)
  | posted_day
  | posted_month(MonthNames)
  | posted_year

// A form may only leave out the count if it stands for a single number.
pub data Form { condition: Condition, pieces: List<Piece> }
  where shows_count(pieces) or condition.single_number() is not none

// A count takes the first form whose condition holds, or else `other`. `counter` is the one whose
// count the wording shows, if it shows one.
pub data Wording { counter: Counter?, forms: List<Form> = [], other: List<Piece> }
  where shows_only(other, counter)
    and forms.all(form => shows_only(form.pieces, counter))
    and (counter is none or shows_count(other))

fn shows_count(pieces: [Piece]) -> Bool { pieces.any(piece => piece is :count(_)) }

fn shows_only(pieces: [Piece], counter: Counter?) -> Bool {
  pieces.all(piece => piece is not :count(shown) or counter == shown)
}

pub fn Wording.pieces_for(self, count: Count) -> [Piece] {
  // A count takes the first form that fits it, and `other` only if none does.
  claim every index, form in @forms {
    is_first = every earlier in 0..index { not @forms[earlier].condition.fits(count) }
    if is_first and form.condition.fits(count) { result == form.pieces }
  }

  claim if every form in @forms { not form.condition.fits(count) } { result == @other }

  form = @forms.first_where(each => each.condition.holds(count)) else return @other
  form.pieces
}

pub fn Wording.leaves_out(self, count: Count) -> Bool { not shows_count(@pieces_for(count)) }

pub fn Wording.render(self, count: Count, posted: LocalTime) -> Text {
  claim result == spelled(@pieces_for(count), count, posted)

  spell(@pieces_for(count), count, posted)
}

fn spell(pieces: [Piece], count: Count, posted: LocalTime) -> Text {
  claim result == spelled(pieces, count, posted)

  var text = ""
  for piece in pieces {
    match piece {
      :literal(words) => text.add(words)
      :count(_) => text.add("{count}")
      :posted_time => text.add("{posted.time.hour.zero_pad(2)}:{posted.time.minute.zero_pad(2)}")
      :posted_weekday(names) => text.add(names[posted.date.weekday() - 1])
      :posted_day => text.add("{posted.date.day}")
      :posted_month(names) => text.add(names[posted.date.month - 1])
      :posted_year => text.add("{posted.date.year}")
    }
  }

  text
}

// Returns false only if the two wordings can't give this post the same words, at any counts.
pub fn Wording.may_match(self, other: Wording, posted: LocalTime) -> Bool {
  claim every count: Count, other_count: Count {
    if @words(count, posted) == other.words(other_count, posted) { result }
  } by {
    has_its_outline(self, count, posted)
    has_its_outline(other, other_count, posted)
  }

  outlines = @outlines(posted)
  other.outlines(posted).any(outline => outlines.has(outline))
}

// Whether the two are written the same, apart from what they count.
pub fn Wording.is_written_like(self, other: Wording) -> Bool {
  claim every count: Count, posted: LocalTime {
    if result { @words(count, posted) == other.words(count, posted) }
  }

  if @forms.size != other.forms.size { return false }
  for index, form in @forms {
    twin = other.forms[index]
    if form.condition != twin.condition or not are_alike(form.pieces, twin.pieces) { return false }
  }

  are_alike(@other, other.other)
}

fn are_alike(pieces: [Piece], others: [Piece]) -> Bool {
  claim every count: Count, posted: LocalTime {
    if result {
      spelled(pieces, count, posted) == spelled(others, count, posted)
    }
  }

  if pieces.size != others.size { return false }
  for index, piece in pieces {
    are_counts = piece is :count(_) and others[index] is :count(_)
    if not are_counts and piece != others[index] { return false }
  }

  true
}

// Returns false only if each count from `least` up gives this post different words.
pub fn Wording.may_repeat(self, least: Count, posted: LocalTime) -> Bool {
  claim every count: Count, greater: Count {
    if least <= count < greater and @words(count, posted) == @words(greater, posted) { result }
  } by {
    has_its_outline(self, count, posted)
    has_its_outline(self, greater, posted)
    counts_differ(@pieces_for(count), count, greater, posted)
  }

  @counter is none or @has_lookalike_forms(least, @outlines(posted))
}

// Whether two forms have the same outline, unless they're written alike and show their count.
fn Wording.has_lookalike_forms(self, least: Count, outlines: [List<u8>]) -> Bool {
  claim every one in 0..outlines.size, another in 0..outlines.size {
    if one != another and outlines[one] == outlines[another] and not result {
      @is_only_below(one, least)
        or @is_only_below(another, least)
        or (@form(one) == @form(another) and shows_count(@form(one)))
    }
  }

  for one in 0..outlines.size {
    for another in 0..one {
      if @is_only_below(one, least) or @is_only_below(another, least) { continue }
      is_same_form = @form(one) == @form(another) and shows_count(@form(one))
      if outlines[one] == outlines[another] and not is_same_form { return true }
    }
  }

  false
}

// Whether the form at `index` stands for a single number, which is less than `least`.
fn Wording.is_only_below(self, index: Size, least: Count) -> Bool {
  @forms.get(index)?.condition.single_number() is some(number) and number < least
}

// The pieces of each plural form, and then those of `other`.
fn Wording.form(self, index: Size) -> [Piece] {
  if index < @forms.size { @forms[index].pieces } else { @other }
}

// Each form's words without their numbers, which are the same at every count.
fn Wording.outlines(self, posted: LocalTime) -> List<List<u8>> {
  claim result.size == @forms.size + 1
  claim every index in 0..result.size {
    every count: Count {
      result[index] == without_numbers(spelled(@form(index), count, posted))
    }
  }

  List.filled_by(@forms.size + 1, index => outline(@form(index), posted))
}

fn outline(pieces: [Piece], posted: LocalTime) -> List<u8> {
  claim every count: Count { result == without_numbers(spelled(pieces, count, posted)) } by {
    only_numbers_vary(pieces, count, posted)
  }

  spell(pieces, 0, posted).bytes.filter(byte => not is_in_number(byte))
}

fn is_in_number(byte: u8) -> Bool { byte is '0'..='9' | '-' }

// Returns every count that could be worded as `text`, and maybe some others.
pub fn Wording.possible_counts(self, text: Str) -> List<Count> {
  claim every count: Count, posted: LocalTime {
    if @counter is not none and spelled(@pieces_for(count), count, posted) == text {
      result.has(count)
    }
  } by {
    count_appears(@pieces_for(count), count, posted)
  }

  numbers_in(text) + @forms.filter_map(form => form.condition.single_number())
}

const max_int_chars = 20

// A wording may put digits right beside its count, so "12" holds 1 and 2 as well as 12.
fn numbers_in(text: [u8]) -> List<Count> {
  claim every count: Count, start: Size {
    if is_written_at(text, count, start) { result.has(count) }
  }

  var numbers = List<Count>()
  for start in 0..text.size {
    if not is_in_number(text[start]) { continue }
    for end in start + 1..min(start + max_int_chars, text.size) + 1 {
      invariant every count: Count, done: Size {
        is_done = done < start or (done == start and start + signed_decimal(count).size < end)
        if is_done and is_written_at(text, count, done) { numbers.has(count) }
      }

      if text[start..end].to_int() is some(number) and Count.of(number) is some(count) {
        numbers.push(count)
      }
    }
  }

  numbers
}

spec fn is_written_at(text: [u8], count: Int, start: Int) -> Bool {
  end = start + signed_decimal(count).size
  0 <= start < end <= text.size and text[start..end] == signed_decimal(count)
}

proof fn count_appears(pieces: [Piece], count: Count, posted: LocalTime) {
  spec text = spelled(pieces, count, posted)
  claim if shows_count(pieces) {
    any start in 0..text.size { is_written_at(text, count, start) }
  }
}

pub spec fn Wording.words(self, count: Count, posted: LocalTime) -> [u8] {
  spelled(@pieces_for(count), count, posted)
}

// The pieces' words, one after another.
pub spec fn spelled(pieces: [Piece], count: Count, posted: LocalTime) -> [u8] {
  pieces.flat_map(piece => piece.words(count, posted))
}

spec fn Piece.words(self, count: Count, posted: LocalTime) -> [u8] {
  match self {
    :literal(words) => words
    :count(_) => signed_decimal(count)
    :posted_time => zero_padded(posted.time.hour, 2) + ":" + zero_padded(posted.time.minute, 2)
    :posted_weekday(names) => names[posted.date.weekday() - 1]
    :posted_day => signed_decimal(posted.date.day)
    :posted_month(names) => names[posted.date.month - 1]
    :posted_year => signed_decimal(posted.date.year)
  }
}
