// How a wording's words depend on its count.
part of wording

spec fn without_numbers(text: [u8]) -> [u8] { text.filter(byte => not is_in_number(byte)) }

spec fn Wording.form_index(self, count: Count) -> Size {
  @forms.find_where(form => form.condition.fits(count)) else @forms.size
}

proof fn has_its_outline(wording: Wording, count: Count, posted: LocalTime) {
  spec index = wording.form_index(count)
  claim index <= wording.forms.size and wording.pieces_for(count) == wording.form(index)
  claim wording.outlines(posted)[index] == without_numbers(wording.words(count, posted))
}

proof fn only_numbers_vary(pieces: [Piece], count: Count, posted: LocalTime) {
  claim without_numbers(spelled(pieces, count, posted))
    == without_numbers(spelled(pieces, 0, posted))

  if pieces.size > 0 { only_numbers_vary(pieces[..pieces.size - 1], count, posted) }
}

// Words that show a count are different for each count, even with digits beside it.
proof fn counts_differ(pieces: [Piece], one: Count, other: Count, posted: LocalTime) {
  spec text = spelled(pieces, one, posted)
  spec other_text = spelled(pieces, other, posted)
  spec digits = signed_decimal(one).size
  spec other_digits = signed_decimal(other).size
  claim if not shows_count(pieces) or digits == other_digits { text.size == other_text.size }
  claim if shows_count(pieces) and digits < other_digits { text.size < other_text.size }
  claim if shows_count(pieces) and digits > other_digits { text.size > other_text.size }
  claim if shows_count(pieces) and one != other { text != other_text }

  if pieces.size > 0 { counts_differ(pieces[..pieces.size - 1], one, other, posted) }
}
