// What a rule says.
import ./plural { Condition }
import ./post { Count, Measure }

pub type Piece = literal(Text) | count(Measure)

pub data Form { condition: Condition, pieces: List<Piece> }

// A count takes the first form whose condition holds, or else `other`. `measure` is the one whose
// count the wording shows, if it shows one.
pub data Wording { measure: Measure?, forms: List<Form> = [], other: List<Piece> }

pub fn Wording.render(self, count: Count) -> Text {
  form = @forms.first_where(each => each.condition.holds(count))
  var text = ""
  for piece in if form is some(found) { found.pieces } else { @other } {
    match piece {
      :literal(words) => text.add(words)
      :count(_) => text.add("{count}")
    }
  }

  text
}
