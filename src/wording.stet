// What a rule says.
import ./post { Count, Measure }

pub type Piece = literal(Text) | count

// `measure` is the one whose count the wording shows, if it shows one.
pub data Wording { measure: Measure?, pieces: List<Piece> }

pub fn Wording.render(self, count: Count) -> Text {
  var text = ""
  for piece in @pieces {
    match piece {
      :literal(words) => text.add(words)
      :count => text.add("{count}")
    }
  }

  text
}
