// What a rule says.
import zone { LocalTime }
import ./plural { Condition }
import ./post { Count, Measure }

pub type WeekdayNames = List<Text> where it.size == 7  // From Monday.
pub type MonthNames = List<Text> where it.size == 12

pub type Piece =
  | literal(Text)
  | count(Measure)
  | posted_time
  | posted_weekday(WeekdayNames)
  | posted_day
  | posted_month(MonthNames)
  | posted_year

pub data Form { condition: Condition, pieces: List<Piece> }

// A count takes the first form whose condition holds, or else `other`. `measure` is the one whose
// count the wording shows, if it shows one.
pub data Wording { measure: Measure?, forms: List<Form> = [], other: List<Piece> }

pub fn Wording.render(self, count: Count, posted: LocalTime) -> Text {
  form = @forms.first_where(each => each.condition.holds(count))
  var text = ""
  for piece in if form is some(found) { found.pieces } else { @other } {
    match piece {
      :literal(words) => text.add(words)
      :count(_) => text.add("{count}")
      :posted_time => text.add("{posted.time.hour.zero_pad(2)}:{posted.time.minute.zero_pad(2)}")
      :posted_weekday(names) => text.add(names[posted.date.weekday() - 1])
      :posted_day => text.add("{posted.date.day}")
      :posted_month(names) => text.add(names[posted.date.month - 1])
      :posted_year => text.add("{posted.date.year}")
    }
  }

  text
}
