// Decides which of the rules that gave no label are faults, and why.
import ./future
import ./ladder { Ladder }
import ./usage { Usage }

// A rule is given by its position.
pub type Verdict =
  | used
  // It's for future posts, which a trace can't be expected to reach, since it begins at the post.
  | untested
  // It's for future posts, but this rule above it is the first that covers the future.
  | covered(cover: Size)
  | never_matched
  | hidden(winner: Size)

pub table Verdict.is_fault(self) -> Bool {
  :used or :untested                          => false
  :covered(_) or :never_matched or :hidden(_) => true
}

// Returns a verdict on each rule. `usages` has an item for each too.
pub fn judge(ladder: Ladder, usages: [Usage]) -> List<Verdict> {
  proved require usages.size == ladder.rules.size

  // Each verdict agrees with what the traces found.
  claim result.size == usages.size and every index, verdict in result {
    usages[index] == match verdict {
      :used => Usage.used
      :hidden(winner) => Usage.hidden(winner)
      :untested | :covered(_) | :never_matched => Usage.never_matched
    }
  }

  first_cover = future.first_cover(ladder)
  List.filled_by(usages.size, index => match usages[index] {
    :used => :used
    :hidden(winner) => :hidden(winner)
    :never_matched if not future.is_for_future_posts(ladder.rules[index]) => :never_matched
    :never_matched if first_cover is some(cover) and cover < index => :covered(cover)
    :never_matched => :untested
  })
}
