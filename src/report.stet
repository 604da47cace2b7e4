// The text that the commands print.
import ./clock { Instant }
import ./ladder { Ladder }
import ./post { Post }

// The post, its label, the label's expiry and the rule that gave it, with tabs between them.
pub fn label_row(ladder: Ladder, post: Post, now: Instant) -> Text {
  posted = clock.format(post.viewer, post.at)
  label = ladder.label(post, now) else "(gap)"
  expiry = ladder.expiry(post, now).map(at => clock.format(post.viewer, at)) else "never"
  rule = ladder.winner(post, now).map(winner => "line {ladder.rules[winner].line}") else "no rule"
  "{posted}\t{label}\t{expiry}\t{rule}\n"
}
