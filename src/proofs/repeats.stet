// Why the search for shared words can skip most labels of a wording that has counted on.
part of repeats

// Once `other` is past its lookalike forms, at `from`, the stretch has none of its labels.
proof fn only_meets_lookalikes(
  ladder: Ladder,
  post: Post,
  stretch: Stretch,
  other: Stretch,
  from: Int,
) {
  require is_steady(ladder, post, stretch), is_steady(ladder, post, other)
  require stretch.winner is not none, other.winner is not none

  spec rule = ladder.rules[stretch.winner else 0]
  spec other_rule = ladder.rules[other.winner else 0]

  require has_counted_on(rule, post, stretch, other_rule, other)
  require other.from <= from, from >= other.until or not may_repeat(other_rule, post, from)

  claim every earlier: Instant, at: Instant {
    if from <= earlier < other.until and stretch.has(at) {
      not is_same_label(ladder, post, earlier, at)
    }
  } by {
    if from <= earlier < other.until and stretch.has(at) {
      spec count = rule.shown_count(post, at)
      prove other_rule.shown_count(post, from) <= other_rule.shown_count(post, earlier) < count
      prove other_rule.wording.words(count, post.local_time()) != other_rule.words(post, earlier)
      prove other_rule.wording.words(count, post.local_time()) == rule.words(post, at)
    }
  }
}
