// The text that the commands print.
import ./backward { Reversal }
import ./clock { Deadline, Instant }
import ./flaw { Flaw }
import ./ladder { Ladder }
import ./meaning { Untruth }
import ./plan { Plan }
import ./post { Post }
import ./timeline { Stretch }
import ./verdict { Verdict }

// The post, its label, the label's expiry and the rule that gave it, with tabs between them.
pub fn label_row(ladder: Ladder, post: Post, now: Instant) -> Text {
  posted = clock.format(post.viewer, post.at)
  label = label_at(ladder, post, now)
  expiry = ladder.expiry(post, now).map(at => clock.format(post.viewer, at)) else "never"
  "{posted}\t{label}\t{expiry}\t{rule_name(ladder, ladder.winner(post, now))}\n"
}

fn label_at(ladder: Ladder, post: Post, now: Instant) -> Text {
  ladder.label(post, now) else "(gap)"
}

fn rule_name(ladder: Ladder, index: Size?) -> Text {
  "line {ladder.rules[index else return "no rule"].line}"
}

pub fn heading(post: Post, end: Instant) -> Text {
  "Posted {clock.format(post.viewer, post.at)}, traced until {clock.format(post.viewer, end)}\n"
}

// A stretch's start, its rule, and its first and last labels.
pub fn stretch_row(ladder: Ladder, post: Post, stretch: Stretch) -> Text {
  first = label_at(ladder, post, stretch.from)
  last = label_at(ladder, post, stretch.until - 1)
  timeline_row(ladder, post, stretch.from, if first == last { first } else { "{first} ... {last}" })
}

pub fn change_row(ladder: Ladder, post: Post, now: Instant) -> Text {
  timeline_row(ladder, post, now, label_at(ladder, post, now))
}

fn timeline_row(ladder: Ladder, post: Post, from: Instant, labels: Str) -> Text {
  start = clock.format(post.viewer, from).pad_end(if post.at % 1_000_000 == 0 { 25 } else { 32 })
  "  {start}  {rule_name(ladder, ladder.winner(post, from)).pad_end(8)}  {labels}\n"
}

pub fn gap(post: Post, stretch: Stretch, end: Instant) -> Text {
  "gap: no rule matches {period(post, stretch.from, stretch.until, end)}"
}

pub fn untruth(ladder: Ladder, post: Post, found: Untruth, end: Instant) -> Text {
  label = "\"{label_at(ladder, post, found.from)}\" ({rule_name(ladder, found.rule)})"
  "untrue: {label} {period(post, found.from, found.until, end)}"
}

fn period(post: Post, from: Instant, until: Deadline, end: Instant) -> Text {
  last: Text = if until == end { "the trace ends" } else { clock.format(post.viewer, until) }
  "from {clock.format(post.viewer, from)} until {last}"
}

pub fn reversal(ladder: Ladder, post: Post, found: Reversal) -> Text {
  label = "\"{found.label.text}\" ({rule_name(ladder, found.label.rule)})"
  earlier = "\"{found.earlier.text}\" ({rule_name(ladder, found.earlier.rule)})"
  verb = match found.kind {
    :reads_younger => "comes after"
    :comes_back => "comes back after"
  }

  "backward: at {clock.format(post.viewer, found.label.at)}, {label} {verb} {earlier}"
}

// Returns none for a rule that was used.
pub fn unused(ladder: Ladder, index: Size, verdict: Verdict) -> Text? {
  claim (result is none) == (verdict is :used)

  reason: Text = match verdict {
    :used => return none
    :untested => "is only for posts from the future"
    :covered(cover) => "is for posts from the future, but {rule_name(ladder, cover)} comes first"
    :never_matched => "never matches during the trace"
    :hidden(winner) => "matches, but never wins; {rule_name(ladder, winner)} comes first"
  }

  kind = if verdict.is_fault() { "unused" } else { "untested" }
  "{kind}: {rule_name(ladder, index)} {reason}"
}

pub fn summary(fault_count: Int, post_count: Int, years: Int) -> Text {
  faults = fault_count.with_noun("fault", "faults")
  "Traced {post_count.with_noun("post", "posts")} for {years.with_noun("year", "years")}: {faults}\n"
}

pub fn flaw_heading(ladder: Ladder, flaw: Flaw, count: Int, trace_count: Int) -> Text {
  name: Text = match flaw {
    :gap_at_post => "gap at the post"
    :gap_after(rule) => "gap after {rule_name(ladder, rule)}"
    :backward(rule, after) =>
      "{rule_name(ladder, rule)} runs backward after {rule_name(ladder, after)}"
    :untrue(rule) => "{rule_name(ladder, rule)} is untrue"
  }

  "{name}: {count.with_commas()} of {trace_count.with_noun("trace", "traces")}\n"
}

pub fn example(post: Post, fault: Str) -> Text {
  zone_name = post.viewer.name() else panic("a check's zones are given by name")
  "  first: {zone_name}, posted {clock.format(post.viewer, post.at)}\n  {fault}\n"
}

pub fn check_summary(plan: Plan, flaw_count: Int) -> Text {
  posts = plan.post_count().with_noun("post", "posts")
  zones = plan.zones.size.with_noun("zone", "zones")
  years = plan.years.with_noun("year", "years")
  "Checked {posts} in {zones} for {years}: {flaw_count.with_noun("flaw", "flaws")}\n"
}
