// Traces posts one after another, and prints their timelines and the ladder's faults.
import ./backward
import ./clock { Instant }
import ./ladder { Ladder }
import ./post { Post }
import ./report
import ./timeline
import ./usage { Usage }

pub type Detail =
  | faults  // only the faults
  | rules   // also each rule's turn
  | labels  // also every change of label

pub type Tracer {
  ladder: read Ladder,
  detail: Detail,
  usages: List<Usage>,
  pub readonly post_count: Int = 0,
  pub readonly fault_count: Int = 0,
}

pub fn Tracer.new(ladder: Ladder, detail: Detail) -> Tracer {
  Tracer { ladder, detail, usages: List.filled(ladder.rules.size, Usage.never_matched) }
}

pub fn Tracer.follow<E>(edit self, post: Post, end: Instant, print: fn([u8]) fails E) fails E {
  stretches = timeline.stretches(@ladder, post, end)
  usage.record(edit @usages, @ladder, post, stretches)

  var faults = List<Text>()
  for stretch in stretches {
    if stretch.winner is none { faults.push(report.gap(post, stretch, end)) }
  }

  for found in backward.find(@ladder, post, stretches) {
    faults.push(report.reversal(@ladder, post, found))
  }

  @post_count += 1
  @fault_count += faults.size
  if @detail == :faults and faults.is_empty() { return }

  print(report.heading(post, end))
  match @detail {
    :faults => {}
    :rules => for stretch in stretches { print(report.stretch_row(@ladder, post, stretch)) }
    :labels => {
      var now = post.at
      while now < end {
        print(report.change_row(@ladder, post, now))
        now = @ladder.expiry(post, now) else break
      }
    }
  }

  for fault in faults { print("{fault}\n") }
  print("\n")
}

// Reports the rules that none of the posts used.
pub fn Tracer.finish<E>(edit self, years: Int, print: fn([u8]) fails E) fails E {
  for index, usage in @usages {
    fault = report.unused(@ladder, index, usage) else continue
    print("{fault}\n")
    @fault_count += 1
  }

  print(report.summary(@fault_count, @post_count, years))
}
