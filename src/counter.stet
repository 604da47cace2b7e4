// The counts that a wording can show, or a `means` line equate: a measure's whole units, or the
// nearest number of them.
import ./clock { Deadline, Instant, end_of_time, micros_per_second }
import ./post { Count, Measure, Post, Threshold }

// A Test holds a bare Measure, so a comparison with a number can't round.
pub data Counter { measure: Measure, is_rounded: Bool = false }
  where measure.is_elapsed or not is_rounded

// As a ladder's file writes it.
pub fn Counter.name(self) -> Text { "{@measure.name}{if @is_rounded { ".rounded" } else { "" }}" }

pub fn Counter.count(self, post: Post, now: Instant) -> Count {
  claim if @is_rounded {
    is_nearest(result, @measure, now - post.at)
  } else {
    result == post.count(@measure, now)
  }

  if not @is_rounded { return post.count(@measure, now) }
  (now - post.at + @unit() / 2).floor_div(@unit())
}

// In microseconds, so it has an exact half.
fn Counter.unit(self) -> Int { @measure.seconds_long * micros_per_second }

// Whether no number of units is nearer to `elapsed` than `count`, and no greater one is as near.
spec fn is_nearest(count: Int, measure: Measure, elapsed: Int) -> Bool {
  error(count, measure, elapsed) <= error(count - 1, measure, elapsed)
    and error(count, measure, elapsed) < error(count + 1, measure, elapsed)
}

// How many microseconds that many units are from `elapsed`.
spec fn error(count: Int, measure: Measure, elapsed: Int) -> Int {
  (count * unit_of(measure) - elapsed).abs()
}

// This takes its units from std, and none from the table of measures.
pub spec fn unit_of(measure: Measure) -> Int {
  match measure {
    :seconds => 1s.micros()
    :minutes => 1m.micros()
    :hours => 1h.micros()
    :days => 24h.micros()
    :weeks => 7 * 24h.micros()
    else => 0  // A calendar's units have no fixed length.
  }
}

// These two deadlines may be early, but are never late.

pub fn Counter.same_side_until(self, post: Post, threshold: Threshold, now: Instant) -> Deadline {
  claim now < result
  claim every later: Instant {
    if now <= later < result {
      (@count(post, later) >= threshold) == (@count(post, now) >= threshold)
    }
  }

  if not @is_rounded { return post.same_side_until(@measure, threshold, now) }

  is_ahead = @count(post, now) < threshold <= @count(post, end_of_time - 1)
  if is_ahead { post.at + threshold * @unit() - @unit() / 2 } else { end_of_time }
}

pub fn Counter.same_count_until(self, post: Post, now: Instant) -> Deadline {
  claim now < result
  claim every later: Instant {
    if now <= later < result { @count(post, later) == @count(post, now) }
  }

  if not @is_rounded { return post.same_count_until(@measure, now) }
  @same_side_until(post, @count(post, now) + 1, now)
}
