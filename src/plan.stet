// The posts that a check makes, and the order in which it traces them.
import zone { Zone }
import ./clock { Instant, Years, micros_per_second }
import ./ladder { Ladder }
import ./post { Post }

pub type Minutes = Int where 1 <= it <= 1440

pub data Plan { zones: List<Zone>, from: Instant, until: Instant, interval: Minutes, years: Years }
  where from < until and zones.size > 0

pub fn Plan.post_count(self) -> Size {
  // There's a post at each interval that's before `until`.
  claim result > 0
  claim every number: Size { (number < result) == (@time_of(number) < @until) }

  (@until - @from).ceil_div(@interval_micros())
}

pub fn Plan.trace_count(self) -> Size {
  // The traces reach every zone of the last post, and go no further.
  claim every trace: Size { (trace < result) == (@time_of(trace / @zones.size) < @until) }

  @post_count() * @zones.size
}

// Traces are numbered from 0. Each post is traced in every zone before the next post is.
pub fn Plan.post(self, ladder: Ladder, trace: Size) -> Post {
  require trace < @trace_count()
  claim result.at == @time_of(trace / @zones.size)
  claim identical(result.viewer, @zones[trace % @zones.size])
  claim result.week_start == ladder.week_start

  ladder.post(@from + trace / @zones.size * @interval_micros(), @zones[trace % @zones.size])
}

// Whether every trace ends by the year 9998.
pub fn Plan.fits_in_time(self) -> Bool {
  clock.years_after(@from + (@post_count() - 1) * @interval_micros(), @years) is not none
}

fn Plan.interval_micros(self) -> Int { @interval * 60 * micros_per_second }

spec fn Plan.time_of(self, number: Int) -> Int { @from + number * (@interval * 1m.micros()) }
