import tzdata
import zone { Zone }
import ./clock { Instant, Years }
import ./ladder { Ladder }
import ./ladder_file
import ./post { Post }
import ./timeline { Stretch }

pub fn instant(text: Str) -> Instant { clock.parse(text) else panic("not a timestamp") }

pub fn zone_named(name: Str) -> Zone { tzdata.load(name) else panic("not a zone") }

// Reads a ladder from its lines, follows a post for some years, and returns what `look` finds.
pub fn in_trace<T: Owned>(
  lines: [Str],
  zone_name: Str,
  posted: Str,
  years: Years,
  look: fn(Ladder, Post, [Stretch]) -> T,
) -> T {
  ladder = ladder_file.parse(lines.join("\n"))
  viewer = zone_named(zone_name)
  post = ladder.post(instant(posted), viewer)
  end = clock.years_after(post.at, years) else panic("out of range")
  look(ladder, post, timeline.stretches(ladder, post, end))
}
