import tzdata
import zone { Zone }
import ./clock { Instant }

pub fn instant(text: Str) -> Instant { clock.parse(text) else panic("not a timestamp") }

pub fn zone_named(name: Str) -> Zone { tzdata.load(name) else panic("not a zone") }
