# Reviews

## 2027-01-08, after rounded counts
**No bug found.**

### What I tried
- Each change of date from 2005 to 2040 in 598 zones set by TZ, against Python, and nine POSIX rules
  against the C library. They agree, except at New Year under all-year summer time, where the program
  is right by RFC 8536. With `--zone`, 14 names differ from late 2026 on, which I put down to the newer
  built-in database (see 5 below).
- The slow model with three new seeds, README.md's `label`, `trace` and `check` examples on the samples,
  and `check` of both language samples in 598 zones, for a post every 173 minutes of 2027.
- Rounded counts beside whole and calendar ones, on a 25-hour day, and in a ladder like Moment's.
- Leap seconds, nanoseconds, odd offsets, the first and last years, 29 February, and misspelled zones.
- Ladders that are empty, aren't UTF-8, have a BOM or CR LF, hold 12-digit numbers, misuse `.rounded`,
  or come through a link or a pipe. Input that's cut short, repeated, slow, or the program's own output.

### For the owner to decide
README.md or NOTES.md names or implies each of these, so none is counted as a bug. Those that could
hurt most come first. A `/` stands for a new line.

1. **Nothing before the post is checked,** though a viewer's clock that's a second slow lands there.
   - `when seconds = 0..59: just now / when minutes >= 1: {minutes}m` passes `check`, but a post one
     second ahead is `(gap)`.
   - In `when seconds < 60: just now / when seconds < 0: scheduled / otherwise: {minutes}m`, line 2 can
     never win. It's only called `untested`, and the exit code is 0.
   - The English sample says "just now" of a post that's three years ahead.
2. **Words are judged by their rule, and not by what they say.** Without a `means` line,
   `when hours < 24: {hours}h / when days = 1: yesterday / otherwise: {days} days ago` passes `check`,
   yet at 01:00 on 8 January it calls a post from 23:00 on the 6th "yesterday". And
   `when hours < 48: {hours}h / otherwise: just now` has no fault, since `otherwise` reads as any age.
3. **"today" as a `zero` form is a false alarm.** Below `when hours < 6: {hours}h`, take a rule with
   `zero: today / one: yesterday / other: {calendar_days} days ago`. For a morning post, `trace` says
   that "today" runs backward after "5h", since a count of 0 reads as no time at all. Giving "today" a
   rule of its own avoids that.
4. **A negative count keeps its sign and takes `other`.** An hour ahead is "-1 часов", where CLDR would
   choose `one`. No wording can count up to a future post, as "in 5 minutes" does.
5. **One zone can give two answers.** `--zone` uses the built-in database (2026f), and TZ the machine's
   (2025b in this review). With `--now 2027-01-08T07:30:00Z`, the English sample calls
   2027-01-07T20:00:00Z "yesterday" by `--zone America/Vancouver`, and "11 hours ago" by
   `TZ=America/Vancouver`. The output doesn't say which database was used.
6. **A coarser `check` misses flaws at a clock change.** In New York from 2027-01-01T00:00:00Z,
   `when calendar_days = 0: today / when calendar_days = 1: yesterday / otherwise: {days} days ago`
   shows "0 days ago" after "yesterday" in 1 of 17,520 traces. With `--every 120` it passes.
7. **Two kinds of ladder are slow.** One of 108 rules, which spells out each number, takes 74 s to
   `check` in five zones, against 3 s for the English sample. And one post takes 84 s to trace if
   "{seconds} seconds ago" has plural forms for its first year, and a plain rule after that.
