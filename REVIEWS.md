# Reviews

## 2027-01-08, after rounded counts
**No bug found.**

### What I tried
- Each change of date from 2005 to 2040 in 598 zones set by TZ, against Python, and nine POSIX rules
  against the C library. They agree, except at New Year under all-year summer time, where the program
  is right by RFC 8536. With `--zone`, 14 names differ from late 2026 on, which I put down to the newer
  built-in database (see 5 below).
- The slow model with three new seeds, README.md's `label`, `trace` and `check` examples on the samples,
  and `check` of both language samples in 598 zones, for a post every 173 minutes of 2027.
- Rounded counts beside whole and calendar ones, on a 25-hour day, and in a ladder like Moment's.
- Leap seconds, nanoseconds, odd offsets, the first and last years, 29 February, and misspelled zones.
- Ladders that are empty, aren't UTF-8, have a BOM or CR LF, hold 12-digit numbers, misuse `.rounded`,
  or come through a link or a pipe. Input that's cut short, repeated, slow, or the program's own output.

### For the owner to decide
README.md or NOTES.md names or implies each of these, so none is counted as a bug. Those that could
hurt most come first. A `/` stands for a new line.

1. **Nothing before the post is checked,** though a viewer's clock that's a second slow lands there.
   - `when seconds = 0..59: just now / when minutes >= 1: {minutes}m` passes `check`, but a post one
     second ahead is `(gap)`.
   - In `when seconds < 60: just now / when seconds < 0: scheduled / otherwise: {minutes}m`, line 2 can
     never win. It's only called `untested`, and the exit code is 0.
   - The English sample says "just now" of a post that's three years ahead.
2. **Words are judged by their rule, and not by what they say.** Without a `means` line,
   `when hours < 24: {hours}h / when days = 1: yesterday / otherwise: {days} days ago` passes `check`,
   yet at 01:00 on 8 January it calls a post from 23:00 on the 6th "yesterday". And
   `when hours < 48: {hours}h / otherwise: just now` has no fault, since `otherwise` reads as any age.
3. **"today" as a `zero` form is a false alarm.** Below `when hours < 6: {hours}h`, take a rule with
   `zero: today / one: yesterday / other: {calendar_days} days ago`. For a morning post, `trace` says
   that "today" runs backward after "5h", since a count of 0 reads as no time at all. Giving "today" a
   rule of its own avoids that.
4. **A negative count keeps its sign and takes `other`.** An hour ahead is "-1 часов", where CLDR would
   choose `one`. No wording can count up to a future post, as "in 5 minutes" does.
5. **One zone can give two answers.** `--zone` uses the built-in database (2026f), and TZ the machine's
   (2025b in this review). With `--now 2027-01-08T07:30:00Z`, the English sample calls
   2027-01-07T20:00:00Z "yesterday" by `--zone America/Vancouver`, and "11 hours ago" by
   `TZ=America/Vancouver`. The output doesn't say which database was used.
6. **A coarser `check` misses flaws at a clock change.** In New York from 2027-01-01T00:00:00Z,
   `when calendar_days = 0: today / when calendar_days = 1: yesterday / otherwise: {days} days ago`
   shows "0 days ago" after "yesterday" in 1 of 17,520 traces. With `--every 120` it passes.
7. **Two kinds of ladder are slow.** One of 108 rules, which spells out each number, takes 74 s to
   `check` in five zones, against 3 s for the English sample. And one post takes 84 s to trace if
   "{seconds} seconds ago" has plural forms for its first year, and a plain rule after that.

## 2027-01-08, a second look
**One small bug, in an exit code.** I found no wrong label or expiry.

### The bug
**A failed write of the help exits with 101.**
- Input: `ago label --help > /dev/full`. The same goes for `trace --help`, `check --help` and
  `ago --help`.
- The right answer is exit code 2. README.md gives 2 for every command's failed write, and has no 101.
- The program printed "The program couldn't write its standard output." and exited with 101. When it
  can't write labels, a trace or a check, it does exit with 2.

### What I tried
- A copy of the slow model that traces for five years, where the committed one does one, and also
  compares `--show rules` and `--show faults`. It had eight new dates, among them 29 February, the start
  of 1970, Kiritimati's skipped day and Kwajalein's repeated one. All 3,552 ladders agreed.
- Each printed change of date in 598 zones, against Python. By TZ, all agree from 1840 to 2005, from
  2040 to 2105, and around 2400 and 9995. By `--zone`, from 1970 to 2005 and around 2100 and 9995, 18
  names differ: Tijuana in 1970, Tehran in 1979, Bogota in 1992, and Morocco and parts of Canada in the
  future. That fits 5 above, though I had no second copy of 2026f either.
- Options that are repeated, empty or out of range. TZ as a path, a folder or a file that's no zone.
- A full disk, a limit on file size, closed streams, a line of 100 MB, and a ladder replaced in use.
- Ladders with right-to-left text, no-break spaces, and words that look like syntax. Both language
  samples cut at every byte, and with lines swapped, dropped or spliced in 4,000 ways. None panicked.
- `check` of 20 ladders in five zones, and a trace of a million posts, which took 22 s and 17 MB.

### For the owner to decide
An owner could have wanted each of these, so none is counted as a bug. Those that could hurt most come
first. A `/` stands for a new line, and the zone is UTC unless one is named.

1. **"6h" after "yesterday" can still be missed, and NOTES.md and README.md disagree about it.** Trace
   2027-01-07T23:30:00Z with
   `when calendar_days < 1: today / when hours < 6: yesterday / otherwise: {hours}h`.
   - It has 0 faults, and passes `check`. With line 2 as `calendar_days >= 1 and hours < 6`, the timeline
     is the same, but "6h" runs backward. NOTES.md's rule 9 says that leaving an end to the rule above
     makes no difference, and neither of its two exceptions fits. README.md's definition gives what the
     program does, since it goes by the rule's own largest measure. Is this a third exception?
   - A test in a larger measure hides the fault too, as with
     `calendar_days = 1 and hours < 6 and calendar_years = 0`.
2. **`trace` and `label` drop all but the last `--zone`, with no warning,** though `check` uses them all.
   `when calendar_days = 0: today / when hours >= 6: earlier` has a gap for that post by `-z UTC`. By
   `-z UTC -z Asia/Tokyo`, `trace` says "0 faults" and exits with 0. So does `-z Nope -z Asia/Tokyo`.
3. **Rounded days can call yesterday's post "2 days ago",** much as in SPEC.md's complaint.
   `when hours < 36: {hours}h / otherwise: {days.rounded} days ago` passes `check`, and says that at
   21:00 on 8 January of a post from 08:00 on the 7th. A `means` line can't name the rounded count, so it
   can't say that the number shown must equal `calendar_days`.
4. **Nothing after `--years` is checked.** `when years < 10: {years}y` passes `check`, yet a post from
   2016 is `(gap)`. Mending that with `otherwise: long ago` makes `check` fail, since the new rule "never
   wins". The message doesn't hint that `--years 11` would pass.
5. **Some plain slips in wording pass `check`.**
   - `plural one: n = 1 / otherwise: {hours} hours ago` gives "1 hours ago".
   - `when seconds < 45: just now / when minutes < 60: {minutes} minutes ago`, above an `otherwise`,
     gives "0 minutes ago" for 15 seconds.
   - A form that no count can take, as under `plural one: n % 10 = 11`, isn't called unused.
   - In `when hours < 1: just now # keep short`, the remark is part of the label.
6. **Plural forms that differ only by a hyphen are slow.** `check` in five zones took 108 s on
   `plural one: n % 10 = 1 / otherwise: / one: {days}-d / other: {days}d`, against under a second for
   other ladders that show `{days}` in one rule.
