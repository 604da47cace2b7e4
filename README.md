# ago

Turns timestamps into labels such as "yesterday" or "3 weeks ago", by a ladder of wording rules that
you write for each language, and gives the exact instant at which each label must change. It also
traces posts through the years to find a ladder's gaps, unused rules, labels that run backward and
words that are untrue.

Build it with `stet build -o tmp/ago`.

## Labeling posts

    $ tmp/ago label ladders/en.ladder --zone America/New_York --now 2026-03-08T12:00:00-04:00 2026-03-08T04:30:00Z 2026-02-14T09:00:00Z
    2026-03-07T23:30:00-05:00	yesterday	2026-03-09T00:00:00-04:00	line 11
    2026-02-14T04:00:00-05:00	3 weeks ago	2026-03-14T00:00:00-04:00	line 17

Each row has the post, its label, the label's expiry (or `never`) and the rule that won, with tabs
between them. Where no rule matches, the label is `(gap)`.

Times are in RFC 3339, with an offset. `label` and `trace` read posts from standard input, one on each
line, if none are given. Their zone and `--now` default to this machine's. Every command's exit code is
0 if all is well, 1 if a gap or another fault was found, and 2 for bad input or a failed write. A closed
pipe, as with `| head`, ends the command quietly with 141.

An option that's given twice is bad input, even with the same value. Only `check` takes several zones.

## Tracing a ladder

    $ tmp/ago trace ladders/flawed.ladder --zone America/New_York 2026-03-07T23:30:00-05:00
    Posted 2026-03-07T23:30:00-05:00, traced until 2031-03-07T23:30:00-05:00
      2026-03-07T23:30:00-05:00  line 2    just now
      2026-03-08T00:30:00-05:00  line 4    last night
      2026-03-08T12:30:00-04:00  line 5    12h ago ... 47h ago
      2026-03-10T00:30:00-04:00  line 6    2d ago ... 27d ago
      2026-04-05T00:30:00-04:00  no rule   (gap)
      2026-04-07T00:00:00-04:00  line 7    1mo ago ... 60mo ago
    gap: no rule matches from 2026-04-05T00:30:00-04:00 until 2026-04-07T00:00:00-04:00
    backward: at 2026-03-08T12:30:00-04:00, "12h ago" (line 5) comes after "last night" (line 4)

    unused: line 3 matches, but never wins; line 2 comes first
    Traced 1 post for 5 years: 3 faults

`--years` sets how long to follow each post. `--show labels` lists every change of label, and
`--show faults` only the faults. Faults often depend on the hour or the date of a post, so trace many
posts at once. A rule is unused if none of them used it.

A rule is for future posts if one of its tests passes only for negative counts, as `seconds < 0` does.
If it matches, as it can where clocks go back over midnight, it's treated like any other. If it never
does, it's listed as `untested`, which isn't a fault, unless a rule above it covers the future. Then it
counts as one fault, which names the first such rule:

    unused: line 2 is for posts from the future, but line 1 comes first

A rule covers the future if each of its tests passes for every negative count, and also for 0 unless
the measure is `seconds`, `minutes`, `hours`, `days` or `weeks`. So `seconds < 60`, `calendar_days < 1`
and `otherwise` cover it. `calendar_days < 0` doesn't, and nor does a test with a lower limit, however
low. A rule for future posts that's hidden in some other way, as `minutes < -10` is below
`minutes < -5`, is still only `untested`.

A rule below one that covers the future is a fault even though it could win where clocks go back over
midnight. Below `calendar_days < 1`, the rule `seconds < 0` wins in America/St_Johns at
2010-11-07T00:00:30-02:30, for a post that's due at 2010-11-06T23:30:00-03:30.

A trace begins at the post, and doesn't look for gaps before it. A future post's counts are negative, so
`seconds < 60` matches it. To try one, label it with an earlier `--now`:

    $ tmp/ago label ladders/en.ladder --zone UTC --now 2026-01-10T12:00:00Z 2026-01-11T12:00:00Z
    2026-01-11T12:00:00+00:00	just now	2026-01-11T12:01:00+00:00	line 7

A label runs backward if it comes back after another replaced it, or if it reads as younger than an
earlier one. "2 days ago" reads as two days and less than three, and a count of 0 as no time at all.
That goes for a count that a plural form leaves out, and for a rounded one, since a reader can't tell
that it was rounded. But in a rule that
shows one of the four `calendar_` measures, a form for 0 that leaves out the count, such as
`zero: today`, reads as any age from 0 up to one unit.

Words with no count go by their rule's tests in its largest measure. Take the counts from 0 up that
those allow, and remove each that passes an earlier rule which tests that measure and no other. The
words read as the span from the least count left to the greatest, which has no end if there's no
greatest. So below `calendar_days < 1`, the rule `calendar_days < 2` reads as `calendar_days = 1`. If
no count is left, the words read as all that those tests allow, and with no tests, as any age.

No other earlier rule narrows anything. Below `hours < 24`, or `calendar_days = 0 and minutes < 5`,
`calendar_days < 2` still reads as today or yesterday, so spell out the range if you mean less. Nor do
words take a measure from the rules above. `when hours < 6: yesterday` reads as under six hours, even
below `when calendar_days < 1: today`, so "6h" after it isn't found to run backward. To have that
found, write `when calendar_days = 1 and hours < 6`.

Two wordings that differ only in their digits are compared a label at a time. That can take a minute
for each post if both count seconds for a year.

## Checking a ladder across dates and zones

`check` makes its own posts, traces each in every zone that you name, and groups the faults into flaws.

    $ tmp/ago check ladders/flawed.ladder --zone America/New_York --zone Europe/Berlin --from 2026-01-01T00:00:00Z
    gap after line 6: 32,352 of 35,040 traces
      first: America/New_York, posted 2025-12-31T19:00:00-05:00
      gap: no rule matches from 2026-01-28T19:00:00-05:00 until 2026-01-31T00:00:00-05:00
    line 5 runs backward after line 4: 16,790 of 35,040 traces
      first: America/New_York, posted 2025-12-31T19:00:00-05:00
      backward: at 2026-01-01T07:00:00-05:00, "12h ago" (line 5) comes after "last night" (line 4)
    unused: line 3 matches, but never wins; line 2 comes first
    Checked 17,520 posts in 2 zones for 5 years: 3 flaws

It makes a post at `--from`, and another every `--every` elapsed minutes (1 to 1440, 30 by default)
while before `--until`, which by default is a year later. `--years` is as in `trace`. **It tries only
those posts, in those zones.** A flaw that needs another minute, date or zone isn't found, and a rule
that only such a post would use is called unused.

| Flaw, in the order they're listed | The faults that it stands for |
|-|-|
| `gap at the post` | Gaps that begin there. |
| `gap after line 6` | Other gaps, by the rule that won just before. |
| `line 5 runs backward after line 4` | Backward labels, by the two rules that they name. |
| `line 1 is untrue` | Periods in which that rule's [`means`](#saying-what-words-mean) fails. |
| `unused: line 3 ...` | A rule that none of the traces used. |

A trace counts once for a flaw, however often it shows it. The example is from the earliest post with
that flaw, in the first of the zones where it has it. To see the rest of that trace, give `trace` the
same zone, post and `--years`.

The defaults in five zones take about 5 seconds on each sample. A rule that shows `{calendar_days}` for
years on end is followed a day at a time, and makes that about a minute.

## Writing a ladder

A ladder is a UTF-8 file of settings and then rules. A line that begins with `#` is a comment. There
are English and Russian ones in [ladders/](ladders).

    week starts: sunday
    plural one: n = 1

    when hours < 1: just now
    when calendar_days = 1 and hours >= 6: yesterday at {posted.time}
    when calendar_days = 0..1:
      one: an hour ago
      other: {hours} hours ago
    otherwise: {calendar_days} days ago

The first rule whose tests all pass wins. A test compares a measure with a whole number by `<`, `<=`,
`=`, `>=` or `>`, or with a range, as in `= 2..6`, which includes both ends.

| Measure | What it counts |
|-|-|
| `seconds`, `minutes`, `hours`, `days`, `weeks` | Elapsed time, rounded down. A day is 24 hours. |
| `months`, `years` | Whole ones, each complete when the viewer's calendar reaches the post's day of the month. |
| `calendar_days`, `calendar_weeks`, `calendar_months`, `calendar_years` | How far the viewer's calendar has turned. 1 is yesterday, last week, last month or last year. |

A wording can show one measure, as in `{hours}`, and when the post was made on the viewer's clock:
`{posted.time}` (as in 23:30), `{posted.weekday}`, `{posted.day}`, `{posted.month}` and `{posted.year}`.

`{seconds.rounded}`, `{minutes.rounded}`, `{hours.rounded}`, `{days.rounded}` and `{weeks.rounded}` show
the elapsed time rounded to the nearest whole number, and the plural form goes by that number.

    when minutes < 45: just now
    when hours < 22:
      one: an hour ago
      other: {hours.rounded} hours ago

An exact half goes to the greater number, so 90 minutes is 2 hours. For a post from the future, 90
minutes ahead is -1, and 30 minutes ahead is 0. No other measure can be rounded. Tests count whole
units, except in an [equation on a `means` line](#saying-what-words-mean). `{hours}` and
`{hours.rounded}` are two measures, so one rule can't show both, even in different plural forms.

| Setting | Value |
|-|-|
| `week starts` | A day, in English. The default is monday. |
| `weekday names`, `month names` | Seven names from Monday, or twelve from January, with commas between them. |
| `plural zero`, `one`, `two`, `few` or `many` | The counts that take this form, in CLDR's syntax with only `n`, as in `n % 10 = 2..4 and n % 100 != 12..14`. |

A rule with nothing after its colon has a line for each of the language's plural forms, and one for
`other`. A form may leave out the count only if it stands for a single number, as `n = 1` does.

## Saying what words mean

A rule may be followed, after any plural forms, by one `means` line. It takes tests as `when` does, and
all must pass. Here alone, a test may also equate two measures of a day or longer. Either or both may be
`days.rounded` or `weeks.rounded`, whatever the rule shows, and they count as they do in a wording. So
`calendar_days = days.rounded` finds where `{days.rounded}` calls yesterday's post "2 days ago".

    when days < 1: today
      means: calendar_days = 0
    when days = 1: yesterday
      means: calendar_days = 1
    when days < 3: {days} days ago
      means: calendar_days = days
    otherwise: earlier

It never changes a label. `trace` counts a fault for each unbroken period in which one rule wins and
its `means` fails, and gives the words at the period's start. With that ladder in days.ladder:

    $ tmp/ago trace days.ladder --zone UTC --years 1 --show faults 2026-01-10T18:00:00Z
    Posted 2026-01-10T18:00:00+00:00, traced until 2027-01-10T18:00:00+00:00
    untrue: "today" (line 1) from 2026-01-11T00:00:00+00:00 until 2026-01-11T18:00:00+00:00
    untrue: "yesterday" (line 3) from 2026-01-12T00:00:00+00:00 until 2026-01-12T18:00:00+00:00
    untrue: "2 days ago" (line 5) from 2026-01-13T00:00:00+00:00 until 2026-01-13T18:00:00+00:00

    Traced 1 post for 1 year: 3 faults

## What's proved, and what's tested

These are proved for every ladder that the program accepts, and every zone, post and instant.

Labels:
- Each of the eleven measures counts what the table above says. In particular, `calendar_days` is 1
  exactly when the post is from the date before the one on the viewer's clock.
- A test passes just when its comparison is true of the count. The first rule whose tests all pass
  wins, and there's a gap only if there's no such rule.
- The label is the winning rule's wording, filled in with the count that it names and the post's date
  and time on the viewer's clock.
- A count takes the plural form whose condition it fits. If it fits several, the one whose `plural`
  setting comes first wins. If it fits none, or is negative, it takes `other`. A form that leaves out
  the count is shown for only one number.
- A rounded count is the nearest whole number of units, or the greater one at an exact half, and is
  never more than half a unit from the post's true age. That goes for a wording and for a `means`
  equation. Every other count is in whole units.
- A label stays the same until its expiry, and is different at that instant.
- A `means` line never changes a label or an expiry.

Traces, from the post until `--years` later:
- A trace finds the winning rule, or a gap, for every instant. It misses no gap, however short, and
  finds none where there's a label.
- A rule is found to be unused just when it gave none of the posts a label, and never to match just
  when it matched at no instant of their traces. A rule that's said to beat it really did.
- Each unused rule counts as one fault, except a rule for future posts that never matched, and has no
  rule above it that covers the future.
- A rule for future posts that's below one that covers the future never wins, before the post or after,
  unless the clocks go back over midnight between the post and the viewing.
- Each backward label that a trace finds really runs backward. Whenever a label changes to words that
  it had earlier, or to words that read as younger than earlier ones, the trace finds a backward label
  at that change or between the two.
- The age that a label reads as is the one that [Tracing a ladder](#tracing-a-ladder) describes.
- The untrue periods that a trace finds hold just the instants at which the winning rule's `means`
  fails, rounded or not. They're in time order, each names that rule, and none is split in two.
- `check` traces just the posts that [its options call for](#checking-a-ladder-across-dates-and-zones),
  in each zone. It finds just the gap, backward and untrue flaws that those traces show, with how many
  traces show each and which is the first. It judges unused rules over just those traces.

What the proofs leave out:
- A trace with no faults says nothing about the time before the post. Nor does it show that the words
  are true: `when days = 1: yesterday` passes, unless a `means` line says what yesterday means.
- The proofs trust the zone database, and the date arithmetic of Stet's libraries.
- They show that an answer is right, and not that one always comes. Only the search for an expiry is
  proved never to run forever.

These are checked as the program runs:
- Each time a ladder is read: a wording shows only one measure, only elapsed time is rounded, and a
  plural form either shows its count or stands for a single number. The proofs rely on those.
- `check` gets each example by tracing that post again with `trace`'s own code, and checks that the
  flaw is there.

Only tested:
- Reading ladders, plural conditions and times, and passing the command line's options and the ladder's
  settings to the proved code. Whether a ladder's plural conditions are right for its language is up
  to its author.
- Reading the clock when there's no `--now`.
- Printing what was found, including the timeline's rows for each `--show`, and the exit code.
- That one step backward is reported only once, and which earlier label or winning rule a fault names
  when several would do.
- That a whole trace finds the same backward labels whether a rule spells out the range of the largest
  measure that it tests, or leaves an end of it to the rules above. That doesn't go for `otherwise` or a
  rule with no count left, which are never narrowed.
- That a `means` line changes none of a trace's other faults.
- The order of `check`'s flaws, their total, and that an example is its trace's first such fault.
- That the English and Russian samples give a post's true age, and trace clean for a post at every hour
  of a year, in UTC and New York.

test/model.py compares labels, expiries and all that `trace --show labels` prints with a slow model in
Python, on 3,920 random ladders around eight awkward dates, and all that `check` prints on 224 more. It
draws every measure, comparison and placeholder, rounded or not, `means` lines, and posts with fractions
of a second, and applies the definition of a backward label to every change of label. It also compares
the plural forms of five languages with rules written out by hand. It needs python3 and the system's
zone files.
test/large.sh runs a million posts, the longest traces and a check of 3.6 million posts.
