# ago

`ago` turns the time of a post into a label such as "yesterday" or "3 weeks ago", and gives the exact
instant at which that label must change. You write the wording for each language as a list of rules,
which is called a ladder. `ago` also tests a ladder, by following posts through the years, so that you
find a wrong label before your readers do.

The logic that picks a label, works out when it changes and finds a ladder's faults is proved. Reading
the input and printing the results are only tested. [The last section](#whats-proved-and-whats-tested)
has the details.

## Getting started

Build the program with `stet build -o tmp/ago`. The examples on this page all run from the project's
top folder. Here is a small ladder:

    $ cat ladders/small.ladder
    when calendar_days = 0: today
    when calendar_days = 1: yesterday
    otherwise: {days} days ago

The first rule that matches a post gives its label. `calendar_days` counts how many dates ago the post
was made, on the viewer's calendar, and `days` counts periods of 24 hours. This asks what a viewer in
New York sees at nine in the morning, for a post from the night before:

    $ tmp/ago label ladders/small.ladder --zone America/New_York --now 2027-01-08T09:00:00-05:00 2027-01-07T23:30:00-05:00
    2027-01-07T23:30:00-05:00	yesterday	2027-01-09T00:00:00-05:00	line 2

The post is from "yesterday" until the coming midnight, by the rule on line 2. That looks right, but
`check` tries a post for every half hour of a year, and follows each one for five years:

    $ tmp/ago check ladders/small.ladder --zone America/New_York --from 2027-01-01T00:00:00Z
    line 3 runs backward after line 2: 1 of 17,520 traces
      first: America/New_York, posted 2027-03-13T23:30:00-05:00
      backward: at 2027-03-15T00:00:00-04:00, "0 days ago" (line 3) comes after "yesterday" (line 2)
    Checked 17,520 posts in 1 zone for 5 years: 1 flaw

The clocks go forward on 14 March, so that day has only 23 hours. When it ends, a post from late on the
13th is no longer from yesterday, and yet it's less than 24 hours old. Writing `{calendar_days}` on
line 3 mends that.

## Writing a ladder

A ladder is a UTF-8 file of settings and then rules. A line that begins with `#` is a comment. There
are English and Russian ones in [ladders/](ladders).

    week starts: sunday
    plural one: n = 1

    when hours < 1: just now
    when calendar_days = 1 and hours >= 6: yesterday at {posted.time}
    when calendar_days = 0..1:
      one: an hour ago
      other: {hours} hours ago
    otherwise: {calendar_days} days ago

### Rules

A rule has tests before its colon, and a wording after it. The first rule whose tests all pass wins, and
`otherwise` has no tests, so it always matches. A test compares a *measure*, which is a way to count the
post's age, with a whole number by `<`, `<=`, `=`, `>=` or `>`. It can also give a range, as in
`= 2..6`, which includes both ends.

| Measure | What it counts |
|-|-|
| `seconds`, `minutes`, `hours`, `days`, `weeks` | Elapsed time, rounded down. A day is 24 hours. |
| `months`, `years` | Whole ones, each complete when the viewer's calendar reaches the post's day of the month. |
| `calendar_days`, `calendar_weeks`, `calendar_months`, `calendar_years` | How far the viewer's calendar has turned. 1 is yesterday, last week, last month or last year. |

A wording can show the count of one measure, as in `{hours}`. It can also show when the post was made
on the viewer's clock, by `{posted.time}` (as in 23:30), `{posted.weekday}`, `{posted.day}`,
`{posted.month}` and `{posted.year}`.

### Settings and plural forms

| Setting | Value |
|-|-|
| `week starts` | A day, in English. The default is monday. |
| `weekday names`, `month names` | Seven names from Monday, or twelve from January, with commas between them. |
| `plural zero`, `one`, `two`, `few` or `many` | The counts that take this form, in CLDR's syntax with only `n`, as in `n % 10 = 2..4 and n % 100 != 12..14`. |

A rule with nothing after its colon has a line for each of the language's plural forms, and one for
`other`. A form may leave out the count only if it stands for a single number, as `n = 1` does. So
French, whose `one` is `n = 0..1`, needs a rule of its own for "il y a une heure".

### Rounded counts

`{seconds.rounded}`, `{minutes.rounded}`, `{hours.rounded}`, `{days.rounded}` and `{weeks.rounded}` show
the elapsed time rounded to the nearest whole number, and the plural form goes by that number.

    plural one: n = 1

    when minutes < 45: just now
    when hours < 22:
      one: an hour ago
      other: {hours.rounded} hours ago

An exact half goes to the greater number, so 90 minutes is 2 hours. For a post from the future, 90
minutes ahead is -1, and 30 minutes ahead is 0. No other measure can be rounded. Tests count whole
units, except in an [equation on a `means` line](#saying-what-words-mean). `{hours}` and
`{hours.rounded}` are two measures, so one rule can't show both, even in different plural forms.

### Saying what words mean

A rule's words can be untrue, as "yesterday" is for a post that was made 30 hours and two dates ago.
To have that found, follow the rule, after any plural forms, with one `means` line. It takes tests as
`when` does, and the words are true when all of those pass. It never changes a label.

    $ cat ladders/days.ladder
    when days < 1: today
      means: calendar_days = 0
    when days = 1: yesterday
      means: calendar_days = 1
    when days < 3: {days} days ago
      means: calendar_days = days
    otherwise: earlier

Here alone, a test may also equate two measures of a day or longer. Either or both may be
`days.rounded` or `weeks.rounded`, whatever the rule shows, and they count as they do in a wording. So
`calendar_days = days.rounded` finds where `{days.rounded}` calls yesterday's post "2 days ago".

[`trace`](#tracing-a-ladder) counts a fault for each unbroken period in which one rule wins and its
`means` fails, and gives the words at the period's start:

    $ tmp/ago trace ladders/days.ladder --zone UTC --years 1 --show faults 2026-01-10T18:00:00Z
    Posted 2026-01-10T18:00:00+00:00, traced until 2027-01-10T18:00:00+00:00
    untrue: "today" (line 1) from 2026-01-11T00:00:00+00:00 until 2026-01-11T18:00:00+00:00
    untrue: "yesterday" (line 3) from 2026-01-12T00:00:00+00:00 until 2026-01-12T18:00:00+00:00
    untrue: "2 days ago" (line 5) from 2026-01-13T00:00:00+00:00 until 2026-01-13T18:00:00+00:00

    Traced 1 post for 1 year: 3 faults

## Labeling posts

`label` prints a row for each post that you give it.

    $ tmp/ago label ladders/en.ladder --zone America/New_York --now 2026-03-08T12:00:00-04:00 2026-03-08T04:30:00Z 2026-02-14T09:00:00Z
    2026-03-07T23:30:00-05:00	yesterday	2026-03-09T00:00:00-04:00	line 11
    2026-02-14T04:00:00-05:00	3 weeks ago	2026-03-14T00:00:00-04:00	line 17

Each row has the post, its label, the label's expiry and the rule that won, with tabs between them. The
expiry is the instant at which the label changes, or `never`. Where no rule matches, the label is
`(gap)`.

## Tracing a ladder

`trace` follows a post from the moment that it's made, and shows which rule labels it when.

    $ tmp/ago trace ladders/flawed.ladder --zone America/New_York 2026-03-07T23:30:00-05:00
    Posted 2026-03-07T23:30:00-05:00, traced until 2031-03-07T23:30:00-05:00
      2026-03-07T23:30:00-05:00  line 2    just now
      2026-03-08T00:30:00-05:00  line 4    last night
      2026-03-08T12:30:00-04:00  line 5    12h ago ... 47h ago
      2026-03-10T00:30:00-04:00  line 6    2d ago ... 27d ago
      2026-04-05T00:30:00-04:00  no rule   (gap)
      2026-04-07T00:00:00-04:00  line 7    1mo ago ... 60mo ago
    gap: no rule matches from 2026-04-05T00:30:00-04:00 until 2026-04-07T00:00:00-04:00
    backward: at 2026-03-08T12:30:00-04:00, "12h ago" (line 5) comes after "last night" (line 4)

    unused: line 3 matches, but never wins; line 2 comes first
    Traced 1 post for 5 years: 3 faults

It reports four kinds of fault:
- A **gap** is a period in which no rule matches.
- A label runs **backward** if it comes back after another replaced it, or if it
  [reads as younger](#the-age-that-a-label-reads-as) than an earlier one.
- A label is **untrue** while its rule's [`means`](#saying-what-words-mean) line fails.
- A rule is **unused** if it gave none of the posts a label. There's an exception for
  [rules for future posts](#posts-from-the-future).

`--years` sets how long to follow each post, which is five years by default. `--show labels` lists every
change of label, and `--show faults` lists only the faults. Faults often depend on the hour or the date
of a post, so trace many posts at once, or use `check`.

## Checking a ladder across dates and zones

`check` makes its own posts, and traces each in every zone that you name. It groups faults that have
the same cause into one *flaw*.

    $ tmp/ago check ladders/flawed.ladder --zone America/New_York --zone Europe/Berlin --from 2026-01-01T00:00:00Z
    gap after line 6: 32,352 of 35,040 traces
      first: America/New_York, posted 2025-12-31T19:00:00-05:00
      gap: no rule matches from 2026-01-28T19:00:00-05:00 until 2026-01-31T00:00:00-05:00
    line 5 runs backward after line 4: 16,790 of 35,040 traces
      first: America/New_York, posted 2025-12-31T19:00:00-05:00
      backward: at 2026-01-01T07:00:00-05:00, "12h ago" (line 5) comes after "last night" (line 4)
    unused: line 3 matches, but never wins; line 2 comes first
    Checked 17,520 posts in 2 zones for 5 years: 3 flaws

It makes a post at `--from`, and another every `--every` elapsed minutes (1 to 1440, 30 by default)
while before `--until`, which by default is a year later. `--years` is as in `trace`. **It tries only
those posts, in those zones.** A flaw that needs another minute, date or zone isn't found, and a rule
that only such a post would use is called unused.

| Flaw, in the order they're listed | The faults that it stands for |
|-|-|
| `gap at the post` | Gaps that begin there. |
| `gap after line 6` | Other gaps, by the rule that won just before. |
| `line 5 runs backward after line 4` | Backward labels, by the two rules that they name. |
| `line 1 is untrue` | Periods in which that rule's [`means`](#saying-what-words-mean) fails. |
| `unused: line 3 ...` | A rule that none of the traces used. |

A trace counts once for a flaw, however often it shows it. The example is from the earliest post with
that flaw, in the first of the zones where it has it. To see the rest of that trace, give `trace` the
same zone, post and `--years`.

## The fine print

### Input and exit codes

Times are in RFC 3339, with an offset. `label` and `trace` read posts from standard input, one on each
line, if none are given. Their zone and `--now` default to this machine's.

An option that's given twice is bad input, even with the same value. Only `check` takes several zones.

Every command's exit code is 0 if all is well, 1 if a gap or another fault was found, and 2 for bad
input or a failed write. A closed pipe, as with `| head`, ends the command quietly with 141.

### The age that a label reads as

To decide whether a label reads as younger than another, a trace goes by the age that a reader would
take from its words. "2 days ago" reads as two days and less than three, and a count of 0 as no time at
all. That goes for a count that a plural form leaves out, and for a rounded one, since a reader can't
tell that it was rounded. But in a rule that shows one of the four `calendar_` measures, a form for 0
that leaves out the count, such as `zero: today`, reads as any age from 0 up to one unit.

Words with no count go by their rule's tests in its largest measure. Take the counts from 0 up that
those allow, and remove each that passes an earlier rule which tests that measure and no other. The
words read as the span from the least count left to the greatest, which has no end if there's no
greatest. So below `calendar_days < 1`, the rule `calendar_days < 2` reads as `calendar_days = 1`. If
no count is left, the words read as all that those tests allow, and with no tests, as any age.

No other earlier rule narrows anything. Below `hours < 24`, or `calendar_days = 0 and minutes < 5`,
`calendar_days < 2` still reads as today or yesterday, so spell out the range if you mean less. Nor do
words take a measure from the rules above. `when hours < 6: yesterday` reads as under six hours, even
below `when calendar_days < 1: today`, so "6h" after it isn't found to run backward. To have that
found, write `when calendar_days = 1 and hours < 6`.

### Posts from the future

A trace begins at the post, and doesn't look for gaps before it. A future post's counts are negative, so
`seconds < 60` matches it. To try one, label it with an earlier `--now`:

    $ tmp/ago label ladders/en.ladder --zone UTC --now 2026-01-10T12:00:00Z 2026-01-11T12:00:00Z
    2026-01-11T12:00:00+00:00	just now	2026-01-11T12:01:00+00:00	line 7

A rule is for future posts if one of its tests passes only for negative counts, as `seconds < 0` does.
If it matches, as it can where clocks go back over midnight, it's treated like any other. If it never
does, it's listed as `untested`, which isn't a fault, unless a rule above it covers the future. Then it
counts as one fault, which names the first such rule:

    unused: line 2 is for posts from the future, but line 1 comes first

A rule covers the future if each of its tests passes for every negative count, and also for 0 unless
the measure is `seconds`, `minutes`, `hours`, `days` or `weeks`. So `seconds < 60`, `calendar_days < 1`
and `otherwise` cover it. `calendar_days < 0` doesn't, and nor does a test with a lower limit, however
low. A rule for future posts that's hidden in some other way, as `minutes < -10` is below
`minutes < -5`, is still only `untested`.

A rule below one that covers the future is a fault even though it could win where clocks go back over
midnight. Below `calendar_days < 1`, the rule `seconds < 0` wins in America/St_Johns at
2010-11-07T00:00:30-02:30, for a post that's due at 2010-11-06T23:30:00-03:30.

### How long it takes

With its defaults and five zones, `check` takes about 5 seconds on each of the English, Russian and
flawed samples. A rule that shows `{calendar_days}` for years on end is followed a day at a time, and
makes that about a minute.

In a trace, two wordings that differ only in their digits are compared a label at a time. That can take
a minute for each post if both count seconds for a year.

## What's proved, and what's tested

These are proved for every ladder that the program accepts, and every zone, post and instant.

For labels:
- Each of the eleven measures counts what the table above says. In particular, `calendar_days` is 1
  exactly when the post is from the date before the one on the viewer's clock.
- A test passes just when its comparison is true of the count. The first rule whose tests all pass
  wins, and there's a gap only if there's no such rule.
- The label is the winning rule's wording, filled in with the count that it names and the post's date
  and time on the viewer's clock.
- A count takes the plural form whose condition it fits. If it fits several, the one whose `plural`
  setting comes first wins. If it fits none, or is negative, it takes `other`. A form that leaves out
  the count is shown for only one number.
- A rounded count is the nearest whole number of units, or the greater one at an exact half, and is
  never more than half a unit from the post's true age. That goes for a wording and for a `means`
  equation. Every other count is in whole units.
- A label stays the same until its expiry, and is different at that instant.
- A `means` line never changes a label or an expiry.

For traces, from the post until `--years` later:
- A trace finds the winning rule, or a gap, for every instant. It misses no gap, however short, and
  finds none where there's a label.
- A rule is found to be unused just when it gave none of the posts a label, and never to match just
  when it matched at no instant of their traces. A rule that's said to beat it really did.
- Each unused rule counts as one fault, except a rule for future posts that never matched, and has no
  rule above it that covers the future.
- A rule for future posts that's below one that covers the future never wins, before the post or after,
  unless the clocks go back over midnight between the post and the viewing.
- Each backward label that a trace finds really runs backward. Whenever a label changes to words that
  it had earlier, or to words that read as younger than earlier ones, the trace finds a backward label
  at that change or between the two.
- The age that a label reads as is the one that
  [the fine print](#the-age-that-a-label-reads-as) describes.
- The untrue periods that a trace finds hold just the instants at which the winning rule's `means`
  fails, rounded or not. They're in time order, each names that rule, and none is split in two.
- `check` traces just the posts that [its options call for](#checking-a-ladder-across-dates-and-zones),
  in each zone. It finds just the gap, backward and untrue flaws that those traces show, with how many
  traces show each and which is the first. It judges unused rules over just those traces.

The proofs leave some things out:
- A trace with no faults says nothing about the time before the post. Nor does it show that the words
  are true: `when days = 1: yesterday` passes, unless a `means` line says what yesterday means.
- The proofs trust the zone database, and the date arithmetic of Stet's libraries.
- They show that an answer is right, and not that one always comes. Only the search for an expiry is
  proved never to run forever.

These are checked as the program runs:
- Each time a ladder is read: a wording shows only one measure, only elapsed time is rounded, and a
  plural form either shows its count or stands for a single number. The proofs rely on those.
- `check` gets each example by tracing that post again with `trace`'s own code, and checks that the
  flaw is there.

These are only tested:
- Reading ladders, plural conditions and times, and passing the command line's options and the ladder's
  settings to the proved code. Whether a ladder's plural conditions are right for its language is up
  to its author.
- Reading the clock when there's no `--now`.
- Printing what was found, including the timeline's rows for each `--show`, and the exit code.
- That one step backward is reported only once, and which earlier label or winning rule a fault names
  when several would do.
- That a whole trace finds the same backward labels whether a rule spells out the range of the largest
  measure that it tests, or leaves an end of it to the rules above. That doesn't go for `otherwise` or a
  rule with no count left, which are never narrowed.
- That a `means` line changes none of a trace's other faults.
- The order of `check`'s flaws, their total, and that an example is its trace's first such fault.
- That the English and Russian samples give a post's true age, and trace clean for a post at every hour
  of a year, in UTC and New York.

test/model.py compares labels, expiries and all that `trace --show labels` prints with a slow model in
Python, on 3,920 random ladders around eight awkward dates, and all that `check` prints on 224 more. It
draws every measure, comparison and placeholder, rounded or not, `means` lines, and posts with fractions
of a second, and applies the definition of a backward label to every change of label. It also compares
the plural forms of five languages with rules written out by hand. It needs python3 and the system's
zone files.

test/large.sh runs a million posts, the longest traces and a check of 3.6 million posts, and
test/readme.py runs the examples on this page. `stet prove` checks the proofs, and
`stet test --scripts` runs all the tests.
