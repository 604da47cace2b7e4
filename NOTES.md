# Notes

## Open questions about the spec
**Should a rule be called unused if it can win only where clocks go back over midnight?** Below
`when calendar_days < 1`, the rule `when seconds < 0` counts as a fault, by the owner's definition of
covering the future. Yet in America/St_Johns it wins at 2010-11-07T00:00:30-02:30, for a post due at
2010-11-06T23:30:00-03:30. For now it's a fault.

## What must always hold
1. A label stays the same until its reported expiry.
2. A label changes at its expiry, and not a moment later.
3. Yesterday is the viewer's previous calendar date, even across a clock change.
4. When several rules match, the first one listed wins.
5. A count of 0 or more gets the plural form that its language gives it.
6. A trace misses no gap, however short, and never calls a rule unused if it gave a label.
7. A trace reports a label as running backward only if it does, and misses no step back.
8. A trace in which a label comes back after another always has a fault.
9. Words with no count go by the largest measure that their own rule tests. In that measure, a trace
   finds the same backward labels whether the rule spells out its range, or tests one end and leaves the
   other to earlier rules that test only that measure. `otherwise`, and a rule that has no count left
   from 0 up, are never narrowed.
10. A rule for future posts that the trace didn't reach is a fault just when a rule above it covers the
    future. Every other rule that gave no label is a fault.
11. A trace calls untrue exactly the instants at which the winning rule's `means` fails, rounded or
    not, however briefly. Each unbroken period of that under one rule is one fault.
12. `check` reports just the flaws that tracing those posts in those zones shows, with exact counts,
    and `trace` reproduces each example.
13. A `means` line never changes a label, an expiry or any other fault.
14. A rounded count is never more than half a unit from the post's true age.
15. Only a wording or a `means` equation that asks for a rounded count gets one, and both count it the
    same way. Every other count is in whole units.

## Other rules
- Times are kept to the microsecond, in the years 1 to 9998 in UTC. An expiry of `never` means that
  the label doesn't change in those years.
- Without `--now`, each post is labeled for the moment at which it's read. Give `--now` to label a
  whole batch for one instant.
- Times are printed on the viewer's clock, or in UTC where the zone's offset isn't in whole minutes, or
  is 24 hours or more either way. Labels follow the viewer's calendar even then.
- `--zone` uses the zone database that's built into the program, so rebuild it when a country changes
  its clocks. The machine's own zone comes from TZ or the machine's files.
- A label doesn't expire when another rule takes over with the same words. Going into a gap or out of
  one is a change.
- A month from 31 January is complete on 1 March.
- The ladder decides what a post from the future says. Its counts are negative, so `seconds < 60`
  covers it. A negative count keeps its sign and takes `other`, as in "-1 years ago".
- A form for several numbers must show its count. So French, whose `one` is `n = 0..1`, needs a rule
  of its own for "il y a une heure".
- If two plural forms fit a count, the one set first wins.
- A trace begins at the post, and doesn't look for gaps before it.
- A trace ends just before the same time in UTC, `--years` later.
- A trace from 29 February ends on the 28th, in a year that has no 29th.
- A label runs backward when it reads as younger than one that came before it, or comes back after
  another replaced it. Going to a rule that's listed higher isn't a fault in itself, since a ladder may
  put "yesterday" above "5 hours ago" on purpose.
- One step back is reported once: after "yesterday", "5h" is a fault, but "6h" isn't another. From
  then on, a label is only checked for reading younger against those since that step. The fault names
  the one that reads as oldest, and the latest of those if there's a tie.
- Only a change of words can run backward. Words that two rules give are read by whichever rule gives
  them at the time. A calendar measure is taken as a larger unit than the other one of its length, so
  `calendar_days` outranks `days`.
- A plural form that leaves out its count still reads as that count. Only in the four `calendar_`
  measures does such a form for 0 read as up to one unit, so with `{months}` it's no time at all.
- A rounded count reads as the number that's shown, since a reader can't tell that it was rounded. So
  "2h" reads as two hours and less than three, and "100m" or "1h" after it runs backward.
- A rule that never wins is reported with the rule that beat it first.
- A test with a lower limit never covers the future, however low that limit is.
- A label that comes back isn't a fault if only a gap came between. If it reads as older than the
  label that it replaces, it's only reported if it has been shown since the last backward label, so
  one slip gives one fault.
- When labels are compared, a month or a year has its average length.
- The English sample counts whole months in "2 months ago", and says "a month ago" for one.
- Nothing after `--help` or `-h` is read, so a repeated option there isn't refused, not even a second
  `--help`.
- A bad timestamp stops `label` or `trace`. The output for the posts before it is still printed.
- `check` traces a post in every zone before it goes on to the next post.
- `check` refuses a zone as repeated only if its name is. Two names for one zone, such as `UTC` and
  `Etc/UTC`, count as two zones.
- A `means` line that stands above one of its rule's plural forms is the line that's reported.
- A rule whose plural forms show two measures between them, such as `{hours}` and `{hours.rounded}`,
  is reported at the rule's own line.
- A number in a ladder has at most 12 digits. A wording can't hold a literal brace or a control
  character.
