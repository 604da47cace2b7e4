# Notes

## What must always hold
1. A label stays the same until its reported expiry, and changes at that very instant.
2. Yesterday is the viewer's previous calendar date, even across a clock change.
3. When several rules match, the first one listed wins.
4. A count of 0 or more gets the plural form that its language gives it.
5. A count is rounded only where a wording or a `means` equation asks for that. Both count it the same
   way, and it's never more than half a unit from the post's true age.
6. A trace misses no gap, however short, and never calls a rule unused if it gave a label. Every rule
   that gave none is a fault, except a rule for future posts that the trace didn't reach, and that has
   no rule above it that covers the future.
7. A trace reports a label as running backward only if it does, and misses no step back. If a label
   comes back after another, the trace always has a fault.
8. Words with no count go by the largest measure that their own rule tests. In that measure, a trace
   finds the same backward labels whether the rule spells out its range, or tests one end and leaves the
   other to earlier rules that test only that measure. `otherwise`, and a rule that has no count left
   from 0 up, are never narrowed.
9. A trace calls untrue exactly the instants at which the winning rule's `means` fails, however briefly,
   and each unbroken period of that under one rule is one fault. A `means` line has no other effect.
10. `check` reports just the flaws that tracing those posts in those zones shows, with exact counts,
    and `trace` reproduces each example.

## Other rules
These are the ones that neither SPEC.md nor README.md gives.

### The command line
- Without `--now`, each post is labeled for the moment at which it's read. Give `--now` to label a
  whole batch for one instant.
- A bad timestamp stops `label` or `trace`. The output for the posts before it is still printed.
- Nothing after `--help` or `-h` is read, so a repeated option there isn't refused, not even a second
  `--help`.
- `check` refuses a zone as repeated only if its name is. Two names for one zone, such as `UTC` and
  `Etc/UTC`, count as two zones.

### Times
- Times are kept to the microsecond, in the years 1 to 9998 in UTC. An expiry of `never` means that
  the label doesn't change in those years.
- Times are printed on the viewer's clock, or in UTC where the zone's offset isn't in whole minutes, or
  is 24 hours or more either way. Labels follow the viewer's calendar even then.
- `--zone` uses the zone database that's built into the program, so rebuild it when a country changes
  its clocks. The machine's own zone comes from TZ or the machine's files.
- A month from 31 January is complete on 1 March.

### Ladders and labels
- A number in a ladder has at most 12 digits. A wording can't hold a literal brace or a control
  character.
- A `means` line that stands above one of its rule's plural forms is the line that's reported. If a
  rule's forms show two measures between them, it's the rule's own line.
- A label doesn't expire when another rule takes over with the same words. Going into a gap or out of
  one is a change.
- A negative count keeps its sign, as in "-1 years ago".
- The English sample counts whole months in "2 months ago", and says "a month ago" for one.

### Traces
- A trace ends just before the same time in UTC, `--years` later. From 29 February, it ends on the 28th
  if that year has no 29th.
- A rule that never wins is reported with the rule that beat it first. `check` traces a post in every
  zone before it goes on to the next post.

### Backward labels
- Only a change of words can run backward. Words that two rules give are read by whichever rule gives
  them at the time. Going to a rule that's listed higher isn't a fault in itself, since a ladder may put
  "yesterday" above "5 hours ago" on purpose.
- When labels are compared, a month or a year has its average length. A `calendar_` measure is taken as
  larger than the other one of its length, so `calendar_days` outranks `days`.
- One step back is reported once: after "yesterday", "5h" is a fault, but "6h" isn't another. From
  then on, a label is only checked for reading younger against those since that step. The fault names
  the one that reads as oldest, and the latest of those if there's a tie.
- A label that comes back isn't a fault if only a gap came between. If it reads as older than the
  label that it replaces, it's only reported if it has been shown since the last backward label, so
  one slip gives one fault.
