# Notes

## Open questions about the spec
- **When does a label run backward?** The spec doesn't say. Here it's when a label reads as younger
  than one that came before it, or comes back after another replaced it. The order of the rules
  plays no part, since a ladder may put "yesterday" above "5 hours ago" on purpose.
- **Is a month complete on 28 February for a post of 31 January?** Here it isn't until 1 March.
- **What should a post from the future say?** The ladder decides. Its counts are negative, so
  `seconds < 60` covers it, and a count that's shown keeps its minus sign.

## What must always hold
1. A label stays the same until its reported expiry.
2. A label changes at its expiry, and not a moment later.
3. Yesterday is the viewer's previous calendar date, even across a clock change.
4. When several rules match, the first one listed wins.
5. A count gets the plural form that its language gives it.
6. A trace misses no gap, however short, and never calls a rule unused if it gave a label.
