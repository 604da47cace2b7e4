#!/bin/sh
# Runs a long feed and the longest traces through the built program, $PROGRAM.
set -e

printf 'when calendar_days = 1: yesterday\notherwise: earlier\n' > ladder
yes 2026-03-07T23:30:00-05:00 | head -n 1000000 > posts
"$PROGRAM" label ladder -z America/New_York --now 2026-03-10T12:00:00Z < posts > out
[ "$(grep -c '	earlier	never	line 2$' out)" = 1000000 ]

trace_all_time() {
  echo "otherwise: {$1}" > ladder
  "$PROGRAM" trace ladder -z America/New_York --years 9997 0001-01-01T12:00:00Z > out
  grep -q " 0 \.\.\. $2\$" out
}

# Those years have 3,651,329 days.
trace_all_time calendar_days 3651329
trace_all_time seconds $((3651329 * 86400 - 1))
trace_all_time seconds.rounded $((3651329 * 86400))

# A label comes back from among 300 billion, and is sought through a thousand rules' turns.
{
  seq 1000 | sed 's/.*/when hours < &: {days} days, in hour &/'
  printf 'when years < 9990: {seconds}s\notherwise: 123456789012s\n'
} > ladder
code=0
"$PROGRAM" trace ladder -z UTC --years 9997 --show faults 0001-01-01T00:00:00Z > out || code=$?
[ "$code" = 1 ]
grep -q '^backward: at 9991-01-01T00:00:00+00:00, "123456789012s" (line 1002) comes back after ' out
grep -q ': 1 fault$' out

# No label comes back in these, and that takes no walk through their billions of labels.
has_no_fault() {
  printf 'plural one: n = 1\n%b\n' "$1" > ladder
  timeout 60 "$PROGRAM" trace ladder -z UTC --years 9997 0001-01-01T00:00:00Z > out
}

has_no_fault 'when years < 5000: {seconds}s\notherwise: {seconds} seconds'
has_no_fault 'when years < 5000: {seconds}s\notherwise: {seconds}s'
has_no_fault 'when years = 5000: long ago\notherwise:\none: 1s\nother: {seconds}s'
has_no_fault 'when years < 5000: {seconds}s\notherwise: {seconds.rounded}s'
has_no_fault 'when years < 5000: {seconds.rounded}s\notherwise: {seconds}s'

# A thousand rules, listed from the highest count down, leave the next one only its last day.
{
  seq 999 -1 0 | sed 's/.*/when calendar_days = &: day &/'
  printf 'when calendar_days <= 1000 and hours < 23990: long ago\notherwise: {hours}h\n'
} > ladder
code=0
"$PROGRAM" trace ladder -z UTC --years 9997 --show faults 0001-01-01T23:00:00Z > out || code=$?
[ "$code" = 1 ]
grep -q '"23990h" (line 1002) comes after "long ago" (line 1001)$' out
grep -q ': 1 fault$' out

# These words are untrue for half of every day of the longest trace.
printf 'otherwise: {days}d\nmeans: calendar_days = days\n' > ladder
"$PROGRAM" trace ladder -z UTC --years 9997 --show faults 0001-01-01T12:00:00Z | tail -n 1 > out
grep -q ': 3,651,329 faults$' out

# A check only needs the first of those periods in each trace, or this would take hours.
code=0
timeout 60 "$PROGRAM" check ladder -z UTC --from 2026-01-01T00:00:30Z --every 1 --years 1000 > out \
  || code=$?
[ "$code" = 1 ]
grep -q '^line 1 is untrue: 525,600 of 525,600 traces$' out

# With rounded days, they're untrue for a quarter of every day.
printf 'otherwise: {days.rounded}d\nmeans: calendar_days = days.rounded\n' > ladder
"$PROGRAM" trace ladder -z UTC --years 9997 --show faults 0001-01-01T06:00:00Z | tail -n 1 > out
grep -q ': 3,651,329 faults$' out

# There's a post on every day that leaves a year to trace.
printf 'when calendar_days = 0: today\n' > ladder
code=0
"$PROGRAM" check ladder -z UTC --from 0001-01-01T00:00:00Z --until 9998-01-01T00:00:00Z \
  --every 1440 --years 1 > out || code=$?
[ "$code" = 1 ]
grep -q '^gap after line 1: 3,651,329 of 3,651,329 traces$' out
