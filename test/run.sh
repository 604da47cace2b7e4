#!/bin/sh
# Runs the built program, $PROGRAM, in an empty folder, on this machine's own clock and zone.
set -e

printf 'when minutes < 5: just now\n' > ladder
TZ=JST-9 "$PROGRAM" label ladder "$(date -u +%Y-%m-%dT%H:%M:%SZ)" > out
grep -q '+09:00	just now	.*+09:00	line 1$' out

code=0
"$PROGRAM" label ladder 2001-01-01T00:00:00Z > out || code=$?
[ "$code" = 1 ]
grep -q '	(gap)	never	no rule$' out

# A failed write exits with 2, whatever faults were found.
for command in "label ladder" "trace ladder" "check ladder -z UTC --every 1440 --from"; do
  code=0
  "$PROGRAM" $command 2001-01-01T00:00:00Z > /dev/full 2> error || code=$?
  [ "$code" = 2 ]
  grep -q '^ago: ' error
done

# So does a failed write of the help, however it's asked for.
for command in "" label trace check; do
  for request in "$command --help" "$command -h" "help $command"; do
    "$PROGRAM" $request > out
    grep -q "^usage: ago $command" out
    [ "$(tail -n 1 out)" = '  -h, --help' ]

    code=0
    "$PROGRAM" $request > /dev/full 2> error || code=$?
    [ "$code" = 2 ]
    grep -q '^ago: ' error
  done
done
