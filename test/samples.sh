#!/bin/sh
# Traces a post at every hour of a year by the sample ladders, with the built program, $PROGRAM.
set -e

seq 0 8759 | sed 's/.*/2026-01-01 00:00 UTC + & hours/' | date -u -f - +%FT%TZ > posts
for language in en ru; do
  for zone in UTC America/New_York; do
    "$PROGRAM" trace "$(dirname "$0")/../ladders/$language.ladder" -z $zone --show faults < posts > out
    [ "$(cat out)" = 'Traced 8,760 posts for 5 years: 0 faults' ]
  done
done
