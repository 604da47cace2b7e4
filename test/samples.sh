#!/bin/sh
# Traces and checks a year of posts by the sample ladders, with the built program, $PROGRAM.
set -e

seq 0 8759 | sed 's/.*/2026-01-01 00:00 UTC + & hours/' | date -u -f - +%FT%TZ > posts
for language in en ru; do
  for zone in UTC America/New_York; do
    "$PROGRAM" trace "$(dirname "$0")/../ladders/$language.ladder" -z $zone --show faults < posts > out
    [ "$(cat out)" = 'Traced 8,760 posts for 5 years: 0 faults' ]
  done
done

# With its defaults in five zones, check takes about 5 seconds on each.
check_sample() {
  timeout 120 "$PROGRAM" check "$(dirname "$0")/../ladders/$1.ladder" --from 2026-01-01T00:00:00Z \
    -z UTC -z America/New_York -z Europe/Berlin -z Asia/Tokyo -z Australia/Lord_Howe > out
}

for language in en ru; do
  check_sample $language
  [ "$(cat out)" = 'Checked 17,520 posts in 5 zones for 5 years: 0 flaws' ]
done

code=0
check_sample flawed || code=$?
[ "$code" = 1 ]
[ "$(tail -n 1 out)" = 'Checked 17,520 posts in 5 zones for 5 years: 3 flaws' ]
