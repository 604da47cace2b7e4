#!/usr/bin/env python3
"""Compares the built program with a slow model, on random ladders, near awkward clock changes.

The model looks at the clock again and again, and takes its zones and dates from Python.
"""
import os
import random
import re
import subprocess
from datetime import datetime, timedelta, timezone
from zoneinfo import ZoneInfo

CLOCK_CHANGES = [
    ("America/New_York", "2024-03-10"),  # a day of 23 hours
    ("Europe/Berlin", "2023-10-29"),  # a day of 25
    ("America/Sao_Paulo", "2018-11-04"),  # no midnight
    ("America/Havana", "2022-11-06"),  # two midnights
    ("America/St_Johns", "2010-11-07"),  # back to the day before
    ("Pacific/Apia", "2011-12-31"),  # a date skipped
    ("Australia/Lord_Howe", "2023-04-02"),  # half an hour
    ("Asia/Kolkata", "2024-02-01"),  # no change, but a short month
]
WEEKDAYS = "monday tuesday wednesday thursday friday saturday sunday".split()
LIMITS = {
    "hours": 50, "days": 9, "weeks": 6, "months": 12, "years": 1,
    "calendar_days": 4, "calendar_weeks": 5, "calendar_months": 12, "calendar_years": 1,
}


def counts(posted, now, zone, week_start):
    then, today = posted.astimezone(zone).date(), now.astimezone(zone).date()
    months = (today.year - then.year) * 12 + today.month - then.month
    whole_months = months - (today.day < then.day)

    def start_of_week(date):
        while date.weekday() != week_start:
            date -= timedelta(days=1)
        return date

    return {
        "hours": (now - posted) // timedelta(hours=1),
        "days": (now - posted) // timedelta(days=1),
        "weeks": (now - posted) // timedelta(weeks=1),
        "months": whole_months,
        "years": whole_months // 12,
        "calendar_days": (today - then).days,
        "calendar_weeks": (start_of_week(today) - start_of_week(then)).days // 7,
        "calendar_months": months,
        "calendar_years": today.year - then.year,
    }


def random_rule(rng):
    """Returns the rule's text, a function that says if it matches, and one that gives its label."""
    tests = []
    for measure in rng.choices(list(LIMITS), k=rng.choice([1, 1, 1, 2])):
        tests.append(f"{measure} {rng.choice(['<', '<', '<=', '=', '>=', '>'])} "
                     f"{rng.randint(0, LIMITS[measure])}")
    condition = " and ".join(tests)
    code = compile(condition.replace(" = ", " == "), "rule", "eval")
    shown, words = rng.choice(list(LIMITS)), rng.choice("ab")

    def matches(age):
        return eval(code, {}, age)

    def counted(age):
        n = age[shown]
        return f"{n} one" if n > 0 and n % 10 == 1 and n % 100 != 11 else f"{n} other"

    if rng.random() < 0.5:
        return f"when {condition}: {words}\n\n\n", matches, lambda age: words
    return f"when {condition}:\none: {{{shown}}} one\nother: {{{shown}}} other\n", matches, counted


def run(*arguments):
    done = subprocess.run([os.environ["PROGRAM"], *arguments], capture_output=True, text=True)
    assert done.stderr == "", done.stderr
    return done.returncode, done.stdout


def check(rng, zone, posted, week_start, ages):
    rules = [random_rule(rng) for _ in range(rng.randint(1, 6))]
    source = f"week starts: {WEEKDAYS[week_start]}\nplural one: n % 10 = 1 and n % 100 != 11\n"
    source += "".join(text for text, _, _ in rules)
    with open("ladder", "w") as file:
        file.write(source)

    def same(got, expected):
        assert got == expected, f"{zone}, posted {posted}\n{source}\n{got}\n{expected}"

    def stamp(at):
        return at.astimezone(zone).isoformat()

    changes, matched, won = [], set(), set()
    for now, age in ages:
        hits = [i for i, (_, matches, _) in enumerate(rules) if matches(age)]
        label = rules[hits[0]][2](age) if hits else "(gap)"
        if now >= posted:
            matched.update(hits)
            won.update(hits[:1])
        if not changes or changes[-1][2] != label or now == posted:
            changes.append((now, f"line {3 + 3 * hits[0]}" if hits else "no rule", label))

    # Look just before a change, or before the post was made.
    for index in {0, rng.randrange(len(changes))} - {len(changes) - 1}:
        (_, _, label), (expiry, _, next_label) = changes[index:index + 2]
        if label != next_label:
            now = expiry - timedelta(microseconds=1)
            code, row = run("label", "ladder", "-z", zone.key, "--now", stamp(now), stamp(posted))
            same(row.split("\t")[:3], [stamp(posted), label, stamp(expiry)])
            same(code, int(label == "(gap)"))

    traced = [(stamp(at), rule, label) for at, rule, label in changes if at >= posted]
    ends = [at for at, _, _ in traced[1:]] + ["the trace ends"]
    _, out = run("trace", "ladder", "-z", zone.key, "--years=1", "--show=labels", stamp(posted))
    same(re.findall(r"^  (\S+) +(line \d+|no rule) +(.*)", out, re.M), traced)
    same(re.findall(r"^gap: no rule matches from (\S+) until (.*)", out, re.M),
         [(at, end) for (at, _, label), end in zip(traced, ends) if label == "(gap)"])
    same(re.findall(r"^unused: line (\d+) (never matches|matches)", out, re.M),
         [(str(3 + 3 * i), "matches" if i in matched else "never matches")
          for i in range(len(rules)) if i not in won])


def main():
    rng = random.Random(1)
    for name, date in CLOCK_CHANGES * 2:
        zone, week_start = ZoneInfo(name), rng.randrange(7)
        change = datetime.fromisoformat(date).replace(tzinfo=timezone.utc)
        posted = change - timedelta(minutes=30 * rng.randrange(48))
        end = posted.replace(year=posted.year + 1)

        # These clocks and ages only move on the half hour, or in St John's a minute after it.
        ages, now = [], posted - timedelta(days=3)
        while now < end:
            age = counts(posted, now, zone, week_start)
            if not ages or ages[-1][1] != age:
                ages.append((now, age))
            now += timedelta(minutes=29 if now.minute % 30 else 1)

        for _ in range(15):
            check(rng, zone, posted, week_start, ages)


main()
