#!/usr/bin/env python3
"""Compares the built program with a slow model, on random ladders, near awkward clock changes.

The model looks at the clock again and again, and takes its zones and dates from Python. Set
MODEL_SEED to draw other ladders.
"""
import os
import random
import re
import subprocess
from collections import namedtuple
from concurrent.futures import ProcessPoolExecutor
from datetime import datetime, timedelta, timezone
from functools import cache
from itertools import chain, cycle, groupby, islice
from zoneinfo import ZoneInfo

CLOCK_CHANGES = [
    ("America/New_York", "2024-03-10"),  # a day of 23 hours
    ("Europe/Berlin", "2023-10-29"),  # a day of 25
    ("America/Sao_Paulo", "2018-11-04"),  # no midnight
    ("America/Havana", "2022-11-06"),  # two midnights
    ("America/St_Johns", "2010-11-07"),  # back to the day before
    ("Pacific/Apia", "2011-12-31"),  # a date skipped
    ("Australia/Lord_Howe", "2023-04-02"),  # half an hour
    ("Asia/Kolkata", "2024-02-01"),  # no change, but a short month
]
WEEKDAYS = "monday tuesday wednesday thursday friday saturday sunday".split()
MONTHS = "jan feb mar apr may jun jul aug sep oct nov dec".split()
ELAPSED = {unit: timedelta(**{unit: 1}) for unit in "seconds minutes hours days weeks".split()}
ROUNDED = {f"{unit}.rounded": unit for unit in ELAPSED}
DAY = 86_400
YEAR = (400 * 365 + 97) * DAY // 400

# The seconds that each measure reads as, from the smallest unit to the largest.
LENGTHS = {
    "seconds": 1, "minutes": 60, "hours": 3600, "days": DAY, "calendar_days": DAY,
    "weeks": 7 * DAY, "calendar_weeks": 7 * DAY, "months": YEAR // 12,
    "calendar_months": YEAR // 12, "years": YEAR, "calendar_years": YEAR,
}
INFINITY = float("inf")
MICROSECOND = timedelta(microseconds=1)

# The largest number that's usually drawn for each measure.
LIMITS = {
    "seconds": 130, "minutes": 130, "hours": 50, "days": 9, "weeks": 6, "months": 12, "years": 1,
    "calendar_days": 4, "calendar_weeks": 5, "calendar_months": 12, "calendar_years": 1,
}


def english(n):
    return "one" if n == 1 else "other"


def russian(n):
    if n % 100 // 10 == 1:
        return "many"
    return {1: "one", 2: "few", 3: "few", 4: "few"}.get(n % 10, "many")


def arabic(n):
    if n < 3:
        return ["zero", "one", "two"][n]
    return "other" if n % 100 < 3 else "few" if n % 100 < 11 else "many"


def latvian(n):
    return "zero" if n % 100 // 10 == 1 else {0: "zero", 1: "one"}.get(n % 10, "other")


def breton(n):
    if n > 0 and n % 1_000_000 == 0:
        return "many"
    if n % 100 // 10 in (1, 7, 9):
        return "other"
    return {1: "one", 2: "two", 3: "few", 4: "few", 9: "few"}.get(n % 10, "other")


def overlapping(n):
    return "few" if n in (2, 3, 4) else "one" if n % 2 else "other"


# Each language's settings, as CLDR has them for whole numbers, and the same rules in other words.
Language = namedtuple("Language", "conditions form_of")
LANGUAGES = [
    Language({}, lambda n: "other"),
    Language({"one": "n = 1"}, english),
    Language({"one": "n % 10 = 1 and n % 100 != 11",
              "few": "n % 10 = 2..4 and n % 100 != 12..14",
              "many": "n % 10 = 0 or n % 10 = 5..9 or n % 100 = 11..14"}, russian),
    Language({"zero": "n = 0", "one": "n = 1", "two": "n = 2",
              "few": "n % 100 = 3..10", "many": "n % 100 = 11..99"}, arabic),
    Language({"zero": "n % 10 = 0 or n % 100 = 11..19",
              "one": "n % 10 = 1 and n % 100 != 11"}, latvian),
    Language({"one": "n % 10 = 1 and n % 100 != 11,71,91",
              "two": "n % 10 = 2 and n % 100 != 12,72,92",
              "few": "n % 10 = 3..4,9 and n % 100 != 10..19,70..79,90..99",
              "many": "n != 0 and n % 1000000 = 0"}, breton),
    Language({"few": "n = 2..4", "two": "n = 2", "one": "n % 2 = 1"}, overlapping),  # made up
]
WITH_FORM_FOR_0 = [language for language in LANGUAGES if language.conditions.get("zero") == "n = 0"]

# A test allows the counts from `first` to `last`, which may be infinite.
Test = namedtuple("Test", "text measure first last")

Equation = namedtuple("Equation", "text one other")

# `forms` has the words for each plural form, or just for "other". `shown` is a measure, a name in
# ROUNDED or None. `means` has Tests and Equations.
Rule = namedtuple("Rule", "line tests shown forms means", defaults=[()])
Ladder = namedtuple("Ladder", "source language rules")
Post = namedtuple("Post", "at zone week_start")

# What's true from `at` until the next look. `rules` are those that match.
Look = namedtuple("Look", "at rules label reading is_untrue")

# A label reads as at least `youngest` seconds old, and less than `limit`.
Reading = namedtuple("Reading", "youngest limit")

# A line that `trace` prints, and the flaw that `check` counts it under. Flaws sort as they're listed.
Fault = namedtuple("Fault", "text flaw")
Flaw = namedtuple("Flaw", "kind lines name")


def nearest(elapsed, unit):
    """An exact half goes to the greater number."""
    below = elapsed // unit
    return min(below + 1, below, key=lambda count: abs(count * unit - elapsed))


@cache
def counts(post, now):
    then, today = post.at.astimezone(post.zone).date(), now.astimezone(post.zone).date()
    months = (today.year - then.year) * 12 + today.month - then.month
    whole_months = months - (today.day < then.day)

    def start_of_week(date):
        while date.weekday() != post.week_start:
            date -= timedelta(days=1)
        return date

    return {
        **{unit: (now - post.at) // length for unit, length in ELAPSED.items()},
        **{name: nearest(now - post.at, ELAPSED[unit]) for name, unit in ROUNDED.items()},
        "months": whole_months,
        "years": whole_months // 12,
        "calendar_days": (today - then).days,
        "calendar_weeks": (start_of_week(today) - start_of_week(then)).days // 7,
        "calendar_months": months,
        "calendar_years": today.year - then.year,
    }


def wording_of(ladder, rule, age):
    count = age.get(rule.shown, -1)
    form = ladder.language.form_of(count) if count >= 0 else "other"
    return rule.forms.get(form, rule.forms["other"])


@cache
def posted_parts(post):
    local = post.at.astimezone(post.zone)
    return {
        "posted.time": f"{local.hour:02}:{local.minute:02}",
        "posted.weekday": WEEKDAYS[local.weekday()],
        "posted.day": local.day,
        "posted.month": MONTHS[local.month - 1],
        "posted.year": local.year,
    }


def label_of(ladder, rule, post, age):
    values = age | posted_parts(post)
    return re.sub(r"{(.*?)}", lambda name: str(values[name[1]]), wording_of(ladder, rule, age))


def allows(tests, count):
    return all(test.first <= count <= test.last for test in tests)


def counts_left(tests, taken):
    """Tries 0, every count at or beside a test's end, and one that's past them all."""
    ends = [end for test in sum(taken, tests) for end in (test.first, test.last)]
    tried = {0, INFINITY, *(end + step for end in ends for step in (-1, 0, 1))}
    return [count for count in tried if count >= 0 and allows(tests, count)
            and not any(allows(earlier, count) for earlier in taken)]


def reading_by_count(ladder, rule, age):
    count, length = age[rule.shown], LENGTHS[ROUNDED.get(rule.shown, rule.shown)]
    is_left_out = f"{{{rule.shown}}}" not in wording_of(ladder, rule, age)
    if count == 0 and not (is_left_out and rule.shown.startswith("calendar_")):
        return Reading(0, 1)
    return Reading(count * length, (count + 1) * length)


def reading_by_tests(ladder, rule):
    largest = max((test.measure for test in rule.tests), key=list(LENGTHS).index, default="seconds")
    tests = [test for test in rule.tests if test.measure == largest]
    taken = [earlier.tests for earlier in ladder.rules
             if earlier.line < rule.line and {test.measure for test in earlier.tests} == {largest}]
    if tests and (left := counts_left(tests, taken)):
        return Reading(min(left) * LENGTHS[largest], (max(left) + 1) * LENGTHS[largest])
    return Reading(max((test.first for test in tests), default=-INFINITY) * LENGTHS[largest],
                   min((test.last + 1 for test in tests), default=INFINITY) * LENGTHS[largest])


def holds(test, age):
    if isinstance(test, Equation):
        return age[test.one] == age[test.other]
    return test.first <= age[test.measure] <= test.last


def end_of_trace(post):
    return post.at.replace(year=post.at.year + 1)


@cache
def date_changes(post):
    """These clocks only change their date on the half hour, or in St John's a minute after it."""
    found, now = [], post.at.replace(minute=0, second=0, microsecond=0) - timedelta(days=3)
    while now < end_of_trace(post):
        if now.astimezone(post.zone).date() != (now - MICROSECOND).astimezone(post.zone).date():
            found.append(now)
        now += timedelta(minutes=29 if now.minute % 30 else 1)
    return found


def follow(ladder, post):
    """Looks whenever a count that the ladder uses may move, from 3 days before the post."""
    start, end = post.at - timedelta(days=3), end_of_trace(post)
    instants = {start, post.at, *date_changes(post)}
    for rule in ladder.rules:
        for test in [*rule.tests, *rule.means]:
            if isinstance(test, Equation):
                step = 12 if test.one in ROUNDED or test.other in ROUNDED else 24
                instants.update(post.at + timedelta(hours=n) for n in range(0, 367 * 24, step))
            elif test.measure in ELAPSED:
                instants.update(post.at + count * ELAPSED[test.measure]
                                for count in (test.first, test.last + 1) if abs(count) < 1e9)
        if (shown := ROUNDED.get(rule.shown, rule.shown)) in ELAPSED:
            unit, own = ELAPSED[shown], [t for t in rule.tests if t.measure == shown]
            first = max([(start - post.at) // unit] + [test.first for test in own])
            last = min([(end - post.at) // unit] + [test.last for test in own])
            instants.update(post.at + count * unit for count in range(first, last + 1))
            if rule.shown in ROUNDED:
                instants.update(post.at + count * unit + unit / 2 for count in range(first, last + 1))

    looks, by_tests = [], {rule.line: reading_by_tests(ladder, rule) for rule in ladder.rules}
    for now in sorted(now for now in instants if start <= now < end):
        age = counts(post, now)
        rules = [rule for rule in ladder.rules if all(holds(test, age) for test in rule.tests)]
        if rules:
            rule = rules[0]
            reading = reading_by_count(ladder, rule, age) if rule.shown else by_tests[rule.line]
            is_untrue = not all(holds(test, age) for test in rule.means)
            looks.append(Look(now, rules, label_of(ladder, rule, post, age), reading, is_untrue))
        else:
            looks.append(Look(now, rules, "(gap)", None, False))
    return looks


def changes(looks):
    return [look for i, look in enumerate(looks) if i == 0 or looks[i - 1].label != look.label]


def random_test(rng, measure, signs=("<", "<", "<=", "=", "..", ">=", ">"), limit=None):
    def number():
        if not limit and measure in ("seconds", "minutes") and rng.random() < 0.3:
            return rng.randint(0, timedelta(days=3) // ELAPSED[measure])
        if rng.random() < 0.1:
            return rng.randint(-3, -1)
        return rng.randint(0, limit or LIMITS[measure])

    sign, n = rng.choice(signs), number()
    if sign == "..":
        first, last = sorted([n, number()])
        return Test(f"{measure} = {first}..{last}", measure, first, last)
    allowed = {"<": (-INFINITY, n - 1), "<=": (-INFINITY, n), "=": (n, n),
               ">=": (n, INFINITY), ">": (n + 1, INFINITY)}
    return Test(f"{measure} {sign} {n}", measure, *allowed[sign])


def random_rule(rng, language, line):
    measures = rng.choices(list(LIMITS), k=rng.choice([0] + [1] * 6 + [2] * 3))
    tests = [random_test(rng, measure) for measure in measures]
    date = rng.choice([""] * 5 + [" {posted.weekday} {posted.time}",
                                  " {posted.day} {posted.month} {posted.year}"])
    if rng.random() < 0.5:
        return Rule(line, tests, None, {"other": rng.choice("ab") + date})

    shown = rng.choice(list(LIMITS))
    if shown in ("seconds", "minutes"):  # A year of them is too many to look at.
        tests.append(random_test(rng, shown, signs=[".."], limit=LIMITS[shown]))
    conditions = language.conditions if rng.random() < 0.7 else {}
    forms = {form: f"{{{shown}}} {form}{date}" for form in [*conditions, "other"]}
    for form, condition in conditions.items():
        if re.fullmatch(r"n = \d", condition) and rng.random() < 0.5:
            forms[form] = rng.choice("abc")
    return Rule(line, tests, shown, dict(rng.sample(list(forms.items()), len(forms))))


def repetitive_rule(rng, language, line):
    """These rules take turns in the first few days, and often say what another has said."""
    shown = rng.choice([None, None, "hours", "hours", "days", "calendar_days"])
    tests = [random_test(rng, "hours", signs=["<", ".."], limit=rng.choice([12, 40, 120]))]
    if rng.random() < 0.4:
        tests.append(random_test(rng, rng.choice(["days", "calendar_days"]), limit=2))
    if not shown:
        return Rule(line, tests, None, {"other": str(rng.choice([0, 1, 2, 3, 11, 12, 22]))})

    forms = {"other": rng.choice(["#", "#", "#", "1#", "##"]).replace("#", f"{{{shown}}}")}
    for form, condition in language.conditions.items():
        is_single = re.fullmatch(r"n = \d", condition)
        forms[form] = rng.choice("023") if is_single else forms["other"]
    return Rule(line, tests, shown, forms)


def overlapping_rule(rng, language, line):
    """These rules share a few measures and small numbers, so they often narrow one another."""
    measures = rng.choices(["hours", "days", "calendar_days"], [2, 1, 3], k=rng.choice([1, 1, 2]))
    tests = [random_test(rng, measure) for measure in measures]
    shown = rng.choice([None, None, None, "hours"])
    return Rule(line, tests, shown, {"other": "{hours}h" if shown else rng.choice("abcdef")})


def zero_rule(rng, language, line):
    """These rules take turns in the first hours, and often have words of their own for 0."""
    tests = [random_test(rng, "hours", signs=["<", ".."], limit=rng.choice([6, 40]))]
    shown = rng.choice(["hours"] * 4 + [measure for measure in LENGTHS if LENGTHS[measure] >= DAY])
    forms = {form: f"{{{shown}}} {shown}" for form in [*language.conditions, "other"]}
    if rng.random() < 0.7:
        forms["zero"] = rng.choice(["a", "b", "at {posted.time}"])
    return Rule(line, tests, shown, forms)


def future_rule(rng, language, line):
    """These rules' limits are near 0, so they're often for future posts, or cover them."""
    def one_test():
        measure, n = rng.choice(list(LIMITS)), rng.randint(-2, 1)
        if rng.random() < 0.25:
            first = rng.choice([-2, -999_999_999_999])
            return Test(f"{measure} = {first}..{n}", measure, first, n)
        return Test(f"{measure} <= {n}", measure, -INFINITY, n)

    return Rule(line, [one_test() for _ in range(rng.choice([1, 1, 2]))], None, {"other": "a"})


def rounding(draw_rule):
    """Draws the same kind of rule, but rounds most of the counts that can be."""
    def draw(rng, language, line):
        rule = draw_rule(rng, language, line)
        if rule.shown not in ELAPSED or rng.random() < 0.3:
            return rule
        shown = f"{rule.shown}.rounded"
        return rule._replace(shown=shown, forms={form: words.replace(rule.shown, shown)
                                                 for form, words in rule.forms.items()})

    return draw


def random_means(rng):
    def one_test():
        if rng.random() < 0.6:
            return random_test(rng, rng.choice(list(LIMITS)))
        pair = rng.choices([measure for measure in LENGTHS if LENGTHS[measure] >= DAY], k=2)
        if rng.random() < 0.6:  # These two are often equal.
            unit = rng.choice(["days", "days", "weeks", "months", "years"])
            pair = rng.sample([unit, f"calendar_{unit}"], 2)
        return Equation(" = ".join(pair), *pair)

    return [one_test() for _ in range(rng.choice([0, 0, 0, 1, 1, 2]))]


def rounded_means(rng):
    """One equation has a rounded count on either side, or on both."""
    unit = rng.choice(["days", "weeks"])
    other = rng.choice([unit, f"calendar_{unit}"] * 2 + ["days.rounded", "weeks.rounded", "months"])
    pair = rng.sample([f"{unit}.rounded", other], 2)
    tests = [Equation(" = ".join(pair), *pair), *random_means(rng)]
    return rng.sample(tests, len(tests))


def settings(language):
    return [f"plural {form}: {condition}" for form, condition in language.conditions.items()]


def random_ladder(rng, week_start, draw_rule, languages=LANGUAGES, draw_means=random_means):
    language, rules = rng.choice(languages), []
    lines = [f"week starts: {WEEKDAYS[week_start]}", f"weekday names: {', '.join(WEEKDAYS)}",
             f"month names: {', '.join(MONTHS)}", *settings(language)]
    for _ in range(rng.randint(1, 6)):
        rule = draw_rule(rng, language, len(lines) + 1)._replace(means=draw_means(rng))
        rules.append(rule)
        head = "when " + " and ".join(t.text for t in rule.tests) if rule.tests else "otherwise"
        if len(rule.forms) == 1:
            lines.append(f"{head}: {rule.forms['other']}")
        else:
            lines += [f"{head}:", *(f"  {form}: {words}" for form, words in rule.forms.items())]
        if rule.means:
            lines.append("  means: " + " and ".join(test.text for test in rule.means))
    return Ladder("\n".join(lines), language, rules)


def stamp(post, at):
    digits = "milliseconds" if at.microsecond and at.microsecond % 1000 == 0 else "auto"
    return at.astimezone(post.zone).isoformat(timespec=digits)


def rule_name(look):
    return f"line {look.rules[0].line}" if look.rules else "no rule"


def run(command, source, *arguments):
    path = f"{os.getpid()}.ladder"
    with open(path, "w") as file:
        file.write(source)
    done = subprocess.run([os.environ["PROGRAM"], command, path, *arguments],
                          capture_output=True, text=True)
    assert done.stderr == "", f"{source}\n{done.stderr}"
    return done.returncode, done.stdout


def same(ladder, post, got, expected):
    assert got == expected, f"{post}\n{ladder.source}\n{got}\n{expected}"


def check_labels(rng, ladder, post, looks):
    """Asks for a label before the post was made, and at each end of another label's time."""
    changed = changes(looks)
    for index in {0, rng.randrange(len(changed))} - {len(changed) - 1}:
        first, expiry = changed[index], changed[index + 1].at
        last = [look for look in looks if look.at < expiry][-1]
        for now, look in [(first.at, first), (expiry - MICROSECOND, last)]:
            row = [stamp(post, post.at), look.label, stamp(post, expiry), rule_name(look)]
            got = run("label", ladder.source, "-z", post.zone.key, "--now", stamp(post, now),
                      row[0])
            same(ladder, post, got, (int(not look.rules), "\t".join(row) + "\n"))


def runs(post, looks, key):
    """Yields the first look of each unbroken run with the same key, and the run's period."""
    firsts = [next(run) for _, run in groupby(looks, key)]
    ends = [stamp(post, look.at) for look in firsts[1:]] + ["the trace ends"]
    for look, end in zip(firsts, ends):
        yield look, f"from {stamp(post, look.at)} until {end}"


def gaps(post, looks):
    flaw = Flaw(1, (), "gap at the post")
    for look, period in runs(post, looks, rule_name):
        if look.rules:
            flaw = Flaw(2, (look.rules[0].line,), f"gap after {rule_name(look)}")
        else:
            yield Fault(f"gap: no rule matches {period}", flaw)


def backward(post, looks):
    """Applies README.md's definition to every change of label."""
    def fault(look, verb, earlier):
        text = (f'backward: at {stamp(post, look.at)}, "{look.label}" ({rule_name(look)}) '
                f'{verb} "{earlier.label}" ({rule_name(earlier)})')
        return Fault(text, Flaw(3, (look.rules[0].line, earlier.rules[0].line),
                                f"{rule_name(look)} runs backward after {rule_name(earlier)}"))

    seen, since_fault, previous, oldest = set(), set(), None, None
    for look in (look for look in looks if look.rules):
        if previous and previous.label != look.label:
            if look.reading.limit <= oldest.reading.youngest:
                yield fault(look, "comes after", oldest)
                oldest, since_fault = None, set()  # One step back is reported once.
            elif look.label in (seen if look.reading.youngest < previous.reading.limit
                                else since_fault):
                yield fault(look, "comes back after", previous)
                since_fault = set()
        if not oldest or look.reading.youngest >= oldest.reading.youngest:
            oldest = look
        seen.add(look.label)
        since_fault.add(look.label)
        previous = look


def untrue(post, looks):
    for look, period in runs(post, looks, lambda look: (rule_name(look), look.is_untrue)):
        if look.is_untrue:
            yield Fault(f'untrue: "{look.label}" ({rule_name(look)}) {period}',
                        Flaw(4, (look.rules[0].line,), f"{rule_name(look)} is untrue"))


def faults_in(post, looks):
    return [*gaps(post, looks), *backward(post, looks), *untrue(post, looks)]


def covers_the_future(rule):
    return all(test.first == -INFINITY and test.last >= (-1 if test.measure in ELAPSED else 0)
               for test in rule.tests)


def unused(ladder, looks):
    for rule in ladder.rules:
        matched = [look for look in looks if rule in look.rules]
        is_for_future = any(test.last < 0 for test in rule.tests)
        covers = [earlier.line for earlier in ladder.rules
                  if earlier.line < rule.line and covers_the_future(earlier)]
        if not matched and is_for_future and covers:
            yield (f"unused: line {rule.line} is for posts from the future, "
                   f"but line {covers[0]} comes first")
        elif not matched and is_for_future:
            yield f"untested: line {rule.line} is only for posts from the future"
        elif not matched:
            yield f"unused: line {rule.line} never matches during the trace"
        elif all(look.rules[0] != rule for look in matched):
            winner = rule_name(matched[0])
            yield f"unused: line {rule.line} matches, but never wins; {winner} comes first"


def with_noun(count, noun):
    return f"{count} {noun}" if count == 1 else f"{count:,} {noun}s"


def check_trace(ladder, traces):
    """Compares all that a trace prints, and its exit code."""
    expected, posts = [], [post for post, _ in traces]
    for post, looks in traces:
        expected.append(f"Posted {stamp(post, post.at)}, "
                        f"traced until {stamp(post, end_of_trace(post))}")
        width = 32 if post.at.microsecond else 25
        expected += [f"  {stamp(post, look.at):{width}}  {rule_name(look):8}  {look.label}"
                     for look in changes(looks)]
        expected += [*(fault.text for fault in faults_in(post, looks)), ""]
    expected += unused(ladder, [look for _, looks in traces for look in looks])
    faults = sum(line.startswith(("gap:", "backward:", "untrue:", "unused:")) for line in expected)
    expected.append(f"Traced {with_noun(len(posts), 'post')} for 1 year: "
                    + with_noun(faults, "fault"))

    code, out = run("trace", ladder.source, "-z", post.zone.key, "--years=1", "--show=labels",
                    *(stamp(post, post.at) for post in posts))
    for got, line in zip(out.splitlines(), expected, strict=True):
        same(ladder, posts, got, line)
    same(ladder, posts, code, int(faults > 0))


def check_plurals(language):
    now = datetime(2026, 1, 1, tzinfo=timezone.utc)
    numbers = [*range(-25, 1125), *range(999_990, 1_000_025), 2_000_000]
    forms = [f"{form}: {{seconds}} {form}" for form in ["other", *sorted(language.conditions)]]
    posts = [(now - timedelta(seconds=n)).isoformat() for n in numbers]
    source = "\n".join([*settings(language), "otherwise:", *forms])
    _, out = run("label", source, "-z", "UTC", "--now", now.isoformat(), *posts)
    for n, row in zip(numbers, out.splitlines(), strict=True):
        form = language.form_of(n) if n >= 0 else "other"
        assert row.split("\t")[1] == f"{n} {form}", f"{source}\n{row}"


def from_post(post, looks):
    return post, [look for look in looks if look.at >= post.at]


# `count` ladders, which take the ways to draw a rule in `kinds` by turns. A batch that asks for
# labels runs `label` too, and traces up to three posts together. The others trace one post.
Batch = namedtuple("Batch", "count kinds asks_for_labels languages draw_means",
                   defaults=[False, LANGUAGES, random_means])

# These add up to 245 ladders. Two rounds of them for each of the eight CLOCK_CHANGES make
# the 3,920 that README.md gives.
BATCHES = [
    # Every measure, comparison, placeholder and plural form.
    Batch(30, [random_rule], asks_for_labels=True),
    # Labels that come back.
    Batch(100, [repetitive_rule]),
    # Words with no count, which the rules above them narrow.
    Batch(40, [overlapping_rule]),
    # Those three again, with rounded counts in their wordings.
    Batch(12, [rounding(random_rule)], asks_for_labels=True),
    Batch(25, [rounding(repetitive_rule)], asks_for_labels=True),
    Batch(3, [rounding(overlapping_rule)], asks_for_labels=True),
    # What a form for 0 reads as.
    Batch(15, [zero_rule], languages=WITH_FORM_FOR_0),
    # Rounded counts on `means` lines.
    Batch(10, [rounding(random_rule), rounding(repetitive_rule)], draw_means=rounded_means),
    # Rules for future posts, and rules that cover the future.
    Batch(10, [future_rule]),
]
ROUNDS = 2


def check_batch(rng, batch, week_start, posts):
    for kind in islice(cycle(batch.kinds), batch.count):
        ladder = random_ladder(rng, week_start, kind, batch.languages, batch.draw_means)
        post_count = rng.choice([1, 1, 2, 3]) if batch.asks_for_labels else 1
        traces = []
        for post in rng.sample(posts, post_count):
            looks = follow(ladder, post)
            if batch.asks_for_labels:
                check_labels(rng, ladder, post, looks)
            traces.append(from_post(post, looks))
        check_trace(ladder, traces)


def check_clock_change(number):
    """Tries every batch on three posts that are made around one zone's clock change."""
    name, date = CLOCK_CHANGES[number % len(CLOCK_CHANGES)]
    rng = random.Random(f"{os.environ.get('MODEL_SEED', 1)} {number}")
    counts.cache_clear()
    zone, week_start = ZoneInfo(name), rng.randrange(7)
    change = datetime.fromisoformat(date).replace(tzinfo=timezone.utc)

    # On the half hour, a post's hours may end just as its days do. The others only just miss that,
    # or fall anywhere.
    nudges = [0, rng.choice([-1, 1, 250_000]), rng.randrange(1_800_000_000)]
    posts = [Post(change - timedelta(minutes=30 * rng.randrange(48), microseconds=nudge),
                  zone, week_start) for nudge in nudges]

    for batch in BATCHES:
        check_batch(rng, batch, week_start, posts)


def check_flaws(ladder, posts, *options):
    """Compares all that `check` prints, and its exit code. `posts` has an item for each trace."""
    traces, examples = [from_post(post, follow(ladder, post)) for post in posts], {}
    for number, (post, looks) in enumerate(traces):
        for fault in faults_in(post, looks):
            examples.setdefault(fault.flaw, {}).setdefault(number, fault.text)

    expected = []
    for flaw, by_trace in sorted(examples.items()):
        post = posts[min(by_trace)]
        expected += [f"{flaw.name}: {len(by_trace)} of {with_noun(len(posts), 'trace')}",
                     f"  first: {post.zone.key}, posted {stamp(post, post.at)}",
                     f"  {by_trace[min(by_trace)]}"]
    expected += unused(ladder, [look for _, looks in traces for look in looks])
    flaws = len(examples) + sum(line.startswith("unused:") for line in expected)
    expected.append(f"Checked {with_noun(len({post.at for post in posts}), 'post')} in "
                    f"{with_noun(len({post.zone for post in posts}), 'zone')} for 1 year: "
                    + with_noun(flaws, "flaw"))
    same(ladder, posts, run("check", ladder.source, "--years=1", *options),
         (int(flaws > 0), "\n".join(expected) + "\n"))


def check_zones(number):
    """Makes a few posts around one zone's clock change, and views them there and in other zones."""
    name, date = CLOCK_CHANGES[number]
    rng = random.Random(f"{os.environ.get('MODEL_SEED', 1)} zones {number}")
    counts.cache_clear()
    others = [other for other, _ in CLOCK_CHANGES if other != name]
    names, week_start = [name, *rng.sample(others, number % 3)], rng.randrange(7)
    rng.shuffle(names)
    every = timedelta(minutes=rng.randint(200, 500))
    start = datetime.fromisoformat(date).replace(tzinfo=timezone.utc) - every * rng.uniform(1, 3)
    until = start + 4 * every + rng.choice([-1, 0, 1]) * MICROSECOND
    posts = [Post(at, ZoneInfo(name), week_start)
             for at in (start + count * every for count in range(9)) if at < until for name in names]
    kinds = [random_rule, repetitive_rule, repetitive_rule, overlapping_rule]
    rounded = [rounding(kind) for kind in kinds]
    ladders = [random_ladder(rng, week_start, kind) for kind in kinds * 5 + rounded]
    ladders += [random_ladder(rng, week_start, kind, draw_means=rounded_means) for kind in rounded]
    for ladder in ladders:
        check_flaws(ladder, posts,
                    *(f"--zone={name}" for name in names), f"--from={start.isoformat()}",
                    f"--until={until.isoformat()}", f"--every={every // timedelta(minutes=1)}")


if __name__ == "__main__":
    for language in LANGUAGES:
        check_plurals(language)
    with ProcessPoolExecutor(4) as pool:
        checks = pool.map(check_zones, range(len(CLOCK_CHANGES)))
        traces = pool.map(check_clock_change, range(ROUNDS * len(CLOCK_CHANGES)))
        list(chain(checks, traces))
