#!/usr/bin/env python3
"""Counts how often the range holds the true size of made-up storms that differ in speed."""
from datetime import date, timedelta
from pathlib import Path
import random

from storms import claims_csv, past_csv, storm
from terminal import Screen

SIZE, TRIALS, AGES = 2_000, 100, (3, 7)

# README.md gives these counts. They're by the number of past storms, and then for each age.
HELD = {1: [15, 15], 2: [50, 57], 3: [67, 68], 5: [81, 80], 10: [89, 96]}

rng = random.Random(1)


def any_storm(start):
    """Its delays are from two thirds to one and a half times as long as usual."""
    return storm(start, SIZE, slowness=1.5 ** rng.uniform(-1, 1))


def holds_truth(known):
    Path("history").unlink(missing_ok=True)
    with Screen("claims.csv", "--past", "past.csv", "--history", "history") as screen:
        shown = screen.wait_for(rf"Reported {known:,} .*Range ([\d,]+) to ([\d,]+)\+? ")
    low, high = (int(end.replace(",", "")) for end in shown.groups())
    return low <= SIZE <= high


pool = [any_storm(date(2000, 1, 3) + timedelta(30 * number)) for number in range(200)]
held = {count: [0] * len(AGES) for count in HELD}
for trial in range(TRIALS):
    start = date(2020, 1, 6) + timedelta(trial)
    claims, past = any_storm(start), rng.sample(pool, max(HELD))
    for at, age in enumerate(AGES):
        today = start + timedelta(age)
        this_morning = [claim for claim in claims if claim[2] == today][:5]
        known = [claim for claim in claims if claim[2] < today] + this_morning
        Path("claims.csv").write_text(claims_csv(known))
        for count in HELD:
            Path("past.csv").write_text(past_csv(dict(enumerate(past[:count]))))
            held[count][at] += holds_truth(len(known))

assert held == HELD, held
