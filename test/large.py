#!/usr/bin/env python3
"""Runs a storm larger than any on record, and prints how long each thing took."""
from contextlib import contextmanager
from datetime import date, timedelta
import json
import random
import time

from terminal import Screen

CLAIMS, PAST_CLAIMS, ESTIMATES, REGIONS = 2_000_000, 1_000_000, 200_000, 100
DAYS = [str(date(2015, 1, 1) + timedelta(day)) for day in range(2_000)]
rng = random.Random(1)


def cells(start, max_delay):
    damaged = start + rng.randrange(5)
    reported = damaged + min(int(rng.expovariate(0.1)), max_delay)
    return f"R{rng.randrange(REGIONS)},{DAYS[damaged]},{DAYS[reported]}\n"


with open("claims.csv", "w") as file:
    file.write("claim_id,region,damage_date,report_date\n")
    file.writelines(f"C{number},{cells(1_900, 20)}" for number in range(CLAIMS))

with open("past.csv", "w") as file:
    file.write("storm,region,damage_date,report_date\n")
    file.writelines(f"S{number % 20},{cells(number % 20 * 80, 200)}" for number in range(PAST_CLAIMS))

with open("history", "w") as file:
    for number in range(ESTIMATES):
        at = time.strftime("%Y-%m-%dT%H:%M:%SZ", time.gmtime(1_600_000_000 + number))
        totals = {"reported": number, "projected": 2 * number}
        estimate = {"at": at, "totals": totals, "unfinished_day": DAYS[0], "excluded": []}
        file.write(json.dumps(estimate) + "\n")


@contextmanager
def timed(what):
    start = time.monotonic()
    yield
    print(f"{what}: {time.monotonic() - start:.2f} s")


with Screen("claims.csv", "--past", "past.csv", "--history", "history") as screen:
    with timed("starting"):
        screen.wait_for(f"Reported {CLAIMS:,} ")
    with timed("a new claim"):
        with open("claims.csv", "a") as file:
            file.write(f"new,{cells(1_900, 0)}")
        screen.wait_for(f"Reported {CLAIMS + 1:,} ")
    with timed("excluding a storm"):
        screen.type(" ")
        screen.wait_for(r"\[ \] S0 ")
    with timed("listing the estimates"):
        screen.type("e")
        screen.wait_for("Estimates: All regions")
    with timed("switching region"):
        screen.type("e\x1b[D")
        screen.wait_for(f"{REGIONS} of {REGIONS}")
    screen.quit()
