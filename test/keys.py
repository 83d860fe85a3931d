#!/usr/bin/env python3
"""With 500,000 claims, 150 regions and 20 past storms, every key has to answer within a second."""
from datetime import date, timedelta
import random
import time

from terminal import Screen

CLAIMS, REGIONS, STORMS, DAMAGE_DATES = 500_000, 150, 20, 10
DAYS = [str(date(2015, 1, 1) + timedelta(day)) for day in range(2_000)]
rng = random.Random(1)

with open("claims.csv", "w") as file:
    file.write("claim_id,region,damage_date,report_date\n")
    for number in range(CLAIMS):
        damaged = 1_900 + rng.randrange(DAMAGE_DATES)
        reported = rng.randint(damaged, 1_900 + DAMAGE_DATES)
        file.write(f"C{number},R{number % REGIONS},{DAYS[damaged]},{DAYS[reported]}\n")

with open("past.csv", "w") as file:
    file.write("storm,region,damage_date,report_date,claims\n")
    file.writelines(
        f"S{storm},R{region},{DAYS[damaged]},{DAYS[damaged + delay]},{rng.randint(1, 200)}\n"
        for storm in range(STORMS) for region in range(REGIONS)
        for damaged in range(storm * 80, storm * 80 + 3) for delay in range(25 + storm))

MILLIONS = r"\d,\d{3},\d{3}\+?"
KEYS = [
    ("Space", " ", rf"\[ \] S0 [\d,]+ \d+d {MILLIONS} "),
    ("Down and Space", "\x1b[B ", r"\[ \] S1 "),
    ("]", "]", "Damaged 1 2 "),
    ("PgDn", "\x1b[6~", "–{page_end} of 10"),
    ("e", "e", rf"500,000 {MILLIONS} {MILLIONS} to {MILLIONS} S0, S1 "),
    ("e and Left", "e\x1b[D", f"{REGIONS} of {REGIONS}"),
    ("Right", "\x1b[C", rf"Range {MILLIONS} to {MILLIONS} "),
]

with open("policies.csv", "w") as file:
    # Every region is capped, and the insurer has thousands more that the storm missed.
    file.write("region,policies\n")
    file.writelines(f"R{region},8000\n" for region in range(5_000))

# With the policies, a caption and a warning each take a line, so the triangle's pages are shorter.
for history, options, shown, page_end in [
    ("history", [], f"Reported {CLAIMS:,} ", "10"),
    ("capped", ["--policies", "policies.csv"], "Projected 1,200,000 .* capped by policies", "8"),
]:
    with Screen("claims.csv", "--past", "past.csv", "--history", history, *options) as screen:
        screen.wait_for(shown)
        for name, keys, answer in KEYS:
            start = time.monotonic()
            screen.type(keys + "\x0c")
            screen.wait_for(answer.replace("{page_end}", page_end))
            took = time.monotonic() - start
            print(name, *options, f"took {took:.2f} s")
            assert took < 1, name
        screen.quit()
