"""Makes up storms. People here behave in their own way, and not by the program's model."""
from collections import Counter
from datetime import date, timedelta
import random

REGIONS = {"Coast": (0.5, 3.5), "North": (0.3, 2.5), "Valley": (0.2, 3.0)}  # share, median days


def storm(start, size, closed=(), slowness=1.0, persistence=0.5):
    """Returns (region, damage date, report date) for each claim, in the order of their reports.

    On a closed day one person in five reports online. Of the rest, the share `persistence` try
    again the next day, and the others start over.
    """
    rng, claims = random.Random(start.toordinal()), []
    for region, (share, median) in REGIONS.items():
        for _ in range(round(size * share)):
            damaged = start + timedelta(rng.choices([0, 1, 2], [5, 4, 1])[0])
            wait = lambda: timedelta(int(rng.lognormvariate(0, 1) * median * slowness + rng.random()))
            day = damaged + wait()
            while (day.weekday() >= 5 or (day, region) in closed) and rng.random() > 0.2:
                day += timedelta(1) + (timedelta(0) if rng.random() < persistence else wait())
            claims.append((region, damaged, day))
    rng.shuffle(claims)
    return sorted(claims, key=lambda claim: claim[2])


def past_csv(storms):
    rows = [f"{name},{region},{damaged},{reported},{count}\n"
            for name, claims in storms.items()
            for (region, damaged, reported), count in sorted(Counter(claims).items())]
    return "storm,region,damage_date,report_date,claims\n" + "".join(rows)


def claims_csv(claims):
    rows = [f"C{number},{region},{damaged},{reported}\n"
            for number, (region, damaged, reported) in enumerate(claims, 1)]
    return "claim_id,region,damage_date,report_date\n" + "".join(rows)
