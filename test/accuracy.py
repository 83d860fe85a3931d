#!/usr/bin/env python3
"""Compares projections with the true size of made-up storms that start on each day of the week."""
from datetime import date, timedelta
from pathlib import Path

from storms import claims_csv, past_csv, storm
from terminal import Screen

SIZE = 20_000
ALLOWED_ERROR = {5: 0.15, 7: 0.08, 14: 0.02}  # by days since the storm began

for persistence in (0, 0.5, 1):
    starts = [date(2019, 1, 7) + timedelta(72 * number) for number in range(4)]
    past = {f"Storm {start}": storm(start, SIZE, persistence=persistence) for start in starts}
    Path("past.csv").write_text(past_csv(past))

    for start in (date(2020, 1, 6) + timedelta(weekday) for weekday in range(7)):
        claims = storm(start, SIZE, persistence=persistence)
        for age, allowed in ALLOWED_ERROR.items():
            today = start + timedelta(age)
            this_morning = [claim for claim in claims if claim[2] == today][:5]
            known = [claim for claim in claims if claim[2] < today] + this_morning
            Path("claims.csv").write_text(claims_csv(known))
            with Screen("claims.csv", "--past", "past.csv", "--history", "history") as screen:
                shown = screen.wait_for(rf"Projected ([\d,]+) Reported {len(known):,} ")
            projected = int(shown[1].replace(",", ""))
            assert abs(projected / SIZE - 1) <= allowed, (persistence, start, age, projected)
