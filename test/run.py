#!/usr/bin/env python3
"""Types into the built program, and checks what it draws."""
from datetime import datetime, timedelta, timezone
import json
import os
from pathlib import Path
import time

from terminal import Screen

Path("claims.csv").write_text("""claim_id,region,damage_date,report_date
a,North,2020-01-06,2020-01-06
b,North,2020-01-06,2020-01-07
""")
Path("past.csv").write_text("""storm,region,damage_date,report_date,claims
Ada,North,2019-01-07,2019-01-07,10
Ada,North,2019-01-07,2019-01-08,90
""")

with Screen("claims.csv", "--past", "past.csv", "--history", "history.jsonl") as screen:
    screen.wait_for("Projected 10 Reported 2 ")
    screen.type("\x1b[C")
    screen.wait_for("North 1 of 1")
    with open("claims.csv", "a") as claims:
        claims.write("c,North,2020-01-06,2020-01-06\n")
    screen.wait_for("Projected 20 Reported 3 ")
    screen.quit()

saved = [json.loads(line) for line in Path("history.jsonl").read_text().splitlines()]
assert [each["totals"]["projected"] for each in saved if "region" not in each] == [10, 20], saved

# These two time zones are 26 hours apart, so today in the first is always in the second's future.
with open("claims.csv", "a") as claims:
    claims.write(f"d,North,2020-01-06,{datetime.now(timezone(timedelta(hours=14))).date()}\n")

for zone, shown in ("EAST-14", "Reported 4 "), ("WEST+12", "1 claim with a future report date"):
    os.environ["TZ"] = zone
    with Screen("claims.csv", "--past", "past.csv", "--history", "history.jsonl") as screen:
        screen.wait_for(shown)

# That claim can't have been known to a file that was written two days ago.
os.environ["TZ"] = "EAST-14"
os.utime("claims.csv", (time.time() - 48 * 3600,) * 2)
with Screen("claims.csv", "--past", "past.csv", "--history", "history.jsonl") as screen:
    screen.wait_for("1 claim dated after the file was written")
