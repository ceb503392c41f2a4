#!/usr/bin/env python3
"""Drafts the longest validity, and reads the printed text back with a reader of its own."""
import os
import re
import subprocess
from datetime import datetime, timedelta

MONTHS = "JAN FEB MAR APR MAY JUN JUL AUG SEP OCT NOV DEC".split()


def read_back(text):
    named = set()
    for line in text.splitlines():
        pairs = [word for word in line.split() if len(word) == 9]
        for word in line.split()[: -len(pairs)]:
            if word in MONTHS:
                month = MONTHS.index(word) + 1
            elif len(word) == 4:
                year = int(word)
            else:
                for day in range(int(word[:2]), int(word[-2:]) + 1):
                    midnight = datetime(year, month, day)
                    assert midnight not in named, midnight
                    named.add(midnight)
                    yield from (window_on(midnight, pair) for pair in pairs)


def window_on(midnight, pair):
    opens, closes = (timedelta(hours=int(t[:2]), minutes=int(t[2:])) for t in pair.split("-"))
    if closes < opens:
        closes += timedelta(days=1)
    return midnight + opens, midnight + closes


def check(code, until, schedule, count):
    answers = f"{code}\n2000-01-01 0000\n{until}\n{schedule}\nyes\n"
    run = subprocess.run(
        [os.environ["PROGRAM"]], input=answers, capture_output=True, text=True, check=True, timeout=50
    )
    rows = re.findall(r"^[A-Z]{3}  (\S+ \d{4})  (\S+ \d{4})  ", run.stderr, re.MULTILINE)
    shown = [tuple(datetime.strptime(cell, "%Y-%m-%d %H%M") for cell in row) for row in rows]
    assert len(shown) == count, (code, len(shown))
    assert sorted(read_back(run.stdout)) == shown, code


check("EGLL", "2099-12-31 2359", "SR+30-SS", 36525)
check("EGLL", "2099-12-31 1200", "SS-SR", 36524)
check("VGHS", "2099-12-31 2359", "SR-SS", 36525)  # Its sunrise crosses midnight UTC twice a year.
check("EGLL", "2099-12-31 1200", "SS-SR ROUND 5", 36524)
check("VGHS", "2099-12-31 2359", "SR-SS ROUND 30", 36525)  # Many starts move to the next date.

# The working week: two windows from Monday to Friday and one on Saturday, less the holidays.
dates = (datetime(2000, 1, 1) + timedelta(days=later) for later in range(36525))
worked = [date for date in dates if (date.month, date.day) not in [(2, 29), (12, 25), (12, 26)]]
check(
    "EGLL",
    "2099-12-31 2359",
    "MON-FRI SR+30-1200 1300-SS, SAT 0800-1200 EXC DEC 25-26 FEB 29",
    sum([2, 2, 2, 2, 2, 1, 0][date.weekday()] for date in worked),
)

# Three times a week, ROUND has to look for a start that it would move from a day off.
check(
    "EGLL",
    "2099-12-31 2359",
    "MON WED FRI SR-SS EXC DEC 25-26 FEB 29 ROUND 15",
    sum(date.weekday() in (0, 2, 4) for date in worked),
)
