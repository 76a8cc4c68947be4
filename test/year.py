#!/usr/bin/env python3
"""Thins a year of recordings a quarter at a time, and checks the rules against its own records."""
import csv
import glob
import os
import subprocess
from collections import Counter
from datetime import timedelta

import bay

BUDGET = 40 * 10**9
MARGIN = timedelta(minutes=30)


def speed(start):
    return bay.current(start + bay.LENGTH / 2)


def conditions(start):
    band = sum(abs(speed(start)) >= edge for edge in (0.5, 1.5, 2.5, 3.5))
    return (
        ["winter", "spring", "summer", "autumn"][start.month % 12 // 3],
        "flood" if speed(start) > 0 else "ebb",
        ["slack", "weak", "moderate", "strong", "extreme"][band],
    )


def thin_and_check(budget, exit_code):
    command = f"thin bay --tides tides.csv --events events.csv --budget {budget}B".split()
    assert subprocess.run([os.environ["PROGRAM"], *command]).returncode == exit_code
    with open("bay/weights.csv") as file:
        rows = list(csv.DictReader(file))

    on_disk = glob.glob("**/*.wav", root_dir="bay", recursive=True)
    assert sorted(row["path"] for row in rows) == sorted(on_disk)
    assert {row["path"] for row in rows if row["protected"] == "true"} == protected
    weights = Counter()
    for row in rows:
        weights[row["season"], row["direction"], row["strength"]] += int(row["weight"])
    assert weights == Counter(map(conditions, recorded.values()))
    return {row["path"]: int(row["weight"]) for row in rows}


recorded, protected = {}, set()
for quarter in range(4):
    starts, events = bay.record(".", [f"2026-{3 * quarter + month:02}" for month in (1, 2, 3)])
    recorded |= starts
    protected |= {
        path for path, start in starts.items()
        if any(start - MARGIN <= event <= start + bay.LENGTH + MARGIN for event in events)
    }

    survivors = thin_and_check(BUDGET, exit_code=0)
    sizes = [os.path.getsize(f"bay/{path}") for path in survivors]
    assert BUDGET - max(sizes) < sum(sizes) <= BUDGET
    sampled = Counter(conditions(recorded[path]) for path in survivors.keys() - protected)
    thinned = {conditions(recorded[path]) for path in recorded.keys() - survivors.keys()}
    assert all(sampled[combination] >= max(sampled.values()) - 1 for combination in thinned)

# The weighted sample gives the year's tidal power, which goes with the cube of the speed.
power = sum(abs(speed(start)) ** 3 for start in recorded.values())
estimate = sum(weight * abs(speed(recorded[path])) ** 3 for path, weight in survivors.items())
assert abs(estimate / power - 1) < 0.05, estimate / power

survivors = thin_and_check(0, exit_code=3)
assert len(survivors) == len(protected) + 40
