#!/usr/bin/env python3
"""Thins a year at two stations, a half at a time, and checks each against its own records."""
import csv
import glob
import os
import subprocess
from collections import Counter
from datetime import timedelta

import bay
import sites

MARGIN = timedelta(minutes=30)


def combination(station, start):
    speed = sites.current(station, start)
    band = sum(abs(speed) >= edge for edge in (0.5, 1.5, 2.5, 3.5))
    return (
        station,
        ["winter", "spring", "summer", "autumn"][start.month % 12 // 3],
        "flood" if speed > 0 else "ebb",
        ["slack", "weak", "moderate", "strong", "extreme"][band],
    )


def thin(options):
    command = f"thin sites --tides tides.csv --events events.csv {options}".split()
    return subprocess.run([os.environ["PROGRAM"], *command]).returncode


recorded, protected = {}, set()
for first, options in (1, "--budget 30GB --stations"), (7, "--budget 30GB"):
    new, events = sites.record(".", [f"2026-{month:02}" for month in range(first, first + 6)])
    recorded |= {path: combination(*made) for path, made in new.items()}
    protected |= {
        path for path, (station, start) in new.items()
        if station == "turbine"
        and any(start - MARGIN <= event <= start + bay.LENGTH + MARGIN for event in events)
    }

    assert thin(options) == 0
    with open("sites/weights.csv") as file:
        rows = list(csv.DictReader(file))

    survivors = set(glob.glob("**/*.wav", root_dir="sites", recursive=True))
    assert {row["path"] for row in rows} == survivors
    assert {row["path"] for row in rows if row["protected"] == "true"} == protected
    weights = Counter()
    for row in rows:
        weights[row["station"], row["season"], row["direction"], row["strength"]] += int(row["weight"])
    assert weights == Counter(recorded.values())

    sampled = Counter(recorded[path] for path in survivors - protected)
    fullest = max(sampled.values())
    assert all(sampled[recorded[path]] >= fullest - 1 for path in recorded.keys() - survivors)


def survivors_at(station):
    return set(glob.glob(f"sites/{station}/**/*.wav", recursive=True))


def size_of(station):
    return sum(map(os.path.getsize, survivors_at(station)))


# The turbine has the events, so it's the larger. A cap between the two thins it alone.
reference, cap = survivors_at("reference"), size_of("reference")
assert size_of("turbine") > cap
assert thin(f"--budget 30GB --station-budget {cap}B") == 0
assert size_of("turbine") == cap and survivors_at("reference") == reference

# Its events and one more recording of each combination don't fit in 1 GB, and stay all the same.
assert thin("--budget 30GB --station-budget 1GB") == 3
assert {f"sites/{path}" for path in protected} <= survivors_at("turbine")
assert {recorded[path.removeprefix("sites/")] for path in survivors_at("*")} == set(recorded.values())

# A link isn't followed, so an event that named one would protect nothing.
os.symlink("turbine", "sites/berth")
with open("events.csv", "a") as file:
    file.write("2026-01-01T00:00:00Z,,berth\n")
assert thin("--budget 0B") == 2
