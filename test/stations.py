#!/usr/bin/env python3
"""Thins a year at two stations, a half at a time, and checks each against its own records."""
import glob
import os

import checks
import sites

combinations, protected = {}, set()
for first, options in (1, "--budget 30GB --stations"), (7, "--budget 30GB"):
    new, events = sites.record(".", [f"2026-{month:02}" for month in range(first, first + 6)])
    for path, (station, start) in new.items():
        combinations[path] = station, *checks.conditions(start, sites.current(station, start))
        if station == "turbine" and checks.is_protected(start, events):
            protected.add(path)

    assert checks.thin("sites", options) == 0
    survivors = checks.check_weights("sites", combinations, protected, ("station", *checks.CONDITIONS))
    checks.check_balance(survivors, combinations, protected)


def survivors_at(station):
    return set(glob.glob(f"sites/{station}/**/*.wav", recursive=True))


def size_of(station):
    return sum(map(os.path.getsize, survivors_at(station)))


# The turbine has the events, so it's the larger. A cap between the two thins it alone.
reference, cap = survivors_at("reference"), size_of("reference")
assert size_of("turbine") > cap
assert checks.thin("sites", f"--budget 30GB --station-budget {cap}B") == 0
assert size_of("turbine") == cap and survivors_at("reference") == reference

# Its events and one more recording of each combination don't fit in 1 GB, and stay all the same.
assert checks.thin("sites", "--budget 30GB --station-budget 1GB") == 3
assert {f"sites/{path}" for path in protected} <= survivors_at("turbine")
assert {combinations[path.removeprefix("sites/")] for path in survivors_at("*")} == set(combinations.values())

# A link isn't followed, so an event that named one would protect nothing.
os.symlink("turbine", "sites/berth")
with open("events.csv", "a") as file:
    file.write("2026-01-01T00:00:00Z,,berth\n")
assert checks.thin("sites", "--budget 0B") == 2
