"""What the tests expect of a run, worked out from their own records and not from the program's."""
import csv
import glob
import os
import subprocess
from collections import Counter
from datetime import timedelta

import bay

MARGIN = timedelta(minutes=30)
CONDITIONS = "season", "direction", "strength"


def conditions(start, speed):
    band = sum(abs(speed) >= edge for edge in (0.5, 1.5, 2.5, 3.5))
    return (
        ["winter", "spring", "summer", "autumn"][start.month % 12 // 3],
        "flood" if speed > 0 else "ebb",
        ["slack", "weak", "moderate", "strong", "extreme"][band],
    )


def is_protected(start, events):
    return any(start - MARGIN <= event <= start + bay.LENGTH + MARGIN for event in events)


def thin(archive, options):
    """Returns the exit code."""
    command = f"thin {archive} --tides tides.csv --events events.csv {options}".split()
    return subprocess.run([os.environ["PROGRAM"], *command]).returncode


def check_weights(archive, combinations, protected, columns=CONDITIONS):
    """Checks weights.csv against the disk and the records, and returns each survivor's weight.

    `combinations` has, for every path that was ever recorded, what belongs in those `columns`.
    """
    with open(f"{archive}/weights.csv") as file:
        rows = list(csv.DictReader(file))

    on_disk = glob.glob("**/*.wav", root_dir=archive, recursive=True)
    assert sorted(row["path"] for row in rows) == sorted(on_disk)
    assert {row["path"] for row in rows if row["protected"] == "true"} == protected
    weights = Counter()
    for row in rows:
        weights[tuple(row[column] for column in columns)] += int(row["weight"])
    assert weights == Counter(combinations.values())
    return {row["path"]: int(row["weight"]) for row in rows}


def check_balance(survivors, combinations, protected):
    """Checks that each combination that was thinned is within one recording of the fullest."""
    sampled = Counter(combinations[path] for path in survivors.keys() - protected)
    fullest = max(sampled.values())
    assert all(sampled[combinations[path]] >= fullest - 1 for path in combinations.keys() - survivors.keys())
