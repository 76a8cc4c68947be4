#!/usr/bin/env python3
"""Thins a year of recordings a quarter at a time, and checks the rules against its own records."""
import os

import bay
import checks

BUDGET = 40 * 10**9


def speed(start):
    return bay.current(start + bay.LENGTH / 2)


recorded, combinations, protected = {}, {}, set()
for quarter in range(4):
    starts, events = bay.record(".", [f"2026-{3 * quarter + month:02}" for month in (1, 2, 3)])
    recorded |= starts
    combinations |= {path: checks.conditions(start, speed(start)) for path, start in starts.items()}
    protected |= {path for path, start in starts.items() if checks.is_protected(start, events)}

    assert checks.thin("bay", f"--budget {BUDGET}B") == 0
    survivors = checks.check_weights("bay", combinations, protected)
    checks.check_balance(survivors, combinations, protected)
    sizes = [os.path.getsize(f"bay/{path}") for path in survivors]
    assert BUDGET - max(sizes) < sum(sizes) <= BUDGET

# The weighted sample gives the year's tidal power, which goes with the cube of the speed.
power = sum(abs(speed(start)) ** 3 for start in recorded.values())
estimate = sum(weight * abs(speed(recorded[path])) ** 3 for path, weight in survivors.items())
assert abs(estimate / power - 1) < 0.05, estimate / power

assert checks.thin("bay", "--budget 0B") == 3
survivors = checks.check_weights("bay", combinations, protected)
assert len(survivors) == len(protected) + 40
