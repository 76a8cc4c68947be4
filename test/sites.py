"""Makes up months of recordings at two stations, for the tests or to try the tool.

    python3 sites.py FOLDER 2026-01 2026-02 ...

The turbine has the events, and readings of its own. The reference site records less often, and
goes by the shared readings, which are of a gentler current.
"""
import sys
from datetime import timedelta

import bay

EVERY = {"turbine": timedelta(minutes=30), "reference": timedelta(hours=1)}


def current(station, start):
    return bay.current(start) * (1 if station == "turbine" else 0.85)


def record(folder, months):
    """Adds to FOLDER/sites, and replaces the CSVs. Returns each path's station and start, and the events."""
    recorded = {}
    with open(f"{folder}/tides.csv", "w") as file:
        file.write("time,speed,direction,station\n")
        for station, every in EVERY.items():
            for time in bay.times(months, every):
                path = f"{station}/{time:%Y/%m}/{station}_{time:%Y%m%dT%H%M%SZ}.wav"
                bay.write_recording(f"{folder}/sites/{path}", time)
                recorded[path] = station, time
                speed, cell = current(station, time), station if station == "turbine" else ""
                file.write(f"{time.isoformat()},{abs(speed)},{'flood' if speed > 0 else 'ebb'},{cell}\n")

    events = list(bay.times(months, EVERY["turbine"]))[100::401]
    with open(f"{folder}/events.csv", "w") as file:
        file.write("start,end,station\n")
        file.writelines(f"{time.isoformat()},,turbine\n" for time in events)
    return recorded, events


if __name__ == "__main__":
    record(sys.argv[1], sys.argv[2:])
