"""Makes up months of recordings, tide readings and events, for the tests or to try the tool.

    python3 bay.py FOLDER 2026-01 2026-02 ...

The recordings are sparse files, so each 28.8 MB takes one block of the disk.
"""
import math
import os
import struct
import sys
from datetime import datetime, timedelta, timezone

LENGTH = timedelta(minutes=5)
SOUND_BYTES = LENGTH.seconds * 48000 * 2
HEADER = struct.pack(
    "<4sI8sIHHIIHH4sI",
    b"RIFF", 36 + SOUND_BYTES, b"WAVEfmt ", 16, 1, 1, 48000, 96000, 2, 16, b"data", SOUND_BYTES,
)


def current(time):
    """In m/s, positive on the flood: the lunar and solar tides, which make springs and neaps."""
    hours = time.timestamp() / 3600
    return 3.4 * math.sin(math.tau * hours / 12.4206) + 0.9 * math.sin(math.tau * hours / 12)


def write_recording(path, start):
    os.makedirs(os.path.dirname(path), exist_ok=True)
    with open(path, "wb") as file:
        file.write(HEADER)
        file.truncate(len(HEADER) + SOUND_BYTES)

    # A silent file is known by its modification time, so this makes the draw repeatable.
    os.utime(path, ((start + LENGTH).timestamp(),) * 2)


def times(months, every):
    for month in months:
        time = datetime.strptime(month, "%Y-%m").replace(tzinfo=timezone.utc)
        while f"{time:%Y-%m}" == month:
            yield time
            time += every


def record(folder, months, every=timedelta(minutes=30)):
    """Adds to FOLDER/bay, and replaces the two CSVs. Returns each path's start, and the events."""
    starts = {}
    for time in times(months, every):
        path = f"{time:%Y/%m/%d/fundy_%Y%m%dT%H%M%SZ}.wav"
        write_recording(f"{folder}/bay/{path}", time)
        starts[path] = time

    with open(f"{folder}/tides.csv", "w") as file:
        file.write("time,speed,direction\n")
        for time in starts.values():
            middle = time + LENGTH / 2
            speed = current(middle)
            file.write(f"{middle.isoformat()},{abs(speed)},{'flood' if speed > 0 else 'ebb'}\n")

    events = [time + timedelta(minutes=2) for time in list(starts.values())[100::401]]
    with open(f"{folder}/events.csv", "w") as file:
        file.write("start,end,note\n")
        file.writelines(f"{time.isoformat()},,porpoise\n" for time in events)
    return starts, events


if __name__ == "__main__":
    record(sys.argv[1], sys.argv[2:])
