#!/usr/bin/env python3
"""Judges frames of the largest size, beside one that's a byte too large."""
from common import frame_names, night_folder, read_index, run, write_frame

LIMIT = 16 << 20
NIGHT = night_folder()


def picture(size, has_meteor):
    cells = bytearray(2 * 4096 * 2047)
    if has_meteor:
        cells[-8:] = b"\xff" * 8
    header = b"\n4096 2047 65535\n"
    return b"P5".ljust(size - len(header) - len(cells)) + header + cells


for number, name in enumerate(frame_names(6, seconds_apart=1)):
    size = LIMIT if number < 4 else LIMIT + 1
    write_frame(f"{NIGHT}/{name}", picture(size, has_meteor=number == 1))

run("thin", "sky", "--budget", "1G")
index = read_index(NIGHT)
assert "EVENT: a streak at 22:00:01" in index, index
assert "1  not judged: not a whole PGM picture of up to 16 MiB" in index, index
