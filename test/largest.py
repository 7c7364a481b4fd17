#!/usr/bin/env python3
"""Judges frames of the largest size, beside one that's a byte too large."""
import os
import subprocess

LIMIT = 16 << 20
NIGHT = "sky/2020-01-01"


def write_frame(second, size, has_meteor=False):
    cells = bytearray(2 * 4096 * 2047)
    if has_meteor:
        cells[-8:] = b"\xff" * 8
    header = b"\n4096 2047 65535\n"
    with open(f"{NIGHT}/20200101T2200{second:02}Z.pgm", "wb") as file:
        file.write(b"P5".ljust(size - len(header) - len(cells)) + header + cells)


os.makedirs(NIGHT)
for second in range(4):
    write_frame(second, LIMIT, has_meteor=second == 1)
write_frame(4, LIMIT + 1)
write_frame(5, LIMIT + 1)

subprocess.check_call([os.environ["PROGRAM"], "thin", "sky", "--budget", "1G"])
index = open(f"{NIGHT}/index.txt").read()
assert "EVENT: a streak at 22:00:01" in index, index
assert "1  not judged: not a whole PGM picture of up to 16 MiB" in index, index
