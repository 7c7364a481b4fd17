#!/usr/bin/env python3
"""Marks the newest frame again and again, while a real pass removes old nights."""
import os

from common import DUSK, frame_names, night_folder, run, small_picture, start, write_frame

NIGHTS, PER_NIGHT = 60, 288

names = frame_names(NIGHTS * PER_NIGHT, seconds_apart=300, start=DUSK.replace(hour=0))
for number, name in enumerate(names):
    newest = f"{night_folder(number // PER_NIGHT)}/{name}"
    write_frame(newest, small_picture())

with start("thin", "sky", "--budget", "1M") as thinning:
    while thinning.poll() is None:
        run("favorite", "sky", newest)
        os.remove(f"{newest}.favorite")
assert thinning.returncode == 0
assert len(os.listdir("sky")) < 20
