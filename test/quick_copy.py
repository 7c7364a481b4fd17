#!/usr/bin/env python3
"""Thins while a card is being copied in, in order of time. It's a race, so it's run many times.

python3 quick_copy.py [RUNS] sets how many.
"""
import os
import shutil
import subprocess
import sys

from common import DUSK, frame_names, night_folder, small_picture, thin_with_no_room, write_frame

NIGHT = night_folder()
names = frame_names(10_000, seconds_apart=2, start=DUSK.replace(hour=20))
meteors = range(10, len(names), 20)

for number, name in enumerate(names):
    write_frame(f"card/{name}", small_picture(line=[80] * 5 if number in meteors else []))

for run in range(int(sys.argv[1]) if sys.argv[1:] else 10):
    os.makedirs(NIGHT)
    with subprocess.Popen(["cp", *names, f"../{NIGHT}"], cwd="card") as copying:
        while not os.path.exists(f"{NIGHT}/{names[5400]}") and copying.poll() is None:
            pass
        thin_with_no_room()
    assert copying.returncode == 0
    thin_with_no_room()

    left = set(os.listdir(NIGHT))
    lost = [n for meteor in meteors for n in range(meteor - 3, meteor + 4) if names[n] not in left]
    assert not lost, (run, lost)
    assert sum(name in left for name in names) < 7 * len(meteors) + 10
    shutil.rmtree("sky")
