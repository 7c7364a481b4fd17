#!/usr/bin/env python3
"""Thins while a card is being copied in, in order of time. It's a race, so it's run many times.

python3 quick_copy.py [RUNS] sets how many.
"""
import datetime
import os
import shutil
import subprocess
import sys

NIGHT = "sky/2020-01-01"
dusk = datetime.datetime(2020, 1, 1, 20)
names = [f"{dusk + datetime.timedelta(seconds=2 * n):%Y%m%dT%H%M%S}Z.pgm" for n in range(10_000)]
meteors = range(10, len(names), 20)

os.makedirs("card")
for number, name in enumerate(names):
    cells = bytearray([20] * 256)
    if number in meteors:
        cells[130:135] = [80] * 5
    with open(f"card/{name}", "wb") as file:
        file.write(b"P5 16 16 255\n" + cells)


def thin():
    result = subprocess.run([os.environ["PROGRAM"], "thin", "sky", "--budget", "0"], capture_output=True)
    assert result.returncode == 3, result


for run in range(int(sys.argv[1]) if sys.argv[1:] else 10):
    os.makedirs(NIGHT)
    with subprocess.Popen(["cp", *names, f"../{NIGHT}"], cwd="card") as copying:
        while not os.path.exists(f"{NIGHT}/{names[5400]}") and copying.poll() is None:
            pass
        thin()
    assert copying.returncode == 0
    thin()

    left = set(os.listdir(NIGHT))
    lost = [n for meteor in meteors for n in range(meteor - 3, meteor + 4) if names[n] not in left]
    assert not lost, (run, lost)
    assert sum(name in left for name in names) < 7 * len(meteors) + 10
    shutil.rmtree("sky")
