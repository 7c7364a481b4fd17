#!/usr/bin/env python3
"""Marks the newest frame again and again, while a real pass removes old nights."""
import datetime
import os
import subprocess

start = datetime.datetime(2020, 1, 1)
for number in range(60 * 288):
    taken = start + datetime.timedelta(minutes=5 * number)
    newest = f"sky/{taken.date()}/{taken:%Y%m%dT%H%M%S}Z.pgm"
    os.makedirs(os.path.dirname(newest), exist_ok=True)
    with open(newest, "wb") as file:
        file.write(b"P5 16 16 255\n" + bytes([20]) * 256)

with subprocess.Popen([os.environ["PROGRAM"], "thin", "sky", "--budget", "1M"]) as thinning:
    while thinning.poll() is None:
        subprocess.check_call([os.environ["PROGRAM"], "favorite", "sky", newest])
        os.remove(f"{newest}.favorite")
assert thinning.returncode == 0
assert len(os.listdir("sky")) < 20
