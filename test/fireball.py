#!/usr/bin/env python3
"""Films a fireball whose train fades over five minutes, and thins with no room after every frame."""
import datetime
import os
import subprocess

FIREBALL, TRAIN, COUNT = 40, 15, 120
dusk = datetime.datetime(2020, 1, 1, 22)


def path_of(number):
    night = "2020-01-01" if number < FIREBALL + 5 else "2020-01-02"
    return f"sky/{night}/{dusk + datetime.timedelta(seconds=20 * number):%Y%m%dT%H%M%S}Z.pgm"


def picture(number):
    age = number - FIREBALL
    glow = 220 if age == 0 else 16 - age if 0 < age <= TRAIN else 0
    cells = bytearray([20] * 256)
    cells[130:138] = [20 + glow] * 8
    return b"P5 16 16 255\n" + cells


for number in range(COUNT):
    os.makedirs(os.path.dirname(path_of(number)), exist_ok=True)
    with open(path_of(number), "wb") as file:
        file.write(picture(number))
    command = [os.environ["PROGRAM"], "thin", "sky", "--budget", "0", "--around", "5m"]
    result = subprocess.run(command, capture_output=True)
    assert result.returncode == 3, result

kept = [number for number in range(COUNT) if os.path.exists(path_of(number))]
clip = range(FIREBALL - TRAIN, FIREBALL + TRAIN + 1)
waiting = range(COUNT - 3 - TRAIN, COUNT)
assert kept == [0, *clip, *waiting], kept
