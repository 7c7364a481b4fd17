#!/usr/bin/env python3
"""Films a fireball whose train fades over five minutes, and thins with no room after every frame."""
import os

from common import frame_names, night_folder, small_picture, thin_with_no_room, write_frame

FIREBALL, TRAIN, COUNT = 40, 15, 120

# The camera changes folders while the train is still there.
names = frame_names(COUNT, seconds_apart=20)
paths = [f"{night_folder(0 if n < FIREBALL + 5 else 1)}/{name}" for n, name in enumerate(names)]


def picture(number):
    age = number - FIREBALL
    glow = 220 if age == 0 else 16 - age if 0 < age <= TRAIN else 0
    return small_picture(line=[20 + glow] * 8)


for number, path in enumerate(paths):
    write_frame(path, picture(number))
    thin_with_no_room("--around", "5m")

kept = [number for number, path in enumerate(paths) if os.path.exists(path)]
clip = range(FIREBALL - TRAIN, FIREBALL + TRAIN + 1)
waiting = range(COUNT - 3 - TRAIN, COUNT)
assert kept == [0, *clip, *waiting], kept
