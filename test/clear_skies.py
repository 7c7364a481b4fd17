#!/usr/bin/env python3
"""Thins five clear skies, whose stars twinkle and drift, without meteors and with them."""
import os
import random

from common import events_in_index, frame_names, night_folder, pgm, thin_with_no_room, write_frame

SIDE = 64
NAMES = frame_names(200, seconds_apart=20)


def starlight(rng, stars, number):
    light = [0.0] * (SIDE * SIDE)
    for rank, (start, y) in enumerate(stars, 1):
        x = start + 0.03 * number
        peak = 200 / rank * rng.uniform(0.75, 1.25)
        for row in range(max(int(y) - 3, 0), min(int(y) + 5, SIDE)):
            for column in range(int(x) - 3, int(x) + 5):
                light[row * SIDE + column % SIDE] += peak * 0.5 ** ((column - x) ** 2 + (row - y) ** 2)
    return light


def line_on_bare_sky(rng, light):
    while True:
        middle = rng.randrange(2, SIDE - 2) * SIDE + rng.randrange(2, SIDE - 2)
        step = rng.choice([1, SIDE - 1, SIDE, SIDE + 1])
        line = [middle + i * step for i in range(-2, 3)]
        if all(light[cell] < 1 for cell in line):
            return line


def film(sky, name, cells):
    picture = pgm((min(round(cell), 255) for cell in cells), SIDE)
    write_frame(f"{night_folder(sky=sky)}/{name}", picture)


def thin(sky):
    """Returns the names of the events, and of the frames that are left."""
    thin_with_no_room(sky=sky)
    night = night_folder(sky=sky)
    return events_in_index(night), [name for name in NAMES if os.path.exists(f"{night}/{name}")]


for seed in range(5):
    rng = random.Random(seed)
    stars = [(rng.uniform(0, SIDE), rng.uniform(0, SIDE)) for _ in range(60)]
    for number, name in enumerate(NAMES):
        light = starlight(rng, stars, number)
        cells = [rng.gauss(20, 2) + amount for amount in light]
        film(f"clear{seed}", name, cells)
        if number % 10 == 5:
            for cell in line_on_bare_sky(rng, light):
                cells[cell] += 60
        film(f"meteors{seed}", name, cells)

    events, kept = thin(f"clear{seed}")
    assert events == [] and kept == NAMES[:1] + NAMES[-6:], (seed, len(events), len(kept))
    events, _ = thin(f"meteors{seed}")
    assert events == NAMES[5::10], (seed, events)
