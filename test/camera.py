"""A pretend sky camera: python3 camera.py SKY FIRST_DATE NIGHTS FRAMES

Writes FRAMES frames, ten seconds apart, for each of NIGHTS nights from FIRST_DATE on. The sky has
noise, stars that twinkle and drift, cosmic rays, a moonrise, meteors and lightning.
"""
import datetime
import random
import sys

from common import frame_names, pgm, write_frame

SIDE = 48
rng = random.Random(1)
stars = [(rng.uniform(0, SIDE), rng.randrange(SIDE), rng.randint(20, 120)) for _ in range(30)]
noise = bytes(rng.randrange(8) for _ in range(50 * SIDE * SIDE))


def picture(number, moonlight, event):
    start = rng.randrange(len(noise) - SIDE * SIDE)
    level = 12 + int(60 * moonlight) + (90 if event == "lightning" else 0)
    brighten = bytes(min(255, value + level) for value in range(256))
    cells = bytearray(noise[start:start + SIDE * SIDE].translate(brighten))

    def shine(x, y, amount):
        at = y * SIDE + x % SIDE
        cells[at] = min(255, cells[at] + int(amount))

    for x, y, brightness in stars:
        column, share = divmod(x + number / 100, 1)
        twinkling = brightness * rng.uniform(0.8, 1.2)
        shine(int(column), y, twinkling * (1 - share))
        shine(int(column) + 1, y, twinkling * share)
    if moonlight > 0:
        middle = SIDE + 3 - int(25 * moonlight)
        for y in range(middle - 2, min(middle + 3, SIDE)):
            for x in range(8, 13):
                shine(x, y, 255)
    if number % 50 == 0:
        shine(rng.randrange(SIDE), rng.randrange(SIDE), 200)
    if event == "meteor":
        x, y, slope = rng.randrange(15, 30), rng.randrange(12, 36), rng.uniform(-1, 1)
        for step in range(12):
            shine(x + step, y + round(step * slope), 70)
    return pgm(cells, SIDE)


def film(sky, first_date, nights, count):
    """Returns the paths of the frames that have a meteor or lightning."""
    events = []
    for night in range(nights):
        date = first_date + datetime.timedelta(days=night)
        dusk = datetime.datetime.combine(date, datetime.time(20))
        for number, name in enumerate(frame_names(count, seconds_apart=10, start=dusk)):
            event = {100: "meteor", 450: "meteor", 800: "lightning"}.get(number % 1000)
            moonlight = max(0, 2 * number / count - 1)
            path = f"{sky}/{date}/{name}"
            write_frame(path, picture(number, moonlight, event))
            if event:
                events.append(path)
    return events


if __name__ == "__main__":
    film(sys.argv[1], datetime.date.fromisoformat(sys.argv[2]), int(sys.argv[3]), int(sys.argv[4]))
