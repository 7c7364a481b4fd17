#!/usr/bin/env python3
"""Thins ten full nights from the pretend camera, and checks what's left without the program's help."""
import datetime
import glob
import os
import subprocess
import sys

camera = os.path.join(os.path.dirname(os.path.abspath(__file__)), "camera.py")
events = subprocess.check_output([sys.executable, camera, "sky", "10", "3600"], text=True).split()
filmed = sorted(glob.glob("sky/*/*.pgm"))
position = {path: at for at, path in enumerate(filmed)}
favorites = filmed[7::1001]
subprocess.check_call([os.environ["PROGRAM"], "favorite", "sky", *favorites])


def thin(budget):
    command = [os.environ["PROGRAM"], "thin", "sky", "--budget", str(budget)]
    return subprocess.run(command, capture_output=True, text=True)


def taken(path):
    return datetime.datetime.strptime(os.path.basename(path), "%Y%m%dT%H%M%S%z.pgm")


def check_rules():
    kept = sorted(glob.glob("sky/*/*.pgm"))
    protected = [path for event in events for path in filmed[position[event] - 3:position[event] + 4]]
    assert set(kept) >= {filmed[0], *filmed[-6:], *favorites, *protected}
    now = datetime.datetime.now(datetime.timezone.utc)
    for earlier, later in zip(kept, kept[1:]):
        if position[later] > position[earlier] + 1:
            days = (now - taken(later)).days
            limit = 1200 if days >= 7 else 300 if days >= 1 else 60
            assert (taken(later) - taken(earlier)).total_seconds() <= limit, (earlier, later)


def disk_usage():
    return int(subprocess.check_output(["du", "-csB1", *glob.glob("sky/*")]).split()[-2])


budget = disk_usage() // 6
result = thin(budget)
assert result.returncode == 0, result
assert 0.98 * budget <= disk_usage() <= budget, (disk_usage(), budget)
check_rules()

nights = sorted(glob.glob("sky/*"))
assert len(os.listdir(nights[0])) < len(os.listdir(nights[-1])) / 2

# Every meteor and flash is found, and the stars, the moon and the cosmic rays make no event.
indexes = [line for night in nights for line in open(f"{night}/index.txt")]
found = [line.split()[0] for line in indexes if "EVENT" in line]
assert found == [os.path.basename(event) for event in events]

result = thin(0)
assert result.returncode == 3 and "alone exceed the budget" in result.stderr, result
check_rules()
