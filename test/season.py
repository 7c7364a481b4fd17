#!/usr/bin/env python3
"""Thins ten full nights from the pretend camera, and checks what's left without the program's help."""
import datetime
import glob
import os
import subprocess

import camera
from common import events_in_index, run, thin_with_no_room, time_of

today = datetime.datetime.now(datetime.timezone.utc).date()
events = camera.film("sky", today - datetime.timedelta(days=11), nights=10, count=3600)
filmed = sorted(glob.glob("sky/*/*.pgm"))
position = {path: at for at, path in enumerate(filmed)}
favorites = filmed[7::1001]
run("favorite", "sky", *favorites)


def check_rules():
    kept = sorted(glob.glob("sky/*/*.pgm"))
    protected = [path for event in events for path in filmed[position[event] - 3:position[event] + 4]]
    assert set(kept) >= {filmed[0], *filmed[-6:], *favorites, *protected}
    now = datetime.datetime.now(datetime.timezone.utc)
    for earlier, later in zip(kept, kept[1:]):
        if position[later] > position[earlier] + 1:
            days = (now - time_of(later)).days
            limit = 1200 if days >= 7 else 300 if days >= 1 else 60
            assert (time_of(later) - time_of(earlier)).total_seconds() <= limit, (earlier, later)


def disk_usage():
    return int(subprocess.check_output(["du", "-csB1", *glob.glob("sky/*")]).split()[-2])


budget = disk_usage() // 6
run("thin", "sky", "--budget", str(budget))
assert 0.98 * budget <= disk_usage() <= budget, (disk_usage(), budget)
check_rules()

nights = sorted(glob.glob("sky/*"))
assert len(os.listdir(nights[0])) < len(os.listdir(nights[-1])) / 2

# Every meteor and flash is found, and the stars, the moon and the cosmic rays make no event.
found = [name for night in nights for name in events_in_index(night)]
assert found == [os.path.basename(event) for event in events]

result = thin_with_no_room()
assert "alone exceed the budget" in result.stderr, result
check_rules()
