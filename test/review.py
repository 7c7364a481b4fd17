#!/usr/bin/env python3
"""Reviews cloudy nights with the built program, and restores events while a real pass deletes.

python3 review.py [NIGHTS FRAMES] sets the size. Every fourth frame is an event.
"""
import os
import sys
import time

from common import DUSK, frame_names, night_folder, run, small_picture, start, write_frame

nights, per_night = map(int, sys.argv[1:] or (8, 3600))
folders = [night_folder(night) for night in range(nights)]
names = frame_names(nights * per_night, seconds_apart=1, start=DUSK.replace(hour=0))
paths = [f"{folders[n // per_night]}/{name}" for n, name in enumerate(names)]
events = range(4, len(names) - 3, 4)

for n, path in enumerate(paths):
    write_frame(path, small_picture(sky=120 if n in events else 20))


def timed(command, *arguments):
    began = time.monotonic()
    output = run(command, "sky", *arguments).stdout
    print(f"{command}: {time.monotonic() - began:.2f} s")
    return output


def left_around(event):
    return [path for path in paths[event - 3:event + 4] if os.path.exists(path)]


timed("thin", "--budget", "1T")
assert timed("events").splitlines() == [f"{names[n]} protected sudden, 1 event, 7 frames" for n in events]
some = events[:20_000:2]
assert timed("dismiss", *(names[n] for n in some)) == f"dismissed {len(some):,} events\n"
assert timed("dismiss", f"{names[0]}..{names[-1]}") == f"dismissed {len(events) - len(some):,} events\n"

# Each of these events is its night's first frame, so it protects frames in the night before. It's
# restored just as the pass comes near.
rescued = {}
with start("thin", "sky", "--budget", "0") as thinning:
    for event in range(per_night, 6 * per_night, 2 * per_night):
        while os.path.exists(paths[event - 300]) and thinning.poll() is None:
            time.sleep(0.0005)
        result = run("restore", "sky", names[event], exit_codes=[0, 1])
        if result.returncode == 0:
            rescued[event] = left_around(event)
        else:
            assert not os.path.exists(f"{folders[event // per_night]}/verdicts.bin")
assert thinning.returncode == 3

for event, frames in rescued.items():
    assert left_around(event) == frames
protected = [line.split()[0] for line in timed("events").splitlines() if "protected" in line]
assert protected == [names[event] for event in rescued]
assert not os.path.exists(folders[-2])
print("frames rescued:", [len(frames) for frames in rescued.values()])
