#!/usr/bin/env python3
"""Reviews cloudy nights with the built program, and restores events while a real pass deletes.

python3 review.py [NIGHTS FRAMES] sets the size. Every fourth frame is an event.
"""
import datetime
import os
import subprocess
import sys
import time

nights, per_night = map(int, sys.argv[1:] or (8, 3600))
dusk = datetime.datetime(2020, 1, 1)
folders = [f"sky/{dusk.date() + datetime.timedelta(days=night)}" for night in range(nights)]
names = [f"{dusk + datetime.timedelta(seconds=n):%Y%m%dT%H%M%S}Z.pgm" for n in range(nights * per_night)]
paths = [f"{folders[n // per_night]}/{name}" for n, name in enumerate(names)]
events = range(4, len(names) - 3, 4)

for folder in folders:
    os.makedirs(folder)
for n, path in enumerate(paths):
    with open(path, "wb") as file:
        file.write(b"P5 16 16 255\n" + bytes([120 if n in events else 20]) * 256)


def run(command, *args):
    start = time.monotonic()
    output = subprocess.check_output([os.environ["PROGRAM"], command, "sky", *args], text=True)
    print(f"{command}: {time.monotonic() - start:.2f} s")
    return output


def left_around(event):
    return [path for path in paths[event - 3:event + 4] if os.path.exists(path)]


run("thin", "--budget", "1T")
assert run("events").splitlines() == [f"{names[n]} protected sudden, 1 event, 7 frames" for n in events]
some = events[:20_000:2]
assert run("dismiss", *(names[n] for n in some)) == f"dismissed {len(some):,} events\n"
assert run("dismiss", f"{names[0]}..{names[-1]}") == f"dismissed {len(events) - len(some):,} events\n"

# Each of these events is its night's first frame, so it protects frames in the night before. It's
# restored just as the pass comes near.
rescued = {}
with subprocess.Popen([os.environ["PROGRAM"], "thin", "sky", "--budget", "0"]) as thinning:
    for event in range(per_night, 6 * per_night, 2 * per_night):
        while os.path.exists(paths[event - 300]) and thinning.poll() is None:
            time.sleep(0.0005)
        result = subprocess.run([os.environ["PROGRAM"], "restore", "sky", names[event]])
        if result.returncode == 0:
            rescued[event] = left_around(event)
        else:
            assert not os.path.exists(f"{folders[event // per_night]}/verdicts.bin")
assert thinning.returncode == 3

for event, frames in rescued.items():
    assert left_around(event) == frames
protected = [line.split()[0] for line in run("events").splitlines() if "protected" in line]
assert protected == [names[event] for event in rescued]
assert not os.path.exists(folders[-2])
print("frames rescued:", [len(frames) for frames in rescued.values()])
