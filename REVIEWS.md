# Reviews
The four bugs below have since been fixed, and a fading train is now an event. The other cases for the owner to decide are as they were.

## 2027-01-08, at 094522d
One bug, which loses protected frames.

### Bug: frames beside an event are deleted when frames arrive quickly during a pass
Make 10,000 frames, 2 s apart, with a meteor in frames 10, 30, 50 and so on:

    import datetime, os
    os.makedirs("card")
    for i in range(10000):
        cells = bytearray([20] * 256)
        if i % 20 == 10: cells[130:135] = [80] * 5
        t = datetime.datetime(2020, 1, 1, 20) + datetime.timedelta(seconds=2 * i)
        open(f"card/{t:%Y%m%dT%H%M%S}Z.pgm", "wb").write(b"P5 16 16 255\n" + cells)

Copy them in, in order of time, and thin once during the copy and once after it:

    mkdir -p sky/2020-01-01
    cp card/*.pgm sky/2020-01-01/ &
    until [ -e sky/2020-01-01/20200101T230000Z.pgm ]; do :; done
    skythin thin sky --budget 0; wait
    skythin thin sky --budget 0

**The right answer:** each meteor keeps its frame and the three on each side, as all 500 do when the copy ends first. SPEC.md says that protected frames are never deleted, and that no frame is thinned before its following neighbors could be judged (rules 2 and 3 of NOTES.md). README.md asks only that frames arrive in order of time, and strace shows that these do.

**What it did:** in 9 of 30 runs, on ext4, it deleted one to five of those frames. In one run they were 5507, 5508, 5509 and 5511, which are four of the six neighbors of the meteor in 20200101T230340Z.pgm. No warning tells of the loss, and `events` afterward lists every meteor as protected, with "7 frames".

It's a race, so repeat it, and compare the files that are left with those in card/. `watch --budget 0` loses frames too: with `--every 1s`, it lost three when 40,000 frames were there and more came in order at 2,000 a second. I saw no loss at 1,000 a second in a smaller folder, or in 40 runs with a budget that could be met.

### For the owner to decide
README.md or NOTES.md allows each of these, but each could hurt a ranger. The frame numbers in 3 to 5 are those of the sky in the `--around` ticket.
1. **A fireball with a lasting train may be no event, whatever `--around` is.** On a sky of 20, eight cells jump to 170 and fade evenly over five minutes, at 20 s a frame. `thin --budget 0 --around 5m` finds no event, and deletes the fireball and its whole train. So it does when they're saturated for over three minutes. It's taken for a light that stays on, but it's the kind of clip that the ticket asked to keep.
2. **A 12-bit camera that declares a white of 65,535 never has an event** at the default threshold. A meteor of 4,095 on a sky of 300 was deleted, and the only sign was "0 events". So was a four-cell meteor of 200 on a light of 120, in 8 bits, which counts as twinkling.
3. **Following the advice for a damaged verdicts.bin can shrink a clip.** After `--around 2m`, I cut the file short, removed it as the warning suggests, and thinned without the option. Frames 14 to 16, 24 to 26 and 34 to 36 went. The warning doesn't mention spans.
4. **Taking a night away releases the part of its clips that's in the next folder.** With frames 22 on in a second night and `--around 2m`, removing the first night cost frames 23 to 26.
5. **A late or replaced frame can lose its meteor or its neighbors.** When frame 20 arrived after a pass, all six neighbors were already gone. A dull frame that was replaced by a meteor, with the same size and modification time, was deleted, though NOTES.md says that changed contents are judged again.
6. **A night that's a link, or is named 20200101, is ignored without a warning.** `thin --budget 1K` said "0 bytes of 1.0 KiB used" and exited with 0, so the disk could fill unnoticed.
7. **A ranger's own index.txt is overwritten,** in any folder that's named for a date, even one with no frames.
8. **Some nearly standard PGM files count as damaged, and are never thinned:** a P2 with no last newline, a P5 with one, and a header with a comment right after a number, as in `16 16# c`.

### What else I tried, and found right
- The edges of `--around`, `--budget` and `--gaps`, spans across folders, the years 0 and 9999, and a night copied under another date.
- 60 random skies with uneven times, thinned as their frames arrived: no clip was cut, and no gap was too wide.
- Odd and non-UTF-8 names. A pipe, a folder or a link in place of a frame, a mark or one of skythin's files.
- 150 kills at random moments, and kills in the middle of a save. `favorite`, `events` and `status` during a pass.
- 16 MiB frames (16 s and 933 MB for twelve, with a flash), 50,000 sightings passed from `events` to `dismiss` (1.4 s), and 300,000 frames at 25 a second with `--around 15m` (15 s).

I didn't try a full disk, a power cut, NFS or another user's files.

## 2027-01-08, a second review, at 31419db
Three more bugs, two of which lose meteors. The code hasn't changed since the review above, so its bug is still open.

Unless it says otherwise, each sky has frames 0 to 59 in the night 2020-01-01, 20 s apart from 22:00:00. They're 8-bit, 16 by 16, and all 20. Rows and columns count from 0. "The meteor" is 80 in row 8, columns 2 to 6, of frame 20, and "thinning" is `thin sky --budget 0`.

### Bug 1: a meteor is deleted if something beside it brightens a frame or two later
Take the meteor, and one cell below its middle that comes on in frame 22 and stays on:

    import datetime, os
    os.makedirs("sky/2020-01-01")
    for i in range(60):
        cells = bytearray([20] * 256)
        if i == 20: cells[130:135] = [80] * 5
        if i >= 22: cells[148] = 80
        t = datetime.datetime(2020, 1, 1, 22) + datetime.timedelta(seconds=20 * i)
        open(f"sky/2020-01-01/{t:%Y%m%dT%H%M%S}Z.pgm", "wb").write(b"P5 16 16 255\n" + cells)

**The right answer:** one streak, and frames 17 to 23 stay, by rule 5 of NOTES.md. Frames 19 and 21 are wholly dark, and no light dims, so the exception for a light that "dims in the same frame" doesn't apply. The meteor is found if the cell comes on in frame 0, 19, 20 or 23.

**What it did:** `thin sky --budget 130K` said "0 events", deleted frames 1 to 31, and exited with 0 and no warning. The meteor is lost too if the cell comes on in frame 21. So it is without that cell, in these skies:
- **A lit cloud comes over.** From frame 15 on, one more row is 70 in each frame, from the top down. In frame 20 it covers rows 0 to 5, so the meteor is in clear sky. Thinning found no event, and left only frames 0 and 54 to 59.
- **Lightning follows.** Frames 22 and 23 are all 120. `events` lists only "sudden", and thinning deleted frames 17 and 18. Once frames 22 and 23 were dismissed, the meteor went too. A meteor of 12 cells at 200 is also missed before a flash of 255.

### Bug 2: a moving streak is deleted if each part of it glows for three frames
There's no meteor but this one, which is 255 in row 8:

| Frame | 20 | 21 | 22 | 23 | 24 | 25 |
|-|-|-|-|-|-|-|
| Columns | 2 to 4 | 2 to 7 | 2 to 10 | 5 to 13 | 8 to 13 | 11 to 13 |

**The right answer:** a streak, by README.md and rule 5, since it "stays in one place for at most three frames" and isn't twinkling. It's found if each part glows for one frame or two, or if all 12 cells glow together for three. NOTES.md's line on a light that "has only moved" could be stretched to the later frames, but nothing dims in frames 20 to 22, and rule 5 has no such exception.

**What it did:** thinning found no event, and deleted all six frames. A streak that crosses the whole of a frame 48 cells wide is missed too, if it's 5 or 6 cells long and moves 2 a frame, or is 9 long and moves 3.

### Bug 3: `favorite` can fail when a pass removes some other night
Make 60 nights from 2020-01-01, each with 288 dull frames, all five minutes apart. While `thin sky --budget 1M` runs, which removes 50 of the nights, run `favorite` on the newest frame again and again, removing its mark in between.

**The right answer:** the frame is marked each time. It's there throughout, and README.md says that `favorite` works while the watcher runs.

**What it did:** 10 of about 2,900 calls, in 5 of 10 passes, failed with a line like `skythin: "sky/2020-02-07": no such file or folder`, and left the frame unmarked. It's a rare race, and the exit code is 1. The same happens every time, with "access is denied", if an earlier night's folder can't be opened.

### For the owner to decide
1. **A star or a small moon that drifts more than a cell a frame makes nearly every frame an event.** README.md calls drifting stars and moonrise dull, but these also fit its definition of a streak. Ten stars at 1.5 cells a frame made 56 events in 60 frames, and a moon three cells wide made 47. At 0.7 cells a frame there was at most one. A camera with 640 cells across 60 degrees reaches 1.5 at about 35 s a frame, and would then thin nothing.
2. **One large file in a night costs every dull frame that the gap limits allow.** 1,000 frames took 4 MiB of a budget of 8M. With a 9 MiB video beside them, the next pass deleted 993, though that couldn't meet the budget, and only then warned.
3. **The safe way to copy a night in can still cut a clip,** if the next night is already there and follows with no break. With frames 21 on thinned first under `--around 2m`, the meteor's clip lacked frames 22 to 26.
4. **A favorite can lose its mark unnoticed.** `unfavorite` with the path of a copy in another night unmarks the original too. And `mv 2020-01-01/*.pgm 2020-01-02/` leaves the marks behind, with no warning of a mark whose frame is elsewhere. Thinning then deleted the favorite, in both cases.
5. **One twinkling cell can hide a meteor,** as NOTES.md allows. With a star of 100 in row 9, column 4, that dips to 65 in frame 20, the meteor was deleted.
6. **The gap limits are blamed for room that no gap could free.** A night of 200,000 frames and 60,000 dismissed events was thinned to 7 frames, but its folder and skythin's records still took 17 MiB of a budget of 1M. They're also blamed while newly copied frames, 10 minutes apart, only wait to be judged. A ranger may widen them, and lose frames.

### What else I tried, and found right
- A watcher at `--every 5ms --around 2m`, suspended now and then, while 6,000 frames came into 120 folders: renamed in, linked in, written in two parts, or rewritten while open. All 62 clips were whole, and its memory and open files stayed small.
- A full disk, a full quota and I/O errors, injected by strace into writes, syncs, renames, deletions and locks. A read-only night with an event at its edge, and 300 nights with a limit of 32 open files.
- 60,000 events in 200,000 frames at 25 a second, with `--around 15m` (8 s). Marking 3,600 favorites is slow among 1,096 nights, at 28 s, against 0.3 s in one.

I didn't try a real full disk, a power cut, NFS or another user's files.
