# Reviews

## 2027-01-08, at 094522d
One bug, which loses protected frames.

### Bug: frames beside an event are deleted when frames arrive quickly during a pass
Make 10,000 frames, 2 s apart, with a meteor in frames 10, 30, 50 and so on:

    import datetime, os
    os.makedirs("card")
    for i in range(10000):
        cells = bytearray([20] * 256)
        if i % 20 == 10: cells[130:135] = [80] * 5
        t = datetime.datetime(2020, 1, 1, 20) + datetime.timedelta(seconds=2 * i)
        open(f"card/{t:%Y%m%dT%H%M%S}Z.pgm", "wb").write(b"P5 16 16 255\n" + cells)

Copy them in, in order of time, and thin once during the copy and once after it:

    mkdir -p sky/2020-01-01
    cp card/*.pgm sky/2020-01-01/ &
    until [ -e sky/2020-01-01/20200101T230000Z.pgm ]; do :; done
    skythin thin sky --budget 0; wait
    skythin thin sky --budget 0

**The right answer:** each meteor keeps its frame and the three on each side, as all 500 do when the copy ends first. SPEC.md says that protected frames are never deleted, and that no frame is thinned before its following neighbors could be judged (rules 2 and 3 of NOTES.md). README.md asks only that frames arrive in order of time, and strace shows that these do.

**What it did:** in 9 of 30 runs, on ext4, it deleted one to five of those frames. In one run they were 5507, 5508, 5509 and 5511, which are four of the six neighbors of the meteor in 20200101T230340Z.pgm. No warning tells of the loss, and `events` afterward lists every meteor as protected, with "7 frames".

It's a race, so repeat it, and compare the files that are left with those in card/. `watch --budget 0` loses frames too: with `--every 1s`, it lost three when 40,000 frames were there and more came in order at 2,000 a second. I saw no loss at 1,000 a second in a smaller folder, or in 40 runs with a budget that could be met.

### For the owner to decide
README.md or NOTES.md allows each of these, but each could hurt a ranger. The frame numbers in 3 to 5 are those of the sky in the `--around` ticket.
1. **A fireball with a lasting train may be no event, whatever `--around` is.** On a sky of 20, eight cells jump to 170 and fade evenly over five minutes, at 20 s a frame. `thin --budget 0 --around 5m` finds no event, and deletes the fireball and its whole train. So it does when they're saturated for over three minutes. It's taken for a light that stays on, but it's the kind of clip that the ticket asked to keep.
2. **A 12-bit camera that declares a white of 65,535 never has an event** at the default threshold. A meteor of 4,095 on a sky of 300 was deleted, and the only sign was "0 events". So was a four-cell meteor of 200 on a light of 120, in 8 bits, which counts as twinkling.
3. **Following the advice for a damaged verdicts.bin can shrink a clip.** After `--around 2m`, I cut the file short, removed it as the warning suggests, and thinned without the option. Frames 14 to 16, 24 to 26 and 34 to 36 went. The warning doesn't mention spans.
4. **Taking a night away releases the part of its clips that's in the next folder.** With frames 22 on in a second night and `--around 2m`, removing the first night cost frames 23 to 26.
5. **A late or replaced frame can lose its meteor or its neighbors.** When frame 20 arrived after a pass, all six neighbors were already gone. A dull frame that was replaced by a meteor, with the same size and modification time, was deleted, though NOTES.md says that changed contents are judged again.
6. **A night that's a link, or is named 20200101, is ignored without a warning.** `thin --budget 1K` said "0 bytes of 1.0 KiB used" and exited with 0, so the disk could fill unnoticed.
7. **A ranger's own index.txt is overwritten,** in any folder that's named for a date, even one with no frames.
8. **Some nearly standard PGM files count as damaged, and are never thinned:** a P2 with no last newline, a P5 with one, and a header with a comment right after a number, as in `16 16# c`.

### What else I tried, and found right
- The edges of `--around`, `--budget` and `--gaps`, spans across folders, the years 0 and 9999, and a night copied under another date.
- 60 random skies with uneven times, thinned as their frames arrived: no clip was cut, and no gap was too wide.
- Odd and non-UTF-8 names. A pipe, a folder or a link in place of a frame, a mark or one of skythin's files.
- 150 kills at random moments, and kills in the middle of a save. `favorite`, `events` and `status` during a pass.
- 16 MiB frames (16 s and 933 MB for twelve, with a flash), 50,000 sightings passed from `events` to `dismiss` (1.4 s), and 300,000 frames at 25 a second with `--around 15m` (15 s).

I didn't try a full disk, a power cut, NFS or another user's files.
