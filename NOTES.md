# Notes

## Rules that must always hold
1. A favorite is never deleted, and nor is a frame in the span of a protected event. This holds whichever other events are dismissed, and however fast frames arrive, so long as it's in order of time.
2. An event loses its protection only because a ranger dismissed that very event after it was found. Once `restore` returns, no frame in its span is deleted, even by a pass that's under way. A damaged or unreadable record of dismissals releases no frame.
3. No frame is thinned before it and its following neighbors have been judged, and so has every frame within the pass's `--around` of it, on either side.
4. Thinning never opens a gap wider than the limit for that age, even among the frames of dismissed events. When the budget and the gap limits disagree, the budget gives way.
5. A brief local streak, which stays in one place for at most three frames, is an event, whatever brightens beside it afterward, unless it's only twinkling, as README.md defines that, or a light beside it dims in that very frame. Twinkling alone never makes a streak, and a gradual change such as moonrise is no event. The rule has two limits, since these streaks look just like a slowly drifting star, and so are no events:
   - A moving streak of up to four cells, each of which glows for three frames.
   - A streak in a night's first frame, beside a light that then spreads away from it.
6. After each pass the frames are within the budget, or else the watcher warns. It says so if favorites and protected frames alone exceed it, and otherwise gives the first of README.md's three causes that applies.
7. The watcher deletes nothing but dull frames and its own files. A dismissed event's frame counts as dull.
8. An event's span reaches at least `--around` to each side of its frame, as that was set for the pass that found it, and covers those of its six neighbors that are at most 15 minutes away. No later setting changes a saved span.
9. Trouble with one night never keeps a favorite in another from being marked or unmarked.
10. Stopping the watcher at any moment breaks none of these rules, and what `dismiss` and `restore` did survives a kill or a power cut.

## Other rules

### Reading frames
- A frame is finished once it's a whole picture and nobody has it open for writing. Where Linux can't tell that, as for another user's file, it has to be unchanged for 10 s. One that arrives while a pass is reading the folders counts as unfinished until the next pass.
- A frame that's unfinished, unreadable or damaged is kept, and so are the three on each side, and any within `--around` of it or of a neighbor that it keeps from being judged. Removing it by hand releases them.
- Two frames of the same time, as when a night is copied under another date, are both kept, with up to five on each side, and any within `--around` of those that aren't judged. Neither is judged until the other is removed.
- Symbolic links below the sky folder aren't followed.

### Judging
- Frames are compared only if they have the same shape. A frame with nothing to compare it with is kept for good.
- A night's last three frames are judged once later frames exist and they've been on the disk for 15 minutes. So its last six wait for the next night, and so do those within `--around` of the last three.
- A verdict is final, whatever the later settings, unless the frame's contents are seen to change. An event protects its span even after its own frame is removed.
- An event that's found afresh takes the place of an earlier one with the same frame, kind and span. If the kind or the span differs, both are listed, and the earlier one stays as it was.
- An event's span reaches no further than rule 8 needs. Raising `--around` can't bring frames back, so the next event's span may begin with frames already thinned.

### Streaks and other lights
- A streak is taken for a lamp that comes on and stays on if something about as bright covers its own cells from the very next frame on, as a cloud may. One or two frames of lightning don't hide it, but three may.
- A moving streak whose parts each glow for three frames may be an event only until its tail dims, and then it takes `--around` to keep the rest. If it moves by fewer than `--streak-cells` cells a frame, it takes all six neighbors.
- A streak is missed if a saturated or dimming star on it leaves no piece of `--streak-cells` cells. So it is if a star that dims beside it does, unless the streak is over four cells long, has all six neighbors, and has a cell left that more than doubles.
- A cell that brightens beside a light is no part of a streak if that light has only moved. That is, it's dimmer than usual, by more than the threshold and by over half as much, and it has dimmed in the same frame, by more than the threshold or by over half as much. For a cell that stays bright for two or three frames, it may have dimmed in the frame that the cell came on. Stars that twinkle by more than the threshold can hide a streak in that way. A light that shakes is taken for a streak if it's over 16 cells wide or runs off the frame.
- A drifting star or moon may make a night's first or last frame an event. At half a cell a frame or more it may make others, as when it enters the frame.
- Twinkling cells count toward a sudden change, which takes over a quarter of the frame's cells. Stars that touch and brighten together are one patch, so they're a streak if it's over four cells across.
- Brightness is scaled to 65,535 and rounded down before it's compared. So where a camera's white doesn't divide that, as 4,095 doesn't, a light that exactly doubles may be a streak.

### A night's first and last frames
- In a night's first frame nothing can be seen to dim. There a light has moved if it already touches the cell, and its far side brightens as the cell goes dark.
- A streak that's already there in a night's first frame, or still there in its last, is brief for only two frames, since it may have lasted longer. With just one neighbor in reach on each side, it's brief for only one.
- If the whole sky fades steadily from a night's first frame, or brightens steadily up to its last, a streak in that frame has to be brighter by two frames' worth of that change. It takes two neighbors to show such a trend.

### Thinning
- Ages are by this machine's clock. A frame that's dated in the future isn't thinned.
- A gap that's already wider than the limit, such as the day between two nights, is never widened.
- Thinning can't bring frames back to space them better, so the gaps may be as little as half the limit when the watcher warns that no more may go.
- A night's folder is removed once it has lost all its frames, if it's over two days old and has no protected events and nobody else's files.

### The budget and its warnings
- The budget can be exceeded between passes, by what the camera has written since the last one.
- Each cause of an unmet budget is tried by itself. If it would take removing both the other files and the frames that can't be judged, the warning names the gap limits.
- A link or a subfolder in a night is an other file, for the room that it takes itself. A favorite mark is none, even if it has contents or its frame is gone.
- Frames that are unfinished, unreadable, of the same time or waiting aren't blamed as frames that can't be judged. Nor are those of a night whose verdicts.bin is damaged or unreadable, since they aren't looked at.

### Faults
- A night whose verdicts.bin is damaged, or that can't be written to, isn't thinned, and gets a warning. While its verdicts.bin can't be read, its events may have any span, so whatever `--around` now is, other nights keep their frames within 15 minutes of one that it has or that its index names. If its verdicts.bin can't be read and it has no frames left, the nights before and after it aren't thinned either, since its events may protect their frames. If a night can't even be listed, nothing is thinned until it can.
- If a night's dismissed.bin is damaged or unreadable, passes warn, protect all its events and still thin its dull frames. `events` leaves the night out, and a `dismiss` or `restore` of its events fails. Removing the file restores them all.
- On a full disk, thinning goes ahead before the verdicts can be saved, but not in a night whose frames can't be synced. An event that was never saved is found again by the next run, with that run's `--around`.
- A night that goes while a command is reading the nights is no failure.

### The rangers' commands
- `favorite`, `unfavorite`, `dismiss` and `restore` go by a frame's name, in every night that has it, even if they're given a path.
- `favorite` and `unfavorite` wait for a locked night only if it has the frame, and do the others meanwhile.
- Either end of a range may be a path. A range that runs backward, a path to a night's folder and any other text match no event.
- `dismiss` and `restore` skip a night whose verdicts.bin is damaged or unreadable, with a warning. That gives exit code 1 only if it leaves a name unmatched, or an event dismissed that was to be restored.
- `dismiss` and `restore` change one night at a time, so a kill may leave some nights done. On a full disk they fail, unless they leave the night with nothing dismissed. The index shows what they did after the next pass.

### The watcher
- The watcher gives a warning when it first applies, and again each hour. On a disk that reports no changes, such as NFS, it sees new frames by their folder's time, but may take that hour to see that one was rewritten. So it does, with a warning, while Linux has no inotify watch to give it.
- The watcher ends, as other tools do, if it prints to a pipe whose reader has gone. It goes on if its log's disk is full.
- Only one `watch` or `thin` runs in a sky folder at a time. The watcher exits with 1 if that folder is moved or removed, or its path comes to lead elsewhere.
