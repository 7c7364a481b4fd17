# Notes

## Open questions
- **Should dull frames be thinned while the budget still has room?** The spec can be read either way. A deletion can't be undone, so nothing is deleted until the budget is exceeded, and then only as much as it needs.
- **What gives way when the budget and the gap limits disagree?** The budget, since the spec says "never" of the gaps. The watcher warns.
- **Is a sudden change of the whole sky an event?** The spec names streaks, but also "sudden changes". Lightning or a floodlight is protected as a streak is. A small light that comes on and stays on is not.
- **What does the camera write?** The spec doesn't say. README.md gives the names and the format that were chosen, and any other file is left alone.

## Rules that must always hold
1. A favorite is never deleted.
2. An event's frame and the frames around it are never deleted.
3. No frame is thinned before it and its following neighbors have been judged.
4. Thinning never opens a gap wider than the limit for that age.
5. A brief local streak is an event, and a gradual change such as moonrise is not.
6. After each pass the frames are within the budget, or else the watcher warns. It says so if favorites and protected frames alone exceed it.
7. The watcher deletes nothing but dull frames and its own files, and being stopped at any moment breaks none of these rules.
