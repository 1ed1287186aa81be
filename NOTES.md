# Notes

## Rules that must always hold
1. A pole never stretches, shrinks, comes apart or bends between its hinges.
2. Nothing swings through anything. A swing is refused if something is in the area that it sweeps, even when it would land clear, and it's never refused otherwise.
3. When my swing is refused, I'm shown just the squares that blocked it, nothing moves, and it isn't counted.
4. No two things are ever on the same square, and no pole leaves the campsite.
5. I win when every part of every pole is inside the bag's outline, and only then.
6. Every level starts unpacked, and can be packed in as many moves as its known route says.
7. My move count is the number of swings that I've made and not taken back.
8. Restarting a game that has moves and then undoing leaves my game exactly as it was before the restart.
9. A landing line never hides the bag's outline, except by its letter.
10. Quitting and starting again leaves every level's game, kept attempt and best as they were.
11. A level's best is the best packing that I've really made there, and nothing that I do makes it worse.
12. A save that can't be read is never changed.
13. Undoing any number of swings and then redoing as many leaves the poles and my move count as they were.
14. A swing that I made in a hinted game is never redone into an unhinted one.
15. If q exits with 0, the save holds every game, kept attempt and best as I left them.
16. A save that something else changed during play is never overwritten, unless it's empty.

## Other rules
These are the rules that neither SPEC.md nor README.md gives.

### Poles and levels
- A pole is a thin line through the middle of its squares, and a swing sweeps each square that the line passes over. A pole may not fold flat onto itself, so it doubles back by two hinges, into the next row.
- The bag lies flat and blocks nothing. Its outline is drawn on the squares around it, so a pole on the outline isn't inside.
- The poles fill the bag exactly, and any way of packing them wins. The known route may not be the shortest.
- Every level is open from the start, and its number gives the same level in every version. In levels 1 to 8 and 10, part of each pole starts where the known route leaves it. In the others, a pole may have to be walked to its place.

### Play
- A newly picked hinge is held by the side that has fewer squares in the bag. Only the level that I'm on remembers its held hinge and side, and any other opens at its first hinge.
- Once the bag is packed, swings are ignored until a move is undone. h shows no hint, and y leaves the verdict up.
- **Restart.** Neither r nor q asks first. r goes back to the first hinge. It keeps an attempt only if it drops moves. Each level keeps its own until it's brought back or a swing is made there, and nothing else loses it, not even a refused swing or a second r. u brings it back whole, with its count, hinted mark, held hinge and side and any verdict, and further undos take back its swings one by one.
- **Redo.** y makes the undone swings again, in the order that they were first made, and never redoes a restart. A redone swing is like any other, can set a best, and leaves its hinge and side held. Undone swings wait until I make a swing with a or d, press r with no moves made and no attempt kept, go to another level or quit. Nothing else loses them, not even a refused swing, or p on level 1. While an attempt is kept they wait behind it, until u brings it back. With nothing to redo, y says "There's nothing to redo." and changes nothing else.
- **Hints.** Any hint marks the game, even one that only says to undo. Undoing or redoing swings leaves the mark, and r always clears it.

### The screen
- The side that's held is yellow. Where a landing line crosses the bag's outline, that keeps its marks and takes the line's color. A line's letter is on its last free square, counting from the hinge, and a line with no free square has none. If both letters want one square, a has it, and d takes its own line's free square before that, if there is one.
- In the picture of a refused swing, only the blocking squares are red, even with 16 colors. The rest of the swept area is blue, and there are no letters.
- While an attempt is kept, the screen says that u brings it back whenever it has no refusal or hint to show, even below "There's nothing to redo."
- Move counts of 1,000 or more have commas. In a hinted game the count is followed by "with hints" in the verdict, and by "hinted" in the sidebar and the list.
- The verdict shows whole in any window that's large enough to play in. It may run into the margins, and its words on Enter and r are shortened only if it still wouldn't fit.
- If the window is too small for a level or the list, the screen says what size it needs, and takes no moves or choices. The list needs 54 by 17, and l opens it in any window.
- The list has levels 1 to 12, the one that I'm on, and every other with a best, moves or a kept attempt. A hinted mark alone is saved, but doesn't put a level in the list. Where a row is wider than 54 columns, each level's number has a line of its own.
- In the list, Up and Down stop at the ends, and only they, Enter, l, Esc and q do anything, apart from Ctrl-C, Ctrl-L and Ctrl-Z. Enter on the level that I'm on just goes back.

### Saving
- A missing or empty save starts afresh, and its folder is made if that's missing too. A start that's refused says why, names the file and exits with 1. An empty file beside the save, whose name ends in `.lock`, keeps a second copy off it.
- **"Not saved"** shows on every screen, with no key pressed, and keys still answer at once. A failed write is tried again several times a second. The warning goes once nothing is unwritten, or a write has been made on time.
- **Leaving.** q and Ctrl-C wait for the disk however long it takes. Meanwhile the screen takes no keys, but still says "Not saved" when that's due. After a signal or a closed terminal, the disk gets four and a half seconds. If what's unwritten was all less than two seconds old, it gets ten more once the terminal has been put back, and then the game gives up. Leaving unsaved says why, and exits with 1 or still ends by its signal. No way of leaving damages the save, not even a kill.
- **Changes from outside.** The game finds out that the save was changed, removed or emptied at my next change, or when I leave in any way short of a kill, even if I've done nothing since. One that was removed or emptied is then written again. A file with the same bytes as the game last left there hasn't changed, and the game's own failed or slow writes never count as a change. If a write fails and the file can't be read back either, both the old save and the new count as the game's own, until a later write works or can be read back.
- If the save's folder or lock is removed, the next write makes it again, and a second copy is then kept off as before. If the folder can't be made, or a second copy got there first, the save can't be written.
