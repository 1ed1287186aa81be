# Notes

## Open questions
- **How long should a closed terminal wait for a stalled disk, if "Not saved" hasn't shown yet?** The ticket allows a loss only while it shows, but to rule one out the game would have to outlive its terminal for ever. It gives up after about 15 seconds, and then loses at most the last two seconds of play, as a kill would.

## Rules that must always hold
1. A pole never stretches, shrinks, comes apart or bends between its hinges.
2. Nothing swings through anything. A swing is refused if something is in the area that it sweeps, even when it would land clear, and it's never refused otherwise.
3. When my swing is refused, I'm shown just the squares that blocked it, nothing moves, and it isn't counted.
4. No two things are ever on the same square, and no pole leaves the campsite.
5. I win when every part of every pole is inside the bag's outline, and only then.
6. Every level starts unpacked, and can be packed in as many moves as its known route says.
7. My move count is the number of swings that I've made and not taken back.
8. Restarting a game that has moves and then undoing leaves my game exactly as it was before the restart.
9. A landing line never hides the bag's outline, except by its letter.
10. Quitting and starting again leaves every level's game, kept attempt and best as they were.
11. A level's best is the best packing that I've really made there, and nothing that I do makes it worse.
12. A save that can't be read is never changed.
13. Undoing any number of swings and then redoing as many leaves the poles and my move count as they were.
14. A swing that I made in a hinted game is never redone into an unhinted one.
15. If q exits with 0, the save holds every game, kept attempt and best as I left them.
16. A save that something else changed during play is never overwritten, unless it's empty.

## Other rules
- A pole is a thin line through the middle of its squares, and a swing sweeps each square that the line passes over.
- A pole may not fold flat onto itself. It doubles back by two hinges, into the next row.
- The bag lies flat and blocks nothing. Its outline is drawn on the squares around it, so a pole on the outline isn't inside. Where a landing line crosses the outline, that keeps its marks and takes the line's color.
- A landing line's letter is on its last free square, counting from the hinge, and a line with no free square has none. If both letters want one square, a has it, and d takes its own line's free square before that, if there is one. The picture of a refused swing has no letters.
- The poles fill the bag exactly, and any way of packing them wins. The known route may not be the shortest.
- A level's number always gives the same level, in every version. Every pole starts at least partly outside the bag.
- In levels 1 to 8 and 10, part of each pole starts where the known route leaves it. In the others, a pole may have to be walked to its place.
- Move counts of 1,000 or more have commas. The verdict shows whole in any window that's large enough to play in. It may run into the margins, and its words on Enter and r are shortened only if it still wouldn't fit.
- Once the bag is packed, swings are ignored until a move is undone.
- Neither r nor q asks first. When r drops one or more moves, the level keeps that attempt, and the screen says that u brings it back whenever it has no refusal or hint to show, even below "There's nothing to redo."
- Undo brings a kept attempt back whole: the poles, the count, the hinted mark, the hinge and side that were held, any verdict, and any undone swings that are still waiting. Further undos take back its swings one by one.
- Each level keeps its own attempt, until it's brought back or a swing is made on that level. Nothing else loses it, not even a refused swing or a second r.
- With no moves made, r goes back to the first hinge, clears the hinted mark and keeps no new attempt.
- y makes again the last swing that u took back, and then the others in the order that they were first made. It never redoes a restart. A redone swing is shown, counted and undone like any other, can pack the bag and set a best, and leaves its hinge and side held.
- Undone swings wait until I make a swing with a or d, press r with no moves made and no attempt kept, go to another level or quit, and they aren't saved. Nothing else loses them, not even a refused swing, or p on level 1.
- If r drops moves, the undone swings wait behind that attempt, even through a second r, and y has nothing to redo until u brings it back.
- With nothing to redo, y says "There's nothing to redo." and changes nothing else. On a packed bag the verdict stays instead.
- Hints and undo cost no moves. Off the known route, a hint gives the fewest moves to undo to get back to it.
- A game is hinted once h has shown any hint in it, even one that only says to undo. On a packed bag h shows none. Undoing or redoing swings leaves the mark, and r always clears it.
- A hinted game's verdict has "with hints" after its count. In the sidebar and the list, "hinted" follows the count.
- Any unhinted packing beats any hinted one, and between two of the same kind, fewer moves win.
- A newly picked hinge is held by the side that has fewer squares in the bag.
- On the campsite, only the squares that block a swing are red, even with 16 colors. The rest of the swept area is blue.
- Every level is open from the start.
- Only the level that I'm on remembers its held hinge and side. Any other opens at its first hinge.
- If the window is too small for a level or the list, the screen says what size it needs, and takes no moves or choices. The list needs 54 by 17, and l opens it in any window.
- The list has levels 1 to 12, the one that I'm on, and every other with a best, moves or a kept attempt. A hinted mark alone is saved, but doesn't put a level in the list.
- In the list, Up and Down stop at the ends, and only they, Enter, l, Esc and q do anything, apart from Ctrl-C, Ctrl-L and Ctrl-Z. Enter on the level that I'm on just goes back. Where a row is wider than 54 columns, each level's number has a line of its own.
- q and Ctrl-C lose nothing, and wait for the disk however long it takes. Meanwhile the screen takes no keys, but still says "Not saved" when that's due.
- A kill or a closed terminal may lose what's unwritten while "Not saved" shows. Otherwise a kill loses at most the last two seconds, and a closed terminal nothing, if the disk answers in time. Neither ever damages the save.
- After a signal or a closed terminal, the disk gets four and a half seconds. If what's unwritten was all less than two seconds old, it gets ten more, once the terminal has been put back.
- Once any change has gone two seconds unwritten, every screen says "Not saved", with no key pressed, and keys still answer at once. That goes once nothing is unwritten, or a write has been made on time.
- A start exits with 1, naming the file, if the save is damaged or unreadable, or another copy is playing on it. A missing or empty save starts afresh, and its folder is made if that's missing too.
- While the save can't be written, every screen says "Not saved", and it's tried again several times a second. Quitting unsaved says why and exits with 1, also by Ctrl-C. After a signal it says why, and still ends by that signal.
- If something else changes the save during play, it's left as it is, and the game is "Not saved". If it's removed or emptied, it's written again. The game finds out at my next change, or when I leave in any way short of a kill, even if I've done nothing since.
- If the save's folder or lock is removed, the next write makes it again, as a start does, and a second copy is then kept off as before. If the folder can't be made, or a second copy got there first, the game is "Not saved" and keeps trying.
- An earlier save of my own that's put back is a change like any other. A file with the same bytes as the game last left there hasn't changed, and the game's own failed or slow writes never count as a change. If a write fails and the file can't be read back either, both the old save and the new count as the game's own, until a later write works or can be read back.
