# Back in the Tent Bag

A folding puzzle for the terminal. Pick a hinge on a tent pole, and swing everything on one side of it a quarter turn, until all the poles lie inside the outline of the bag. A swing needs clear room all the way round. If a tree, the cooler, the fence or a pole is in its way, it's refused, and the blocking squares turn red.

Each level is made by unfolding a packed bag, and your move count is compared with that known route. The levels grow from 2 moves to 12, and go on for ever at that size. Each level keeps your best packing: any without hints beats any with them, and then fewer moves win.

## Playing

    stet build
    tmp/main               # goes on where you left off
    tmp/main --level 7
    tmp/main --save FILE   # uses this save, and not the usual one

It needs a terminal that shows UTF-8, and 80 by 24 fits every level.

| Key | What it does |
|-|-|
| Arrows | Pick a near hinge that way, favoring one straight ahead. Each corner and ● is a hinge |
| Tab, Shift-Tab | Step through all the hinges |
| Space | Switch which side swings. That side is yellow, in double lines |
| a, d | Swing counterclockwise or clockwise. Faint lines, marked a and d, show where each would land |
| u or Backspace | Undo a swing or a restart |
| y | Redo a swing that u took back. Undone swings wait until you swing with a or d, restart with no moves made, go to another level or quit |
| r | Restart the level. Until you swing again, u brings the whole attempt back |
| h | Show the known route's next swing. That costs no moves, but the game is hinted until r begins another |
| l | List the levels, with your bests. Up and Down choose one, Enter opens it, and l or Esc goes back |
| n, p | Go to the next or the previous level. Enter also goes on once the bag is packed |
| q | Quit |

Capitals do the same as small letters. To pack level 1, press d, Tab and d.

## Your save

The game saves itself as you play, in `$XDG_STATE_HOME/tentbag/save`, or `~/.local/state/tentbag/save` if that variable isn't set. It has each level's swings, hinted mark, kept attempt and best, and the level that you're on, with its held hinge and side. Undone swings aren't saved. To start afresh, quit and remove it. An empty file beside it, whose name ends in `.lock`, keeps a second copy of the game off it.

If the save is damaged or unreadable, or another copy is playing on it, the game says which and exits with 1, and the save stays as it is. If it can't be written, play goes on, and the screen says "Not saved" until it has been. Quitting before then says why, and exits with 1.

The game looks at the save at each change, and once more when you leave. If it has been removed or emptied, it's written again, and its folder is made again if that's gone too. If something else has changed it, even to a backup of your own, it's left alone, and the game is "Not saved" until you remove that file.

If the disk stalls, keys still answer, and the screen says "Not saved" from when a change has gone two seconds unwritten until saving has caught up. q waits for the disk. **A kill or a closed terminal may lose what's unwritten while "Not saved" shows.** At other times a kill loses at most the last two seconds. Closing the terminal then loses nothing, unless the disk stalls for about 15 seconds, which costs the same as a kill.

## What's proved

- A pole stays in one piece and bends only at its hinges. A swing turns just the chosen side of the chosen pole, and every segment keeps its length.
- No pole ever lies on an obstacle, on another pole or on itself, and none leaves the campsite.
- A swing is refused exactly when something stands on a square that it sweeps. The refusal has just those squares, and is always for the part that's held, as the poles lie now.
- The swept squares include every one that the middle of a moving square goes over. That's proved for the angles of right triangles with whole-number sides, which come as close as you like to any angle.
- A swing counts as one move, a refused one changes nothing, and undoing one puts the game back as it was. The counted moves always lead from the level's start to where the poles lie now.
- Undoing any number of swings and then redoing as many leaves the game exactly as it was, with its poles and its move count.
- A redo makes the last swing that was undone, which always has room. It counts as one move, and its hinge and side are then held. With nothing to redo, or while a restarted attempt is kept, it changes nothing but the message. On a packed bag it changes nothing at all.
- Undone swings wait until a new swing is made, you go to another level, or you restart with no moves made and no attempt kept. Nothing else in play loses them. That they're gone after a quit is only tested.
- Restarting a game that has moves and then undoing leaves it exactly as it was, with the same hinge and side held. Each level keeps that attempt until it's brought back or a swing is made there, and nothing else loses it.
- Picking a hinge or a side, or asking for a hint, moves nothing. New swings are ignored while the bag is packed, and going to another level leaves every level's game, kept attempt and best as they were.
- There's a score exactly when every pole is wholly inside the bag, and it gives the true difference from the known route's length.
- On the known route, a hint is its next swing, which has room. Off it, a hint is the fewest moves to undo to get back.
- Asking for a hint marks the game as hinted, unless the bag is packed. Swinging, undoing and redoing leave the mark, a restart clears it, and an attempt that's brought back has the one that it had. A swing that was made in a hinted game is never redone into an unhinted one.
- A level's best changes only when a swing, new or redone, packs the bag there. It's then the better of that packing and the old best, so it never gets worse.
- Resuming from a save gives back every level's game, kept attempt and best, and puts you on the same level, with the same hinge and side held. Getting your latest play into the file, checking that it's still there when you leave, and loading that file at a start, are only tested.
- The game overwrites only an empty file, or the save that it last loaded or wrote, or one that it has tried to write since. So it leaves alone a damaged save, and a backup that you put back during play. That it finds out which of them a failed write has left is only tested. It checks the file by a 64-bit checksum just before each write, so it could miss a chance match, or a change in that last instant.
- Opening the list, moving in it and going back change nothing else.
- The lines that show where a swing would land never hide the bag's outline, except by their letters a and d. Nor does the picture of a refused swing. The outline's own marks, and painting them on the screen, are only tested.

Apart from that last one, the proofs end at the game's state, the actions on it and its save, so they don't cover the keys or the screen. They're about actions that finish, and don't rule out a panic.

## What's checked as it runs

Every level starts with each pole at least partly outside the bag, and its known route packs it with the last swing and no sooner. Both are checked each time that a level is made, and it's proved that no level gets past those checks. If a pole stays in the bag, the generator tries again, and if the route fails, it panics.

## What's only tested

- **The sweep.** That an arc takes in no square that it doesn't touch is tested against trigonometry. So is that the pole between the middles of two squares sweeps nothing more.
- **The levels.** That one is always found, that its poles fill the bag, and that in the early levels they start partly in place. Levels 1 to 14 and three later ones are pinned by checksums, so that a number keeps its level from one version to the next.
- **The screen.** The tests read it back, and compare it with the game: the red squares and the words for them, the swept area, the bag and its outline, the poles and hinges, the landing lines' letters, a swing as it passes, the count, the score, the best, the hints and their mark, the offer to undo a restart, a redone swing, "There's nothing to redo." and "Not saved". They check that the verdict shows whole in windows from the smallest up, for games of up to 10,002 moves. They also reduce it to 16 colors, and check that only blockers are red and that nothing vanishes into its background.
- **The list.** Which levels it has, what its rows and heading say, its scrolling, and that it fits 54 by 17.
- **Saving.** The real program is run on a simulated machine through quits, signals, kills, power cuts, a full, failing or stalled disk, a damaged save and a second copy. Drawn sittings remove, empty, cut or replace the save, put backups back or remove its folder, and then leave in each way. Others stall the disk, and check "Not saved" against what the file holds. A sample save is found to be damaged if it's cut anywhere, or has any one byte changed.
- **The keys,** including which hinge and side they pick, their capitals, the ways that common terminals send them, and a window that's too small.

## The code

| In src/ | What it has |
|-|-|
| grid, pole, camp | The geometry of a quarter turn, the poles, and the rules for a swing |
| proofs/grid | Why an arc has no gaps, and so can't slip past the fence |
| packing, level, scenery | Packing a bag, unfolding it, and placing the obstacles |
| game, best, app | Moves, undo, score, hints and bests, the hinge that the player holds, the swings that wait to be redone, and the attempt that a restart keeps |
| save, save_file, autosave | A save's bytes, its file and lock, and the tasks that write it and warn when that's late |
| board, level_list, view, main | Drawing the campsite and the list, the screen and its keys, and the terminal |

src/saving.tests has the runs on a simulated machine. test/run.stet plays the built program on a pseudo-terminal, with saves in a temporary folder. It kills it, closes its terminal, removes its save's folder, and checks that it starts within two seconds with 200 levels packed or a game of 10,002 moves. It also undoes and redoes a whole game of 2,012 moves.
