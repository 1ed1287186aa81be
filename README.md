# Back in the Tent Bag

This is a folding puzzle for the terminal. You pick a hinge on a tent pole, and swing everything on one side of it a quarter turn, until all the poles lie inside the outline of the bag. If a tree, the cooler, the fence or a pole is anywhere in a swing's way, the swing is refused, and the blocking squares turn red.

Each level is made by unfolding a packed bag, and your move count is compared with that known route. The routes grow from 2 moves to 12, and the levels go on for ever at that size. Each level keeps your best packing: any without hints beats any with them, and then fewer moves win.

## Try level 1

You need Stet, and a terminal that shows UTF-8. A window of 80 by 24 fits every level. These commands build the game and start it on a new save, so any save of your own is left alone.

    stet build
    tmp/main --save "$(mktemp -d)/save"

```text
Back in the Tent Bag   Level 1, the backyard

▒▒▒▒▒▒▒▒▒▒▒▒▒▒▒▒▒▒▒▒▒▒▒▒▒▒▒▒▒▒  Moves        0
▒▒· · · · [==]· · · · · · · ▒▒  Known route  2
▒▒· · · · d · · · · · · · · ▒▒
▒▒· · · · ╭╌╌╌╌╌╌╌╌╌╮ · · · ▒▒  ←↑↓→  pick a hinge
▒▒· · · · ╎ · · · · ╎ · · · ▒▒  Tab   next hinge
▒▒· ╞═════●━●━━━━━┥ ╎ · · · ▒▒  Space other side
▒▒· · · /\╰╌╌╌╌╌╌╌╌╌╯ /\· · ▒▒  a     counterclockwise
▒▒· · · · │ · · · /\· · · · ▒▒  d     clockwise
▒▒· · · /\a · · · · · · · · ▒▒  u y   undo, redo
▒▒· · · · · · · · · · · · · ▒▒  h l   hint, level list
▒▒▒▒▒▒▒▒▒▒▒▒▒▒▒▒▒▒▒▒▒▒▒▒▒▒▒▒▒▒  n p   next, previous
                                r q   restart, quit

Fold every pole into the bag's outline.
Each corner and ● is a hinge.
```

The dashed box is the bag, `/\` is a tree and `[==]` is the cooler. The part of the pole that will swing is drawn in double lines. Two faint *landing lines*, marked a and d, show where those keys would put it.

Press **d**, **Tab** and **d**. The screen says "Packed in 2 moves, the same as the known route." Press q to quit.

## Playing

Run `tmp/main` to go on where you left off, or `tmp/main --level 7` to open another level. Capitals do the same as small letters.

| Key | What it does |
|-|-|
| Arrows | Pick a near hinge that way, favoring one straight ahead |
| Tab, Shift-Tab | Step through all the hinges |
| Space | Switch which side of the hinge swings |
| a, d | Swing counterclockwise or clockwise |
| u or Backspace | Undo a swing or a restart |
| y | Redo a swing |
| r | Restart the level. Your attempt is kept, and u brings it back until you swing again |
| h | Show a hint. That costs no moves, but marks the game as hinted |
| l | List the levels and your bests. Up and Down choose, Enter opens, and l or Esc goes back |
| n, p | Go to the next or the previous level. Enter also goes on from a packed bag |
| q | Quit |

## Your save

The game saves every level as you play, in `$XDG_STATE_HOME/tentbag/save`, or in `~/.local/state/tentbag/save` if that variable isn't set. `--save FILE` chooses another file. To start afresh, quit and remove the save.

The game won't start on a save that's damaged, unreadable or in use by another copy. If something else changes the save during play, even to a backup of your own, the game leaves that file alone, and can't save until you remove it.

If the game can't save, or a change has gone two seconds unwritten, the screen says "Not saved" and play goes on. This is what can be lost:

- Quitting waits for the disk. If the game still can't be saved, it says why and exits with 1, and the unwritten play is lost.
- **While "Not saved" shows, a kill or a closed terminal may lose all that's unwritten.**
- At other times, a kill loses at most the last two seconds. Closing the terminal loses nothing, unless the disk stalls for about 15 seconds, which costs the same as a kill.
- Swings that you've undone are never saved, so you can't redo them after quitting.

## What's proved

The compiler proves these rules for every action that finishes, which doesn't rule out a panic. Apart from the bag's outline, they don't cover the keys or the screen.

**Poles behave like real ones.** A pole stays in one piece, bends only at its hinges and keeps its lengths. It never lies on an obstacle, another pole or itself, and never leaves the campsite. A swing turns just the chosen side. It's refused exactly when something stands on a square that it sweeps, and the refusal has just those squares. The sweep includes every square that the middle of a moving square goes over. That's proved for a set of angles that come as close as you like to any angle.

**The score is fair.** A swing counts as one move, and a refused one moves nothing and isn't counted. There's a score exactly when every pole is inside the bag, and it gives the true difference from the known route. A level's best changes only when you pack the bag there, and never gets worse.

**You can take things back.** Undoing a swing, or a restart that dropped moves, puts the game back as it was. So does undoing any number of swings and redoing as many. Going to another level leaves every level's game, kept attempt and best as they were, and browsing the list changes nothing.

**Hints are honest.** A hint is the known route's next swing, which has room, or else the fewest moves to undo to get back to that route. It marks the game as hinted, and a swing from a hinted game is never redone into an unhinted one.

**A save gives your play back.** Resuming from one restores every level's game, kept attempt and best, and the level, hinge and side that you were on. The game overwrites only an empty file, the save that it last loaded or wrote, or one that it has tried to write since. It tells those by a 64-bit checksum just before each write, so it could miss a chance match, or a change in that last instant.

**The bag stays in view.** A landing line never hides the bag's outline, except by its letter. Painting them on the screen is only tested.

One more rule is checked each time that a level is made: every pole starts at least partly outside the bag, and the known route packs it with its last swing and no sooner. It's proved that no level gets past that check.

## What's only tested

- **The sweep** takes in no square that the pole doesn't touch, and misses none between the middles of its squares. Both are compared with trigonometry.
- **A level** is always found, and its poles fill the bag. Checksums of 17 levels check that a number keeps its level from one version to the next.
- **The keys, the screen and the list** are tested by pressing keys and reading the screen back, in windows of many sizes and with 16 colors.
- **Saving** is tested by running the whole program on a simulated machine, through signals, kills, power cuts, bad disks, second copies and changes to the save. That covers getting play into the file and loading it, finding out what a failed write left, "Not saved", and the limits on what can be lost.
- **The built program** is played on a pseudo-terminal, with games of up to 10,002 moves and 200 packed levels, and has to start within two seconds.

`stet prove` runs the proofs, and `stet test --scripts` runs the tests.

## The code

NOTES.md has the rules that must always hold, and the finer ones that this page leaves out. A file such as src/camp.tests has the tests of src/camp.stet.

| Where | What it has |
|-|-|
| src/grid, pole, camp | The geometry of a quarter turn, the poles, and the rules for a swing |
| src/proofs/grid | Why an arc has no gaps, and so can't slip past the fence |
| src/packing, level, scenery | Packing a bag, unfolding it, and placing the obstacles |
| src/game, best, progress | One attempt at a level, how packings compare, and all that a level remembers |
| src/picking | Which hinge and side an arrow or Tab picks |
| src/app, app/ | The state of play, and its actions: play, undo, levels, the list and resuming |
| src/keys, view | What each key does, and the layout of each screen |
| src/board, level_list, wording | Drawing the campsite and the list, and wording counts, hints, verdicts and refusals |
| src/save, save_file | A save's bytes, and its file and lock |
| src/outbox, autosave | The play that waits to be saved, the tasks that write it, and how long leaving waits |
| src/main | The command line, and running the view on the terminal |
| src/helpers.tests | Made-up campsites, and reading one back from a screen |
| src/screen_tests/ | Tests that press keys, by topic. Their helpers are in player.tests |
| src/saving_tests/ | Tests on a simulated machine, by topic. Their helpers are in machine.tests |
| test/run.stet | The test of the built program |
| proofs/, saved/ | What Stet records of its longest proofs and of the save's layout |
