# Reviews

## 2027-01-07, at 9767f2c

I found no bug in the puzzle, undo or redo. There are three in saving, and each needs something outside the game to touch the save during play.

### What I tried

All of it was on the built program, on a pseudo-terminal.

- About 12,000 random actions on levels 1 to 24, with restarts, hints and quits, against a model that reads only the screen. It traced each swing by trigonometry. It agreed on where 1,673 swings landed, the red squares of 2,167 refusals, 565 redos, and each count, mark and best.
- y with restarts, hints, the list, other levels, a packed bag, a kill, odd keys, and windows from 1 by 1 to 500 by 200.
- A game of 10,002 moves, all undone and redone, at 5 or 6 seconds each way. A start with 1,000 saved levels, which took under 2 seconds. The largest level number, and bad ones.
- Saves behind links, with odd names, and with HOME unset. A second copy, four signals, and a save that's cut short, replaced or removed during play.

### Bugs, worst first

Each begins with `tmp/main --save games/s` and no save.

1. **Quitting after the save was damaged or replaced loses the game, with no warning.**
   - Input: press d, Tab and d, and wait a second. In another terminal, run `truncate -s 9 games/s`, or copy another save over it. Wait two seconds, and press q.
   - Right answer: the file is left alone, and the game says that it isn't saved and exits with 1. NOTES.md says that if something else changes the save during play, the game is "Not saved", and that quitting unsaved says why and exits with 1.
   - What it did: it never said "Not saved", printed nothing, and exited with 0. The next start said "the save is damaged", or opened the other save without the best of 2. Pressing n before q does give the warning.
2. **A backup that's put back during play is overwritten, with no warning.**
   - Input: press d and q, and run `cp games/s backup`. Start again, press Tab and d, and wait a second. Run `cp backup games/s`, and press n and q.
   - Right answer: the file stays equal to the backup, and the game is "Not saved". NOTES.md says that a save which something else changes during play is left as it is.
   - What it did: it replaced the file and exited with 0. If the backup was put back with `mv`, it's gone.
3. **Once the save's folder is removed, the game stops saving for as long as it's missing.**
   - Input: press d, Tab and d, and wait a second. Run `rm -r games`. Press n, wait five seconds, and press p and q.
   - Right answer: n writes the save again. NOTES.md says "If it's removed or emptied, the next change writes it again", and a start makes a missing folder. Removing just the file does work that way.
   - What it did: it said "Not saved" to the end, and exited with 1 and "no such file or folder". The next start had no moves and no best. The player is warned, but can't mend it from inside the game.

### For the owner to decide

NOTES.md allows both of these, so they aren't counted as bugs.

- **Should r end the wait for undone swings?** This is the open question in NOTES.md. I packed level 12 by hints alone, and pressed u 12 times, r, and y 12 times. "Best 12 hinted" became "Best 12", and the list counted it as unhinted. That takes no memory of the route, works by holding down keys, and can't be taken back, since a best never gets worse.
- **Should q write a save that was removed during play?** Press d, Tab and d, wait a second, remove the save, and press q. It exits with 0 and writes nothing, so every game and best is gone. NOTES.md promises a write only at the next change, but also says that q loses nothing.

## 2027-01-07, at 435c1de

This one looked where the last didn't: at the levels, the terminal, and a slow or failing disk. I found one more bug in saving, which needs a disk that stalls, and none in the puzzle. The code hasn't changed, so the three above are still open.

### What I tried

The levels came from the generator, by a caller that isn't committed. The rest was on the built program, on a pseudo-terminal.

- Levels 1 to 90,000 and the 10,001 highest, against a model that sweeps the whole pole by trigonometry. Each was made within 14 ms, and its route had room and filled the bag exactly.
- A search of levels 1 to 6 and 9, which found no route shorter than the known one. I played six other routes that it found, and each won.
- The landing lines, their letters and the outline without color, for all 658 hinges and sides at the starts of levels 1 to 30.
- Ctrl-Z followed by fg, bg, a kill, a second copy or closing the terminal. Ignored hangups, stopped output, pipes in place of the terminal, other values of TERM, pastes, terminal replies, function keys, and keys typed behind q.
- 150 kills timed around a write, none of which damaged the save. Failing syncs, renames and locks, a limit on file size, and a lock file that's removed during play. Each write that couldn't be made showed "Not saved".
- A save from before redo was added, and odd values of HOME and XDG_STATE_HOME.
- 1,000 packed levels and a game of 10,000 moves in one save. A key took 7 ms and a start 3 seconds, at five times the levels that the two-second limit was set for.

I ran as root, so I didn't try files that the player may not read or write.

### Bugs

1. **While a write is stuck, the screen never says "Not saved", and closing the terminal loses all play since it stuck.**
   - Input: start `tmp/main --save games/s` with no save. In another terminal, stall its disk as a lost network drive would, with `strace -f -e trace=fsync -e inject=fsync:delay_enter=30s:when=1 -p PID`. Press d, Tab and d, wait ten seconds, and close the game's terminal. Start again once the game has ended.
   - Right answer: the screen says "Not saved" during those ten seconds, or else the packing is there at the next start. NOTES.md says "While the save can't be written, every screen says "Not saved"", that closing the terminal loses nothing, and that being killed loses at most the last two seconds.
   - What it did: it showed "Best 2" and no warning. The next start had 0 moves and no best. A kill lost the same. With every sync taking 6 seconds, closing the terminal straight after the packing lost it too, but with 4 seconds it didn't. q waits for the disk, and lost nothing.

### For the owner to decide

- **Should a relative XDG_STATE_HOME be ignored?** The XDG standard says so, but README.md doesn't promise it. With `XDG_STATE_HOME=state`, I packed level 1 and quit, and a start from another folder had no moves and no best. Each folder gets a save of its own.
- **Should SIGTERM end a game whose terminal has stopped taking output?** With output stopped during a swing, the game was still running ten seconds after SIGTERM or SIGHUP, though it allows itself five. Closing the terminal did end it, and nothing was lost.
