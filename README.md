# Back in the Tent Bag

A folding puzzle for the terminal. Pick a hinge on a tent pole, and swing everything on one side of it a quarter turn, until all the poles lie inside the outline of the bag. A swing needs clear room all the way round. If a tree, the cooler, the fence or a pole is in its way, it's refused, and the blocking squares turn red.

Each level is made by unfolding a packed bag, and your move count is compared with that known route. The levels grow from 2 moves to 12, and go on for ever at that size.

## Playing

    stet build
    tmp/main               # starts at level 1
    tmp/main --level 7

It needs a terminal that shows UTF-8, and 80 by 24 fits every level.

| Key | What it does |
|-|-|
| Arrows | Pick the nearest hinge that way. Each corner and ● is a hinge |
| Tab, Shift-Tab | Step through all the hinges |
| Space | Switch which side swings. That side is yellow, in double lines |
| a, d | Swing counterclockwise or clockwise. Faint lines show where each would land |
| u or Backspace, r | Undo a swing, or restart the level |
| h | Show the known route's next swing |
| n, p | Go to the next or the previous level. Enter also goes on once the bag is packed |
| q | Quit |

To pack level 1, press d, Tab and d.

## What's proved

- A pole stays in one piece and bends only at its hinges. A swing turns just the chosen side of the chosen pole, and every segment keeps its length.
- No pole ever lies on an obstacle, on another pole or on itself.
- A swing is refused exactly when something stands on a square that it sweeps, and the refusal lists exactly those squares. Which squares an arc sweeps is tested against trigonometry. Of that, it's only proved that they include where it lands, and are the same on the way back.
- A swing counts as one move, a refused one changes nothing, and undoing one puts the game back as it was.
- There's a score exactly when every pole is wholly inside the bag, and it gives the true difference from the known route's length.

## What's checked or tested

Each level's known route is replayed as the level is made, to check that it packs the bag with its last swing and no sooner. That a level is always found is only tested. So are the fence keeping the poles in, the hints, the keys and all that's drawn, including the red squares.

## The code

| In src/ | What it has |
|-|-|
| grid, pole, camp | The geometry of a quarter turn, the poles, and the rules for a swing |
| packing, level, scenery | Packing a bag, unfolding it, and placing the obstacles |
| game, app | Moves, undo, score and hints, and the hinge that the player holds |
| board, view, main | Drawing the campsite, the screen and its keys, and the terminal |

test/run.stet plays the built program on a pseudo-terminal.
