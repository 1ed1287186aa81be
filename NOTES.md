# Notes

## Open questions
- **How thick is a pole?** The spec doesn't say. Here it's a thin line through the middle of its squares, and a swing sweeps each square that the line passes over. A pole as wide as a square could never be laid beside another.
- **May a pole fold flat onto itself?** Here it may not, since "anything" in the swept area refuses a swing. A pole doubles back by two hinges, into the next row.
- **Should r and q ask first?** The spec doesn't say. Here r drops a level's moves and q drops every level's, at once and for good, and q is next to the swing key a. They could ask for a second press, or a restart could be undone.

## Rules that must always hold
1. A pole never stretches, shrinks, comes apart or bends between its hinges.
2. Nothing swings through anything. A swing is refused if something is in the area that it sweeps, even when it would land clear, and it's never refused otherwise.
3. When my swing is refused, I'm shown just the squares that blocked it, nothing moves, and it isn't counted.
4. No two things are ever on the same square, and no pole leaves the campsite.
5. I win when every part of every pole is inside the bag's outline, and only then.
6. Every level starts unpacked, and can be packed in as many moves as its known route says.
7. My move count is the number of swings that I've made and not taken back.

## Other rules
- The bag lies flat and blocks nothing. Its outline is drawn on the squares around it, so a pole on the outline isn't inside.
- The poles fill the bag exactly, and any way of packing them wins. The known route may not be the shortest.
- A level's number always gives the same level, in every version. Every pole starts at least partly outside the bag.
- In levels 1 to 8 and 10, part of each pole starts where the known route leaves it. In the others, a pole may have to be walked to its place.
- Once the bag is packed, swings are ignored until a move is undone.
- Hints and undo cost nothing. Off the known route, a hint gives the fewest moves to undo to get back to it.
- A newly picked hinge is held by the side that has fewer squares in the bag.
- On the campsite, only the squares that block a swing are red, even with 16 colors. The rest of the swept area is blue.
- Every level is open from the start. One that you leave keeps its moves until you quit, and nothing is saved.
- If the window is too small for a level, the screen says what size it needs, and takes no moves.
