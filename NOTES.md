# Notes

## Open questions
None.

## Rules that must always hold
1. Every pair of touching tiles in a finished grid has matching sides.
2. A cell that I pinned never changes, even inside a repainted area, and nor does a cell outside that area.
3. I'm told of a contradiction only if no arrangement has both matching sides and joined networks. Running out of steps gives me a paused search instead.
4. A tile is only ever placed in a rotation that I allowed, and is never mirrored.
5. The same tiles and random numbers give me the same grid, however often I pause.
6. A grid that I save by `placements()`, `pins()` and `networks()` can be loaded by `Grid.of`, and has just the cells, pins and networks that it had.
7. In any finished grid, whether filled, repainted, loaded or cropped, I can get from any cell on one of its networks to any other.
8. Each cell of a crop holds just what it held in the grid, and is pinned just if it was. The grid that I cropped is unchanged.

## Other rules
### What's accepted
- A tile is refused if its name is repeated, its weight is negative or not finite, or it has no rotations. A rotation that's listed twice counts once, but rotations with the same labels stay distinct, since their pictures may differ.
- A shape has at least one cell. Only memory limits its size in practice, or the number of tiles.
- A pin is refused if it's outside the grid, names an unknown tile or a rotation that isn't allowed, or disagrees with what its cell already has to hold. Pins that just don't fit their surroundings give a contradiction.
- An area is refused if one of its cells is outside the grid. It may be empty, or list a cell twice, and a repaint may give back the tiles that were there.
- A network is refused if it has no labels, or has one that no tile has, which the refusal names. A tile of weight 0 counts, and so does the label "" of a side that's left out.
- A side is on a network whatever its arrow. Links run up and down too, and pinned cells count like any others.
- If loading or cropping finds several networks that aren't joined, it names the first. The cell that it names is the first on that network, in reading order, that can't reach the very first.

### How a search goes
- A step settles one cell, backs up, takes a guess back to retry it, starts afresh, moves on to another region or ends the search, so a run of no steps always pauses. Each guess uses one random number.
- The most constrained cell is the one with the fewest choices, counting each rotation, whatever their weights. A tie goes to the first in reading order.
- Backing up rules out every choice that shows the cell's neighbors the same labels as the guess did, and is on the same networks.
- After repeated dead ends or retries, one step takes back many guesses, so a paused search may have fewer settled cells than it did earlier.
- Walled-off regions begin to take turns once a dead end finds half of the steps wasted. They start again, smallest first, and the order then applies within a region. A filled region stays filled, and one that stalls starts again later with more steps. With networks, a turn only shows that its region can be filled, and once all have passed, the search starts again on the whole grid.
- Each retry raises the number of cells that a guess may cut off from that network, by one and a 256th. Each fresh start begins again, with a share four times as large, until a retry doubles it. A cut that needs no guess always stands.
- When a search begins again in a network's largest area, it puts one of the network's tiles, by weight, in that area's first cell, whatever the order. Cells outside that area don't count as cut off. Once those retries are used up, the network is left where it falls.
- The attempts that keep networks from leading off the grid follow the first fresh start, and every other one from there. They only do so where a cell has another choice. One that runs out of choices starts afresh again, and gives no contradiction.
