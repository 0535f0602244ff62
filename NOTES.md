# Notes

## Open questions
None.

## Rules that must always hold
1. Every pair of touching tiles in a finished grid has matching sides.
2. A cell that I pinned never changes, even inside a repainted area.
3. A repaint never changes a cell outside the area that I chose.
4. I'm told of a contradiction only if no arrangement has both matching sides and joined networks. Running out of steps gives me a paused search instead.
5. A tile is only ever placed in a rotation that I allowed, and is never mirrored.
6. The same tiles and random numbers give me the same grid, however often I pause.
7. A grid that I save by `placements()`, `pins()` and `networks()` can be loaded by `Grid.of`, and has just the cells, pins and networks that it had.
8. In any finished grid, whether filled, repainted, loaded or cropped, I can get from any cell on one of its networks to any other.
9. Each cell of a crop holds just what it held in the grid, and is pinned just if it was.
10. The grid that I cropped is unchanged.

## Other rules
- A weight belongs to a tile. Its rotations share it evenly, so allowing more of them doesn't make it more common.
- A tile of weight 0 is only placed by a pin. So a contradiction says that there's no arrangement without such a tile in an open cell.
- A grid lists each pinned cell once, in reading order, whether the pin came from its fill, its loading or a repaint that led to it, or moved with its cell in a crop. A cell that a repaint merely left alone isn't a pin. Pins are optional when loading.
- A network is a set of side labels. A cell is on it if any side of its tile has one of them, even a side that faces the grid's edge, and whatever its arrow. Two touching cells are linked if the sides that touch have one, including up and down.
- A network is joined if each cell on it can reach every other through links, so one with a single cell or none is joined. Each is judged alone, over the whole grid, and pinned cells count like any others.
- A grid keeps its networks through every repaint, which may add more. It lists each once, in the order that they were first given. Networks are optional when loading, and a loaded grid has just those that I pass.
- A network is refused if it has no labels, or has one that no tile has, which the refusal names. A tile of weight 0 counts, and so does the label "" of a side that's left out.
- Loading refuses a grid in which a network isn't joined. It names the first such network, and the first cell on it, in reading order, that can't reach the first cell on it.
- Weights still guide the picks when there are networks. But a guess that cuts too many open cells off from a network is taken back and made again, so that the map isn't left nearly empty. Repeated retries take back more guesses, as dead ends do.
- At first, too many is more than the square root of the number of open cells. Each retry raises that for its network, by one and a 256th, so in the end any cut stands. Each fresh start begins again, with a share four times as large, until a retry doubles it. A cut that needs no guess always stands.
- If the guess that cuts off too many also gave the network its first cell, every guess is taken back. The next one then puts one of the network's tiles, by weight, in the first cell of the largest area that the network could reach, whatever the order. Cells outside that area don't count as cut off. After 16 such false starts, the network is left where it falls.
- A search with networks is stuck if it gets no further for as many steps as the grid has cells. It then starts afresh, up to 16 times. After the first fresh start, and every other one from there, it keeps the networks from leading off the grid wherever a cell has another choice. If that can't be done, it starts afresh again, and there's no contradiction.
- If pins and cells outside a repainted area bar every route between two such cells on a network, the contradiction comes quickly. So it does for a walled-off spot whose sides nothing fits, with networks as without. No limit is promised for other hard cases.
- Most constrained first is the default order, and the sweep is for those who ask.
- A spot is walled off when pins, cells outside a repainted area and the grid's edge part it from all the other open cells. The steps spent on ruling it out don't multiply with the ways to fill the rest. No limit is promised for a spot that isn't walled off, or that's slow to rule out even alone.
- A later version may give another grid for the same random numbers. To keep a grid, save it.
- The costs of a repaint and of a large jigsaw, as README.md gives them, are acceptable.
- The most constrained cell is the one with the fewest choices, counting each rotation, whatever their weights. A tie goes to the first in reading order.
- A step settles one cell, backs up, takes a guess back to retry it, starts afresh, moves on to another region or ends the search, so a run of no steps always pauses. Its time isn't fixed, since it may remove choices all over the grid.
- Backing up rules out every choice that shows the cell's neighbors the same labels as the guess did, and is on the same networks. So more pictures of a tile don't multiply the arrangements to try.
- After repeated dead ends, one step takes back many guesses, so a paused search may have fewer settled cells than it did earlier.
- Once a dead end finds half of the steps wasted, a search with several walled-off regions starts them again, one at a time and smallest first. The order then applies within a region. A filled region stays filled, and one that stalls starts again later with more steps. With networks, a turn only shows that its region can be filled, and once all have passed, the search starts again on the whole grid.
- One random number is used for each guess.
- A pin is refused if it's outside the grid, names an unknown tile or a rotation that isn't allowed, or disagrees with what its cell already has to hold. Pins that just don't fit their surroundings give a contradiction.
- A tile is refused if its name is repeated, its weight is negative or not finite, or it has no rotations. A rotation that's listed twice counts once, but rotations with the same labels stay distinct, since their pictures may differ.
- An area is refused if one of its cells is outside the grid. It may be empty, or list a cell twice.
- A repaint may give back the tiles that were there. It replaces any unpinned tile of weight 0 in its area.
- A crop is the part of a grid that's in a box, which is given by two opposite corners in any order, and includes both. The box may span layers and hang over the edge, but is refused if it has none of the grid's cells.
- A crop's cell with the least x, y and z becomes (0, 0, 0). Tiles keep their rotations, even those of weight 0, and any side may face the new edge. It has the grid's tiles, and its networks in the same order.
- A crop is refused if a network isn't joined within the box, since dropping the network would give me no warning. The refusal names the first such network, and the first cell on it in the box that can't reach the first one there. The cell is given by its place in the grid, since there's no crop to look it up in.
- Cropping takes no steps and no random numbers, and no longer than loading the whole grid does.
- A shape has at least one cell. Only memory limits its size in practice, or the number of tiles.
