# Notes

## Open questions
- **Does a weight belong to a tile, or to each of its rotations?** To the tile. Its rotations share the weight evenly, so allowing more of them doesn't make it more common.
- **What does a weight of 0 mean?** The search never places that tile, but it can be pinned. So a contradiction says that there's no arrangement without such a tile in an open cell.
- **Does a pin outlast a repaint?** Yes. A grid remembers its pins, and they hold inside a repainted area too.
- **May the search settle cells in another order?** Only if the caller asks. The spec wants large arrangements, and its order stalls on some, so `order: :sweep` is offered beside it.
- **How soon must a contradiction be found?** No limit is promised. A walled 3 × 3 room that dominoes can't cover, in a 10 × 10 grid, can still be paused after a million steps in either order. The alternative is to track which guesses caused each dead end, and jump back past the rest.
- **Should a saved grid carry its pins?** It doesn't. The caller saves them and passes them to `Grid.of`, or else a later repaint can change those cells. The alternative is a `grid.pins()`, with the pins required in `Grid.of`.
- **Must the same random numbers give the same grid in later versions?** No, since that would forbid any change to the search. To keep a grid, save its placements.

## Rules that must always hold
1. Every pair of touching tiles in a finished grid has matching sides.
2. A cell that I pinned never changes.
3. A repaint never changes a cell outside the area that I chose.
4. I'm told of a contradiction only if no arrangement exists. Running out of steps gives me a paused search instead.
5. A tile is only ever placed in a rotation that I allowed, and is never mirrored.
6. The same tiles and random numbers give me the same grid, however often I pause.
7. A grid that I save by `placements()` can be loaded by `Grid.of`, and every cell is as it was.

## Other rules
- The most constrained cell is the one with the fewest choices, counting each rotation, whatever their weights. A tie goes to the first in reading order.
- A step settles one cell, backs up or ends the search, so a run of no steps always pauses. Its time isn't fixed, since it may remove choices all over the grid.
- Backing up rules out every choice that shows the cell's neighbors the same labels as the guess did. So more pictures of a tile don't multiply the arrangements to try.
- After repeated dead ends, one step takes back many guesses, so a paused search may have fewer settled cells than it did earlier.
- One random number is used for each guess.
- A pin is refused if it's outside the grid, names an unknown tile or a rotation that isn't allowed, or disagrees with what its cell already has to hold. Pins that just don't fit their surroundings give a contradiction.
- A tile is refused if its name is repeated, its weight is negative or not finite, or it has no rotations. A rotation that's listed twice counts once, but rotations with the same labels stay distinct, since their pictures may differ.
- An area is refused if one of its cells is outside the grid. It may be empty, or list a cell twice.
- A repaint may give back the tiles that were there. It replaces any unpinned tile of weight 0 in its area.
- A shape has at least one cell. Only memory limits its size in practice, or the number of tiles.
