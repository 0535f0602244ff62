# Notes

## Open questions
- **Does a weight belong to a tile, or to each of its rotations?** To the tile. Its rotations share the weight evenly, so allowing more of them doesn't make it more common.
- **What does a weight of 0 mean?** The search never places that tile, but it can be pinned. So a contradiction says that there's no arrangement without such a tile in an open cell.
- **Does a pin outlast a repaint?** Yes. A grid remembers its pins, and they hold inside a repainted area too.

## Rules that must always hold
1. Every pair of touching tiles in a finished grid has matching sides.
2. A cell that I pinned never changes.
3. A repaint never changes a cell outside the area that I chose.
4. I'm told of a contradiction only if no arrangement exists. Running out of steps gives me a paused search instead.
5. A tile is only ever placed in a rotation that I allowed.
6. The same tiles and random numbers give me the same grid, however often I pause.
