// Times jigsaws, in which every join has a label of its own.

import collapse { Cell, Grid, Pin, Placement, Search, Shape, Tile, Tileset }
import random

fn name_of(cell: Cell) -> Text { "{cell.x},{cell.y}" }

// Returns a tile for each cell, in reading order.
fn cut_up(shape: Shape) -> List<Tile> {
  shape.cells().map(cell => Tile {
    name: name_of(cell),
    north: "h{name_of(cell)}",
    south: "h{name_of(cell.beside(:south))}",
    west: "v{name_of(cell)}",
    east: "v{name_of(cell.beside(:east))}",
  })
}

fn in_place(cell: Cell) -> Pin { Pin { cell, placement: Placement { tile: name_of(cell) } } }

fn fill_in_time(title: Str, tiles: [Tile], shape: Shape, pins: [Pin]) -> Grid {
  var rng = random.new(1)
  start = Clock.monotonic()
  outcome = Search(Tileset(tiles), shape, pins).run(300_000, () => rng.next())
  time = Clock.monotonic() - start
  Console.print("{title}: {time.ms()} ms")
  if time > 10s { panic("{title} took {time}") }
  :filled(grid) = outcome else panic("{title} wasn't filled")
  grid
}

fn solve(length: Int, pinned: [Cell]) {
  shape = Shape(length, length)
  title = "a jigsaw of {length}, pinned at {pinned.map(name_of)}"
  grid = fill_in_time(title, cut_up(shape), shape, pinned.map(in_place))
  if grid.placements() != shape.cells().map(cell => in_place(cell).placement) {
    panic("{title} has a tile out of place")
  }
}

fn main() {
  solve(70, [])
  for at in [0, 50, 99] { solve(100, [Cell { x: at, y: at }]) }
}
