// Times jigsaws, in which every join has a label of its own.

import collapse { Cell, Grid, Pin, Rotation, Search, Shape, Tile, Tileset }
import random
import /tests/support/jigsaw { in_place, name_of, tile_for }
import /tests/support/runs { run }

fn fill_in_time(title: Str, tiles: [Tile], shape: Shape, pins: [Pin]) -> Grid {
  began_at = Clock.monotonic()
  outcome = run(Search(Tileset(tiles), shape, pins), 1, 300_000)
  time = Clock.monotonic() - began_at
  Console.print("{title}: {time.ms()} ms")
  if time > 10s { panic("{title} took {time}") }
  :filled(grid) = outcome else panic("{title} wasn't filled")
  grid
}

fn solve(length: Int, pinned: [Cell]) {
  shape = Shape(length, length)
  title = "a jigsaw of {length}, pinned at {pinned.map(name_of)}"
  grid = fill_in_time(title, shape.cells().map(tile_for), shape, pinned.map(in_place))
  if grid.placements() != shape.cells().map(cell => in_place(cell).placement) {
    panic("{title} has a tile out of place")
  }
}

// Has about 10,000 turned tiles, in any order. They may turn, come in two pictures or have a plain
// rim, and any one of them may be pinned.
fn solve_random(seed: Int) {
  var rng = random.new(seed)
  (is_turned, pictures, is_plain) = (rng.chance(0.3), rng.between(1, 2), rng.chance(0.4))
  cell_count = 10_000 / pictures / if is_turned { 4 } else { 1 }
  width = rng.between(20, 150)
  shape = Shape(width, cell_count / width)

  var tiles = List<Tile>()
  for cell in shape.cells() {
    var tile = tile_for(cell)
    if is_turned { tile.rotations = Rotation.quarter_turns() }
    if is_plain and cell.y == 0 { tile.north = "" }
    if is_plain and cell.x == 0 { tile.west = "" }
    if is_plain and cell.y == shape.height - 1 { tile.south = "" }
    if is_plain and cell.x == shape.width - 1 { tile.east = "" }
    for picture in 1..pictures { tiles.push(Tile { ..tile, name: "{tile.name} {picture}" }) }
    tiles.push(tile)
  }

  rng.shuffle(edit tiles)
  pins = rng.sample(shape.cells(), rng.below(2)).map(in_place)
  _ = fill_in_time("jigsaw {seed}", tiles, shape, pins)
}

fn main() {
  solve(70, [])
  for at in [0, 50, 99] { solve(100, [Cell { x: at, y: at }]) }
  for seed in 0..16 { solve_random(seed) }
}
