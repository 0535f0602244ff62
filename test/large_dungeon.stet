// Fills a joined dungeon of a million cells, loads it, crops it, and repaints part of it. Then a
// repaint that walls off the exit has to be ruled out at once.

import collapse { Cell, Grid, Network, Pin, Placement, Rotation, Search, Shape, Tile, Tileset }
import random

fn fill(take search: Search, edit rng: random.Rng) -> Grid {
  :filled(grid) = search.run(2_000_000, () => rng.next()) else panic("the grid wasn't filled")
  grid
}

fn main() {
  (way, rotations) = ("corridor", Rotation.quarter_turns())
  tileset = Tileset([
    Tile { name: "rock", weight: 6.0, rotations },
    Tile { name: "straight", north: way, south: way, weight: 3.0, rotations },
    Tile { name: "bend", north: way, east: way, weight: 2.0, rotations },
    Tile { name: "fork", north: way, east: way, south: way, weight: 0.5, rotations },
    Tile { name: "end", north: way, weight: 0.3, rotations },
  ])

  shape = Shape(1000, 1000)
  pins = [Cell { x: 1, y: 1 }, Cell { x: 998, y: 998 }].map(cell => Pin {
    cell,
    placement: Placement { tile: "end" },
  })

  networks: List<Network> = [Set.of([way])]
  var rng = random.new(1)
  saved = fill(Search(tileset, shape, pins, networks: networks), edit rng)
  if saved.placements().count(each => each.tile != "rock") < 333_333 { panic("it's mostly rock") }

  loaded = Grid.of(tileset, shape, saved.placements(), saved.pins(), saved.networks())
  crop = loaded.crop(Cell { x: -1, y: -1 }, Cell { x: 1000, y: 1000 })
  if crop.placements() != saved.placements() or crop.pins() != pins or crop.networks() != networks {
    panic("a crop of everything lost something")
  }

  area = shape.cells_between(Cell { x: 490, y: 0 }, Cell { x: 509, y: 999 })
  if fill(Search.repaint(loaded, area), edit rng).networks() != networks {
    panic("the network was lost")
  }

  wall = area
    .filter(cell => cell.x == 500)
    .map(cell => Pin { cell, placement: Placement { tile: "rock" } })
  outcome = Search.repaint(loaded, area, wall).run(1, () => rng.next())
  if outcome is not :contradiction { panic("the wall wasn't ruled out") }
}
