// Fills a flat and a solid grid of a million cells each, and repaints part of both.

import collapse { Cell, Grid, Rotation, Search, Shape, Tile, Tileset }
import random

fn fill(take search: Search, edit rng: random.Rng) -> Grid {
  :filled(grid) = search.run(2_000_000, () => rng.next()) else panic("the grid wasn't filled")
  grid
}

fn main() {
  rotations = Rotation.all()
  tileset = Tileset([
    Tile { name: "air" },
    Tile { name: "elbow", north: "pipe", east: "pipe", rotations },
    Tile { name: "straight", north: "pipe", south: "pipe", rotations },
    Tile { name: "tee", north: "pipe", east: "pipe", south: "pipe", rotations },
  ])

  var rng = random.new(1)
  for shape in [Shape(1000, 1000), Shape(100, 100, 100)] {
    before = fill(Search(tileset, shape), edit rng)
    area = shape.cells_between(Cell { x: 40, y: 40 }, Cell { x: 49, y: 49, z: 9 })
    after = fill(Search.repaint(before, area), edit rng)
    changed = shape.cells().filter(cell => before.get(cell) != after.get(cell))
    if changed.is_empty() { panic("the repaint changed nothing") }
    if not changed.all(cell => area.has(cell)) { panic("the repaint left its area") }
  }
}
