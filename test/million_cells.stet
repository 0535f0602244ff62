// Fills a flat and a solid grid of a million cells each, loads them with every cell pinned, crops
// them, and repaints part of both. Then rules out a yard in the far corner of a flat one.

import collapse { Cell, Grid, Order, Pin, Rotation, Search, Shape, Tile, Tileset }
import random
import /tests/support/pins { pin, yard }

fn fill(take search: Search, edit rng: random.Rng) -> Grid {
  :filled(grid) = search.run(2_000_000, () => rng.next()) else panic("the grid wasn't filled")
  grid
}

fn main() {
  rotations = Rotation.all()
  tileset = Tileset([
    Tile { name: "air" },
    Tile { name: "elbow", north: "pipe", east: "pipe", rotations },
    Tile { name: "straight", north: "pipe", south: "pipe", rotations },
    Tile { name: "tee", north: "pipe", east: "pipe", south: "pipe", rotations },
  ])

  var rng = random.new(1)
  for shape in [Shape(1000, 1000), Shape(100, 100, 100)] {
    before = fill(Search(tileset, shape), edit rng)
    pins = shape.cells()
      .map(cell => Pin { cell, placement: before.get(cell) else panic("no such cell") })
    if Grid.of(tileset, shape, before.placements(), pins).pins() != pins { panic("a pin was lost") }
    trim_border(tileset, before)

    area = shape.cells_between(Cell { x: 40, y: 40 }, Cell { x: 49, y: 49, z: 9 })
    after = fill(Search.repaint(before, area), edit rng)
    changed = shape.cells().filter(cell => before.get(cell) != after.get(cell))
    if changed.is_empty() { panic("the repaint changed nothing") }
    if not changed.all(cell => area.has(cell)) { panic("the repaint left its area") }
  }

  for order in Order.all { rule_out_yard(order, edit rng) }
}

// The best of several tries is timed, since the machine may be busy.
fn trim_border(tileset: Tileset, grid: Grid) {
  (shape, placements) = (grid.shape(), grid.placements())
  (a, b) = (Cell { x: 1, y: 1 }, Cell { x: shape.width - 2, y: shape.height - 2, z: shape.layers })
  inside = shape.cells_between(a, b).map(cell => copy (grid.get(cell) else panic("no such cell")))
  var loading = 1h, cropping = 1h
  for _ in 0..9 {
    start = Clock.monotonic()
    loaded = Grid.of(tileset, shape, placements)
    loaded_at = Clock.monotonic()
    crop = loaded.crop(a, b)
    cropping = min(cropping, Clock.monotonic() - loaded_at)
    loading = min(loading, loaded_at - start)
    if crop.placements() != inside { panic("the crop has the wrong cells") }
  }

  if cropping > loading {
    panic("cropping took {cropping}, and loading only {loading}")
  }
}

// One road leads into the yard, and can't end there.
fn rule_out_yard(order: Order, edit rng: random.Rng) {
  rotations = Rotation.quarter_turns()
  tileset = Tileset([
    Tile { name: "grass", rotations },
    Tile { name: "straight", north: "road", south: "road", rotations },
    Tile { name: "bend", north: "road", east: "road", rotations },
  ])

  shape = Shape(1000, 1000)
  pins = yard(shape, 990, "grass", [pin(991, 990, "straight")])
  outcome = Search(tileset, shape, pins, order).run(3_000_000, () => rng.next())
  if outcome is not :contradiction { panic("the yard wasn't ruled out") }
}
