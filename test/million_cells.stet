// Runs each call on grids of a million cells, with no networks.

import collapse { Grid, Order, Pin, Rotation, Search, Shape, Tile, Tileset }
import /tests/support/pins { at, pin, yard }
import /tests/support/runs { fill, run }
import /tests/support/tilesets { endless_roads }

// The pipes are easy to fit, flat or solid.
fn pipes() -> Tileset {
  rotations = Rotation.all()
  Tileset([
    Tile { name: "air" },
    Tile { name: "elbow", north: "pipe", east: "pipe", rotations },
    Tile { name: "straight", north: "pipe", south: "pipe", rotations },
    Tile { name: "tee", north: "pipe", east: "pipe", south: "pipe", rotations },
  ])
}

fn main() {
  for shape in [Shape(1000, 1000), Shape(100, 100, 100)] {
    grid = fill(Search(pipes(), shape), 1, 2_000_000)
    check_loading_keeps_every_pin(grid)
    check_cropping_beats_loading(grid)
    check_repaint_keeps_to_its_area(grid)
  }

  for order in Order.all { check_far_yard_is_ruled_out(order) }
}

fn check_loading_keeps_every_pin(grid: Grid) {
  pins = grid.shape()
    .cells()
    .map(cell => Pin { cell, placement: grid.get(cell) else panic("no such cell") })
  loaded = Grid.of(pipes(), grid.shape(), grid.placements(), pins)
  if loaded.pins() != pins { panic("a pin was lost") }
}

// The best of several tries is timed, since the machine may be busy.
fn check_cropping_beats_loading(grid: Grid) {
  (tileset, shape, placements) = (pipes(), grid.shape(), grid.placements())
  (a, b) = (at(1, 1), at(shape.width - 2, shape.height - 2, shape.layers))
  inside = shape.cells_between(a, b).map(cell => copy (grid.get(cell) else panic("no such cell")))
  var loading = 1h, cropping = 1h
  for _ in 0..9 {
    began_at = Clock.monotonic()
    loaded = Grid.of(tileset, shape, placements)
    loaded_at = Clock.monotonic()
    crop = loaded.crop(a, b)
    cropping = min(cropping, Clock.monotonic() - loaded_at)
    loading = min(loading, loaded_at - began_at)
    if crop.placements() != inside { panic("the crop has the wrong cells") }
  }

  if cropping > loading {
    panic("cropping took {cropping}, and loading only {loading}")
  }
}

fn check_repaint_keeps_to_its_area(before: Grid) {
  area = before.shape().cells_between(at(40, 40), at(49, 49, 9))
  after = fill(Search.repaint(before, area), 2, 2_000_000)
  changed = before.shape().cells().filter(cell => before.get(cell) != after.get(cell))
  if changed.is_empty() { panic("the repaint changed nothing") }
  if not changed.all(cell => area.has(cell)) { panic("the repaint left its area") }
}

// One road leads into the yard, and can't end there.
fn check_far_yard_is_ruled_out(order: Order) {
  shape = Shape(1000, 1000)
  pins = yard(shape, 990, "grass", [pin(991, 990, "straight")])
  outcome = run(Search(Tileset(endless_roads()), shape, pins, order), 1, 3_000_000)
  if outcome is not :contradiction { panic("the yard wasn't ruled out") }
}
