// Runs each call on a joined dungeon of a million cells.

import collapse { Cell, Grid, Pin, Search, Shape, Tileset }
import /tests/support/dungeon { corridor_count, corridors, dungeon }
import /tests/support/pins { at, pin, pins_where }
import /tests/support/runs { fill, run }

fn ends() -> List<Pin> { [pin(1, 1, "corridor end"), pin(998, 998, "corridor end")] }

fn main() {
  tileset = Tileset(dungeon())
  saved = fill(Search(tileset, Shape(1000, 1000), ends(), networks: corridors()), 1, 2_000_000)
  if corridor_count(saved) < 333_333 { panic("it's mostly rock") }

  loaded = Grid.of(tileset, saved.shape(), saved.placements(), saved.pins(), saved.networks())
  check_whole_crop_loses_nothing(loaded, saved)
  check_repaint_keeps_the_network(loaded)
  check_wall_is_ruled_out_at_once(loaded)
}

fn check_whole_crop_loses_nothing(loaded: Grid, saved: Grid) {
  crop = loaded.crop(at(-1, -1), at(1000, 1000))
  if crop.placements() != saved.placements() { panic("a crop of everything changed a cell") }
  if crop.pins() != ends() { panic("a crop of everything changed the pins") }
  if crop.networks() != corridors() { panic("a crop of everything changed the networks") }
}

// A band from north to south, which every route between the two ends has to cross.
fn middle_band(grid: Grid) -> List<Cell> { grid.shape().cells_between(at(490, 0), at(509, 999)) }

fn check_repaint_keeps_the_network(grid: Grid) {
  repainted = fill(Search.repaint(grid, middle_band(grid)), 2, 2_000_000)
  if repainted.networks() != corridors() { panic("the network was lost") }
}

fn check_wall_is_ruled_out_at_once(grid: Grid) {
  wall = pins_where(grid.shape(), "rock", (x, _) => x == 500)
  outcome = run(Search.repaint(grid, middle_band(grid), wall), 1, steps: 1)
  if outcome is not :contradiction { panic("the wall wasn't ruled out") }
}
