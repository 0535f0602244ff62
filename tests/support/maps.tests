// The maps that several files of tests share, each as a case that the model can check.

import collapse { Grid, Order, Pin, Search, Shape, Tileset }
import /tests/helpers { run }
import /tests/model { Case }
import ./dungeon { corridors, dungeon }
import ./pins { border, pin }

// A border of rock, with an entrance in one corner and an exit in the other.
pub fn level(length: Int) -> List<Pin> {
  far = length - 2
  border(Shape(length, length), "rock")
    + [pin(1, 1, "corridor end", :south), pin(far, far, "corridor end")]
}

pub fn start(case: Case, order: Order) -> Search {
  shape = Shape(case.width, case.height, case.layers)
  Search(Tileset(case.tiles), shape, case.pins, order, case.networks)
}

// Fills a case, and has the model check the answer.
pub fn checked_fill(case: Case, order: Order, seed: Int, steps: Size = 100_000) -> Grid {
  :filled(grid) = run(start(case, order), seed, steps) else panic("seed {seed} wasn't filled")
  expect case.accepts(grid.placements())
  grid
}

pub fn square_dungeon(length: Int, pins: [Pin]) -> Case {
  Case { tiles: dungeon(), width: length, height: length, pins, networks: corridors() }
}
