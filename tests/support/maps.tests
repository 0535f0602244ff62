// The maps that several files of tests share, each as a case that the model can check.

import collapse { Grid, Order, Pin, Search, Shape, Tileset }
import /tests/model { Case }
import ./dungeon { bridge, corridors, dungeon, entrance, exit, lines, network }
import ./pins { border, pin }
import ./runs { fill }

pub fn shape_of(case: Case) -> Shape { Shape(case.width, case.height, case.layers) }

pub fn start(case: Case, order: Order = :most_constrained) -> Search {
  Search(Tileset(case.tiles), shape_of(case), case.pins, order, case.networks)
}

// Fills a case, and has the model check the answer.
pub fn checked_fill(case: Case, order: Order, seed: Int, steps: Size = 100_000) -> Grid {
  grid = fill(start(case, order), seed, steps)
  expect case.accepts(grid.placements())
  grid
}

pub fn square_dungeon(length: Int, pins: [Pin]) -> Case {
  Case { tiles: dungeon(), width: length, height: length, pins, networks: corridors() }
}

pub fn with_border(case: Case) -> Case {
  Case { ..case, pins: case.pins + border(shape_of(case), "rock") }
}

// A dungeon in a border of rock, with an entrance in one corner and an exit in the other.
pub fn level(length: Int) -> Case {
  with_border(square_dungeon(length, entrance() + exit(length)))
}

// A dungeon with no border, whose corridor and river each run from one corner to the opposite one.
pub fn crossing(length: Int) -> Case {
  springs = [pin(length - 2, 1, "river end", :south), pin(1, length - 2, "river end")]
  Case {
    ..square_dungeon(length, entrance() + exit(length) + springs),
    tiles: dungeon() + lines("river", 1.0, 1.0) + [bridge(1.0)],
    networks: corridors() + [network(["river"])],
  }
}
