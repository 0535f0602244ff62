// The maps that several files of tests share. Most are cases, which the model can check.

import collapse { Cell, Grid, Network, Order, Pin, Search, Shape, Tile, Tileset }
import random
import /tests/model { Case }
import ./dungeon { bridge, corridors, dungeon, entrance, exit, lines, network, rare_river, tile }
import ./pins { border, pin, pins_where }
import ./runs { fill }
import ./tilesets { dominoes }

pub fn shape_of(case: Case) -> Shape { Shape(case.width, case.height, case.layers) }

pub fn start(case: Case, order: Order = :most_constrained) -> Search {
  Search(Tileset(case.tiles), shape_of(case), case.pins, order, case.networks)
}

// Fills a case, and has the model check the answer.
pub fn checked_fill(case: Case, order: Order, seed: Int, steps: Size = 100_000) -> Grid {
  grid = fill(start(case, order), seed, steps)
  expect case.accepts(grid.placements())
  grid
}

pub fn square_dungeon(length: Int, pins: [Pin]) -> Case {
  Case { tiles: dungeon(), width: length, height: length, pins, networks: corridors() }
}

pub fn with_border(case: Case) -> Case {
  Case { ..case, pins: case.pins + border(shape_of(case), "rock") }
}

// A dungeon in a border of rock, with an entrance in one corner and an exit in the other.
pub fn level(length: Int) -> Case {
  with_border(square_dungeon(length, entrance() + exit(length)))
}

// A dungeon with no border, whose corridor and river each run from one corner to the opposite one.
pub fn crossing(length: Int) -> Case {
  springs = [pin(length - 2, 1, "river end", :south), pin(1, length - 2, "river end")]
  Case {
    ..square_dungeon(length, entrance() + exit(length) + springs),
    tiles: dungeon() + lines("river", 1.0, 1.0) + [bridge(1.0)],
    networks: corridors() + [network(["river"])],
  }
}

// A square board inside a wall, with its northwest corner and one other cell cut out.
pub fn cut_board(
  length: Int,
  cut: Cell,
  pictures: Size = 1,
  order: Order = :most_constrained,
  networks: [Network] = [],
) -> Search {
  shape = Shape(length + 2, length + 2)
  walls = border(shape, "wall") + [pin(1, 1, "wall"), pin(cut.x, cut.y, "wall")]
  Search(dominoes(pictures), shape, walls, order, networks)
}

// A dungeon with some rare tiles, some walls that each have a gap, and perhaps an entrance.
// Corridors could reach all of it.
pub fn cluttered_dungeon(seed: Int, order: Order) -> Case {
  var rng = random.new(seed)
  length = rng.between(30, 70)
  var case = square_dungeon(length, [])
  for label in rng.sample(["boulder", "pool", "tree"], rng.below(3)) {
    weight = 0.5.powi(rng.between(1, 10))
    case.tiles.push(Tile {
      ..tile(label, weight),
      north: label,
      east: if rng.chance(0.3) { label } else { "" },
    })
  }

  // A sweep stalls on a rare river that has to be joined.
  if rng.chance(0.3) {
    case.tiles.append(rare_river(0.05 + 0.3 * rng.float()))
    if order is not :sweep { case.networks.insert(rng.below(2), network(["river"])) }
  }

  runs_south = rng.chance(0.5)
  for slot in rng.sample(List.filled_by(length / 6 - 1, slot => slot + 1), rng.below(4)) {
    (line, gap) = (6 * slot, rng.below(length))
    case.pins.append(pins_where(Shape(length, length), "rock", (x, y) => {
      if runs_south { x == line and y != gap } else { y == line and x != gap }
    }))
  }

  if rng.chance(0.6) {
    case.pins.push(
      pin(6 * rng.below(length / 6) + 2, 6 * rng.below(length / 6) + 2, "corridor end", :south)
    )
  }

  case
}
