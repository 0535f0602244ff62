// How much of a map a network covers, when nothing forces it to be large.

import collapse { Grid, Order, Pin, Shape, Tile }
import ./dungeon {
  bridge, checked_fill, corridors, dungeon, end, lines, network, pin_at, rock, square_dungeon, tile,
}
import ./model { Case }

fn entrance() -> List<Pin> { [pin_at(1, 1, end(:south))] }

fn rock_where(length: Int, is_wall: fn(Int, Int) -> Bool) -> List<Pin> {
  Shape(length, length)
    .cells()
    .filter(cell => is_wall(cell.x, cell.y))
    .map(cell => Pin { cell, placement: rock() })
}

fn boulder(weight: F64) -> Tile { Tile { ..tile("boulder", weight), north: "boulder" } }

fn rare_river(weight: F64) -> List<Tile> {
  shapes = lines("river", 1.0, 1.0).filter(each => each.name != "river fork") + [bridge(1.0)]
  shapes.map(each => Tile { ..each, weight })
}

fn corridor_cells(grid: Grid) -> Int {
  grid.placements().count(each => each.tile.starts_with("corridor") or each.tile == "bridge")
}

fn is_covered(case: Case, order: Order, seed: Int) -> Bool {
  4 * corridor_cells(checked_fill(case, order, seed, 300_000)) >= case.cells().size
}

test "a plain dungeon is about half corridor" {
  set_time_limit(120s)
  grid = checked_fill(square_dungeon(100, entrance()), each(Order.all), each(1..=20), 300_000)
  expect 4000 <= corridor_cells(grid) <= 6500
}

test "one rare tile doesn't empty it" {
  set_time_limit(120s)
  (weight, pins) = each((0.1, entrance()), (0.001, entrance()), (0.1, []))
  case = Case { ..square_dungeon(100, pins), tiles: dungeon() + [boulder(weight)] }
  expect is_covered(case, each(Order.all), each(1..=20))
}

test "nor does a second network, whichever is given first" {
  set_time_limit(120s)
  both = corridors() + [network(["river"])]
  case = Case {
    ..square_dungeon(100, entrance()),
    tiles: dungeon() + rare_river(0.3),
    networks: each(both, both.reversed()),
  }

  expect is_covered(case, :most_constrained, each(1..=20))
}

test "nor do walls that each have a gap" {
  walls = rock_where(60, (x, y) => x is (10 | 20) and y != 30)
  expect is_covered(square_dungeon(60, entrance() + walls), each(Order.all), each(1..=20))
}

test "an entrance that only an end can follow makes a network of two cells" {
  tiles = dungeon().filter(each => each.name is ("rock" | "corridor end"))
  case = Case { ..square_dungeon(30, entrance()), tiles }
  placements = checked_fill(case, each(Order.all), each(1..=20), 300_000).placements()
  expect case.cells()
      .filter(cell => placements[30 * cell.y + cell.x].tile != "rock")
      .map(cell => (cell.x, cell.y))
    == [(1, 1), (1, 2)]
}
