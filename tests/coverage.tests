// How much of a map a network covers, when nothing forces it to be large.

import collapse { Grid, Order, Search, Shape, Tileset }
import random
import ./model { Case }
import ./support/dungeon {
  boulder, corridor_count, corridors, dungeon, entrance, network, rare_river, rock,
}
import ./support/maps { checked_fill, cluttered_dungeon, level, square_dungeon }
import ./support/pins { at, pin, pins_where, ring }
import ./support/runs { fill }

fn is_covered(case: Case, order: Order, seed: Int) -> Bool {
  4 * corridor_count(checked_fill(case, order, seed, 300_000)) >= case.cells().size
}

test "a level is joined, and isn't left as rock" {
  (case, order) = (level(30), each(Order.all))
  var total = 0
  for seed in 1..=20 { total += corridor_count(checked_fill(case, order, seed)) }
  expect total >= 20 * 300
}

test "a dungeon with no exit, or no pins at all, isn't left as rock" {
  case = square_dungeon(30, each([], entrance()))
  expect corridor_count(checked_fill(case, each(Order.all), each(1..=20))) >= 150
}

test "the entrance's side of a wall isn't left as rock, however much of the map lies beyond it" {
  wall = List.filled_by(30, y => pin(15, y, "rock"))
  case = Case { ..square_dungeon(30, entrance() + wall), width: each(30, 60) }
  expect corridor_count(checked_fill(case, each(Order.all), each(1..=20))) >= 75
}

test "a plain dungeon is about half corridor" {
  set_time_limit(120s)
  grid = checked_fill(square_dungeon(100, entrance()), each(Order.all), each(1..=20), 300_000)
  expect 4000 <= corridor_count(grid) <= 6500
}

test "one rare tile doesn't empty a dungeon" {
  set_time_limit(120s)
  (weight, pins) = each((0.1, entrance()), (0.001, entrance()), (0.1, []))
  case = Case { ..square_dungeon(100, pins), tiles: dungeon() + [boulder(weight)] }
  expect is_covered(case, each(Order.all), each(1..=20))
}

fn with_joined_river(labels: [Str]) -> Case {
  Case {
    ..square_dungeon(100, entrance()),
    tiles: dungeon() + rare_river(0.3),
    networks: labels.map(label => network([label])),
  }
}

test "a second network doesn't empty a dungeon" {
  set_time_limit(120s)
  expect is_covered(with_joined_river(["corridor", "river"]), :most_constrained, each(1..=20))
}

test "a network that's given before the corridors doesn't empty a dungeon" {
  set_time_limit(120s)
  expect is_covered(with_joined_river(["river", "corridor"]), :most_constrained, each(1..=20))
}

test "walls that each have a gap don't empty a dungeon" {
  walls = pins_where(Shape(60, 60), "rock", (x, y) => x is (10 | 20) and y != 30)
  expect is_covered(square_dungeon(60, entrance() + walls), each(Order.all), each(1..=20))
}

test "many walls with gaps don't empty a dungeon that has a rare tile and no entrance" {
  set_time_limit(120s)
  walls = pins_where(Shape(100, 100), "rock", (x, y) => y % 10 == 9 and x != 30)
  case = Case { ..square_dungeon(100, walls), tiles: dungeon() + [boulder(0.1)] }
  expect is_covered(case, each(Order.all), each(1..=10))
}

fn with_sealed_room(length: Int, from: Int, to: Int) -> Case {
  square_dungeon(length, ring(Shape(length, length), at(from, from), at(to, to), "rock"))
}

test "a small sealed room, in the middle or in a corner, doesn't empty a dungeon" {
  set_time_limit(120s)
  case = each(with_sealed_room(100, 45, 55), with_sealed_room(30, -1, 8))
  expect is_covered(case, each(Order.all), each(1..=20))
}

test "a sealed room that takes a third of the map doesn't empty a dungeon" {
  set_time_limit(120s)
  expect is_covered(with_sealed_room(100, 20, 80), each(Order.all), each(1..=20))
}

test "a network that's pinned inside a sealed room stays there" {
  var case = with_sealed_room(100, 45, 55)
  case.pins.push(pin(50, 50, "corridor end"))
  placements = checked_fill(case, each(Order.all), each(1..=20), 300_000).placements()
  expect case.cells().all(cell => {
    (45 < cell.x < 55 and 45 < cell.y < 55) or placements[100 * cell.y + cell.x].tile == "rock"
  })
}

test "a network that can only be small is still filled" {
  tiles = dungeon().filter(each => each.name is ("rock" | "corridor end"))
  case = Case { ..square_dungeon(30, []), tiles }
  expect corridor_count(checked_fill(case, each(Order.all), each(1..=5), 9 * 900)) <= 2
}

test "an entrance that only an end can follow makes a network of two cells" {
  tiles = dungeon().filter(each => each.name is ("rock" | "corridor end"))
  case = Case { ..square_dungeon(30, entrance()), tiles }
  placements = checked_fill(case, each(Order.all), each(1..=20), 300_000).placements()
  expect case.cells()
      .filter(cell => placements[30 * cell.y + cell.x].tile != "rock")
      .map(cell => (cell.x, cell.y))
    == [(1, 1), (1, 2)]
}

test "corridors cover any map that they could, whatever its other tiles and its pins" {
  set_time_limit(120s)
  (order, seed) = (each(Order.all), each(0..100))
  expect is_covered(cluttered_dungeon(seed, order), order, seed)
}

// Draws up to three places for walls, and returns them with the widest space that they leave.
fn random_walls(edit rng: random.Rng, length: Int) -> (List<Int>, Int) {
  walls = List.filled_by(rng.below(4), _ => rng.below(length)).sorted()
  ends = [-1] + walls + [length]
  (walls, List.filled_by(walls.size + 1, at => ends[at + 1] - ends[at] - 1).max() else length)
}

test "if walls part a map that has no entrance, corridors cover its largest room" {
  set_time_limit(120s)
  (order, seed) = (each(Order.all), each(0..100))
  var rng = random.new(seed)
  length = rng.between(30, 70)
  (columns, width) = random_walls(edit rng, length)
  (rows, height) = random_walls(edit rng, length)
  walls = pins_where(Shape(length, length), "rock", (x, y) => columns.has(x) or rows.has(y))
  var case = square_dungeon(length, walls)
  if rng.chance(0.5) { case.tiles.push(boulder(0.1)) }
  expect 4 * corridor_count(checked_fill(case, order, seed)) >= width * height
}

test "a repaint of two boxes in solid rock puts the corridors in the larger" {
  set_time_limit(120s)
  shape = Shape(60, 60)
  solid = Grid.of(Tileset(dungeon()), shape, List.filled(shape.cell_count, rock()), [], corridors())
  area = shape.cells_between(at(1, 1), at(5, 5)) + shape.cells_between(at(15, 15), at(54, 54))
  grid = fill(Search.repaint(solid, area, order: each(Order.all)), each(1..=20), 100_000)
  in_large_box = corridor_count(grid.crop(at(15, 15), at(54, 54)))
  expect in_large_box >= 400 and corridor_count(grid) == in_large_box
}
