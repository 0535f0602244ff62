import collapse { Cell, Order, Pin, Search, Shape, Tile }
import ./model { Case }
import ./support/dungeon { corridor_count, dungeon, end, entrance, network, stairs, tile }
import ./support/maps { checked_fill, crossing, level, square_dungeon, start, with_border }
import ./support/pins { pin, yard }
import ./support/runs { fill, run, run_in_slices }

test "a level is joined, and isn't left as rock" {
  (case, order) = (level(30), each(Order.all))
  var total = 0
  for seed in 1..=20 { total += corridor_count(checked_fill(case, order, seed)) }
  expect total >= 20 * 300
}

test "nor is a dungeon with no exit, or no pins at all" {
  case = square_dungeon(30, each([], entrance()))
  expect corridor_count(checked_fill(case, each(Order.all), each(1..=20))) >= 150
}

test "nor is the entrance's side of a wall, however much of the map lies beyond it" {
  wall = List.filled_by(30, y => pin(15, y, "rock"))
  case = Case { ..square_dungeon(30, entrance() + wall), width: each(30, 60) }
  expect corridor_count(checked_fill(case, each(Order.all), each(1..=20))) >= 75
}

test "weights still guide the picks" {
  carpet = Tile { ..tile("carpet", 1.0), north: "corridor", south: "corridor" }
  case = Case { ..level(60), tiles: dungeon() + [carpet] }
  placements = checked_fill(case, each(Order.all), 1).placements()
  carpets = placements.count(each => each.tile == "carpet")
  straights = placements.count(each => each.tile == "corridor straight")
  expect 2.5 < F64(straights) / F64(carpets) < 3.5
}

test "a network that can only be small is still filled" {
  tiles = dungeon().filter(each => each.name is ("rock" | "corridor end"))
  case = Case { ..square_dungeon(30, []), tiles }
  expect corridor_count(checked_fill(case, each(Order.all), each(1..=5), 9 * 900)) <= 2
}

test "a level of 100 is joined" {
  set_time_limit(120s)
  _ = checked_fill(level(100), :most_constrained, each(1..=20), 200_000)
}

// A level with a wall down the middle, which may have a gate.
fn parted_level(has_gate: Bool) -> Case {
  wall = List.filled_by(30, y => {
    if has_gate and y == 10 { pin(15, y, "corridor straight", :east) } else { pin(15, y, "rock") }
  })

  square_dungeon(30, level(30).pins + wall)
}

test "a wall between the entrance and the exit is a contradiction, unless it has a gate" {
  (order, seed) = (each(Order.all), each(1..=20))
  expect run(start(parted_level(has_gate: false), order), seed, 1000) is :contradiction
  _ = checked_fill(parted_level(has_gate: true), order, seed)
}

test "corridors and a river that have to cross are both joined" {
  _ = checked_fill(with_border(crossing(30)), each(Order.all), each(1..=20))
}

test "pausing makes no difference to a joined grid" {
  (search, seed) = (start(with_border(crossing(30)), each(Order.all)), each(1..=5))
  expect run_in_slices(search, seed, 1) is :filled(grid)
    and grid.placements() == fill(search, seed).placements()
}

fn three_floors(labels: [Str]) -> Case {
  top_exit = Pin { cell: Cell { x: 8, y: 8, z: 2 }, placement: end(:north) }
  Case {
    ..square_dungeon(10, entrance() + [top_exit]),
    tiles: dungeon() + stairs(),
    layers: 3,
    networks: [network(labels)],
  }
}

test "floors are joined by stairs, if those are on the network" {
  seed = each(1..=20)
  _ = checked_fill(three_floors(["corridor", "stairs"]), :most_constrained, seed)
  for order in Order.all {
    expect run(start(three_floors(["corridor"]), order), seed, 1000) is :contradiction
  }
}

test "a repaint never cuts a corridor that runs through its area" {
  (case, order, seed) = (level(30), each(Order.all), each(1..=20))
  before = checked_fill(case, order, seed)
  area = before.shape().cells_between(Cell { x: 10, y: 0 }, Cell { x: 13, y: 29 })
  after = fill(Search.repaint(before, area, order: order), seed + 1)
  expect case.accepts(after.placements()) and after.placements() != before.placements()
}

test "a yard with one corridor in is ruled out" {
  tiles = dungeon()[..3].map(each => Tile { ..each, weight: 1.0 })
  pins = yard(Shape(30, 30), 12, "rock", [pin(13, 12, "corridor straight")])
  search = start(Case { ..square_dungeon(30, pins), tiles }, each(Order.all))
  expect run(search, each(1..=20)) is :contradiction
}
