// Fills in which each network has to be joined.

import collapse { Cell, Network, Order, Pin, Search, Shape, Tileset }
import ./model { Case }
import ./support/drawn_cases { network_case }
import ./support/dungeon { corridors, dungeon, end, entrance, network, stairs }
import ./support/maps { checked_fill, crossing, level, square_dungeon, start, with_border }
import ./support/pins { pin }
import ./support/runs { fill, run }

fn ends_only(width: Int, order: Order, networks: [Network]) -> Search {
  tiles = dungeon().filter(tile => tile.name == "corridor end")
  Search(Tileset(tiles), Shape(width, 1), [], order, networks)
}

test "one end is joined, two have to face each other, and three can't be" {
  (order, seed) = (each(Order.all), each(1..=20))
  expect run(ends_only(1, order, corridors()), seed) is :filled(_)
  expect fill(ends_only(2, order, corridors()), seed).placements() == [end(:east), end(:west)]
  expect run(ends_only(3, order, corridors()), seed) is :contradiction
  expect run(ends_only(3, order, []), seed) is :filled(_)
}

test "beside an end that leads off the grid, there's only rock" {
  pins = [pin(0, 0, "corridor end")]
  search = Search(Tileset(dungeon()), Shape(2, 1), pins, each(Order.all), corridors())
  expect fill(search, each(1..=20)).placements()[1].tile == "rock"
}

test "a fill refuses a network that has no labels, or one that no tile has" {
  expect ends_only(1, :sweep, [network(["coridor"])]) fails :unknown_label("coridor")
  expect ends_only(1, :sweep, [network([])]) fails :empty_network
}

test "a level of 100 x 100 is joined" {
  set_time_limit(120s)
  _ = checked_fill(level(100), :most_constrained, each(1..=20), 200_000)
}

// A level with a wall down the middle, which may have a gate.
fn parted_level(has_gate: Bool) -> Case {
  wall = List.filled_by(30, y => {
    if has_gate and y == 10 { pin(15, y, "corridor straight", :east) } else { pin(15, y, "rock") }
  })

  square_dungeon(30, level(30).pins + wall)
}

test "a wall between the entrance and the exit is a contradiction, unless it has a gate" {
  (order, seed) = (each(Order.all), each(1..=20))
  expect run(start(parted_level(has_gate: false), order), seed, 1000) is :contradiction
  _ = checked_fill(parted_level(has_gate: true), order, seed)
}

test "corridors and a river that have to cross are both joined" {
  _ = checked_fill(with_border(crossing(30)), each(Order.all), each(1..=20))
}

fn three_floors(labels: [Str]) -> Case {
  top_exit = Pin { cell: Cell { x: 8, y: 8, z: 2 }, placement: end(:north) }
  Case {
    ..square_dungeon(10, entrance() + [top_exit]),
    tiles: dungeon() + stairs(),
    layers: 3,
    networks: [network(labels)],
  }
}

test "floors are joined by stairs, if those are on the network" {
  seed = each(1..=20)
  _ = checked_fill(three_floors(["corridor", "stairs"]), :most_constrained, seed)
  for order in Order.all {
    expect run(start(three_floors(["corridor"]), order), seed, 1000) is :contradiction
  }
}

test "a fill with networks is a contradiction just if brute force finds no arrangement" {
  set_time_limit(120s)
  order = each(Order.all)
  var filled = 0, ruled_out_by_networks = 0
  for seed in 0..2000 {
    case = network_case(seed)
    match run(start(case, order), seed) {
      :filled(grid) => {
        expect case.accepts(grid.placements())
        filled += 1
      }
      :contradiction => {
        expect not case.can_be_filled()
        if run(start(Case { ..case, networks: [] }), seed) is :filled(_) {
          ruled_out_by_networks += 1
        }
      }
      :paused(_) => panic("case {seed} is too small to take so long")
    }
  }

  expect filled > 300 and ruled_out_by_networks > 100
}
