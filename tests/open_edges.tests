// Networks in maps with no border, where they can run off the grid's edge.

import collapse { Order, Pin, Tile }
import random
import ./model { Case }
import ./support/dungeon { bridge, corridors, dungeon, end, lines, network, stairs }
import ./support/maps { checked_fill, crossing, start, with_border }
import ./support/pins { facing }
import ./support/runs { run }

test "a dungeon of 100 x 100 with a river is filled without a border" {
  set_time_limit(120s)
  _ = checked_fill(crossing(100), :most_constrained, each(1..=20), 300_000)
}

test "a dungeon of 200 x 200 with a river is filled without a border" {
  set_time_limit(120s)
  _ = checked_fill(crossing(200), :most_constrained, each(1..=3), 1_000_000)
}

// A flat map with a river, or one with floors, that has a few ends pinned away from its sides.
fn borderless_map(seed: Int) -> Case {
  var rng = random.new(seed)
  var case = if rng.chance(0.6) {
    river = lines("river", 1.0 + 2.0 * rng.float(), 1.0 + rng.float())
    Case {
      tiles: dungeon() + river + [bridge(0.5 + rng.float())],
      width: rng.between(40, 80),
      height: rng.between(20, 40),
      networks: corridors() + [network(["river"])],
    }
  } else {
    Case {
      tiles: dungeon() + stairs(),
      width: rng.between(16, 24),
      height: rng.between(16, 24),
      layers: rng.between(3, 6),
      networks: [network(["corridor", "stairs"])],
    }
  }

  ends = case.tiles.filter(tile => tile.name.ends_with(" end"))
  inside =
    case.cells().filter(cell => 2 <= cell.x < case.width - 2 and 2 <= cell.y < case.height - 2)
  for cell in rng.sample(inside, rng.below(5)) {
    case.pins.push(Pin { cell, placement: facing(ends[rng.below(ends.size)].name, :north) })
  }

  case
}

test "a map that's easy to fill inside a border of rock isn't much harder without it" {
  set_time_limit(120s)
  order = each(Order.all)
  var easy = 0
  for seed in 0..30 {
    case = borderless_map(seed)
    size = case.cells().size
    if run(start(with_border(case), order), seed, 2 * size) is not :filled(_) { continue }
    _ = checked_fill(case, order, seed, 20 * size)
    easy += 1
  }

  expect easy > 15
}

test "a network that has to run off the grid still does, after the search has been stuck" {
  // Corridors can't end, so the one that comes out of the doorway has to leave by the edge.
  case = crossing(each(12, 40))
  tiles = case.tiles
    .filter(tile => tile.name != "corridor fork")
    .map(tile => if tile.name == "corridor end" { Tile { ..tile, weight: 0.0 } } else { tile })
  _ = checked_fill(
    Case { ..case, tiles, pins: case.pins.filter(pin => pin.placement != end(:north)) },
    :most_constrained,
    each(1..=10),
  )
}
