// Networks in maps with no border, where they can run off the grid's edge.

import ./dungeon {
  bridge, checked_fill, corridors, dungeon, end, facing, lines, network, pin_at, square_dungeon,
}
import ./model { Case }

// The corridor and the river each run from one corner to the opposite one.
fn crossing(length: Int) -> Case {
  far = length - 2
  pins = [
    pin_at(1, 1, end(:south)),
    pin_at(far, far, end(:north)),
    pin_at(far, 1, facing("river end", :south)),
    pin_at(1, far, facing("river end", :north)),
  ]

  Case {
    ..square_dungeon(length, pins),
    tiles: dungeon() + lines("river", 1.0, 1.0) + [bridge(1.0)],
    networks: corridors() + [network(["river"])],
  }
}

test "a dungeon with a river is filled without a border" {
  set_time_limit(120s)
  _ = checked_fill(crossing(100), :most_constrained, each(1..=20), 300_000)
}

test "so is a larger one" {
  set_time_limit(120s)
  _ = checked_fill(crossing(200), :most_constrained, each(1..=3), 1_000_000)
}
