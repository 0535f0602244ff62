// Times the search on large grids, with tiles that range from forgiving to full of dead ends.

import collapse { Network, Order, Rotation, Search, Shape, Tile, Tileset }
import random

// Makes a tile that can spin, with one letter for each of its north, east, south and west labels.
fn turning(sides: Str) -> Tile {
  Tile {
    name: sides,
    north: sides[0..1],
    east: sides[1..2],
    south: sides[2..3],
    west: sides[3..4],
    rotations: Rotation.quarter_turns(),
  }
}

fn random_tiles(seed: Int, count: Size, label_count: Size) -> List<Tile> {
  var rng = random.new(seed)
  List.filled_by(count, number => Tile {
    name: "{number}",
    north: "{rng.below(label_count)}",
    east: "{rng.below(label_count)}",
    south: "{rng.below(label_count)}",
    west: "{rng.below(label_count)}",
    up: "{rng.below(label_count)}",
    down: "{rng.below(label_count)}",
  })
}

fn time(
  title: Str,
  tiles: [Tile],
  shape: Shape,
  order: Order = :most_constrained,
  networks: [Network] = [],
) {
  var rng = random.new(1)
  start = Clock.monotonic()
  search = Search(Tileset(tiles), shape, [], order, networks)
  verdict = match search.run(3_000_000, () => rng.next()) {
    :filled(_) => "filled"
    :contradiction => "contradiction"
    :paused(_) => "paused"
  }

  size = "{shape.width} x {shape.height} x {shape.layers}"
  Console.print("{title}, {size}, {order.name}: {verdict} in {(Clock.monotonic() - start).ms()} ms")
}

fn main() {
  time("roads", ["....", "rr..", "r.r.", "rrr."].map(turning), Shape(1000, 1000))
  pipes = ["....", "rr..", "r.r.", "rrr."].map(sides => {
    Tile { ..turning(sides), up: ".", down: ".", rotations: Rotation.all() }
  })

  time("pipes", pipes, Shape(64, 64, 64))
  time("2,000 random tiles", random_tiles(1, 2000, 12), Shape(200, 200))
  loops = ["....", "rr..", "r.r.", "ww..", "w.w."].map(turning)
  for order in Order.all {
    for length in [200, 1000] {
      time("loops", loops, Shape(length, length), order)
      time("32 random tiles", random_tiles(3, 32, 4), Shape(length / 2, length / 2), order)
    }
  }

  dungeon = [("....", 6.0), ("c.c.", 3.0), ("cc..", 2.0), ("ccc.", 0.5), ("c...", 0.3)].map(
    ((sides, weight)) => Tile { ..turning(sides), weight }
  )
  for order in Order.all {
    time("dungeon", dungeon, Shape(1000, 1000), order)
    for length in [100, 300, 1000] {
      time("joined dungeon", dungeon, Shape(length, length), order, [Set.of(["c"])])
    }
  }
}
