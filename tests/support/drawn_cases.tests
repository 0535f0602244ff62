// Draws cases from a seed, each small enough for the model to try every arrangement.

import collapse { Pin, Placement, Rotation, Side, Tile }
import random
import /tests/model { Case }

fn random_tile(
  edit rng: random.Rng,
  name: Str,
  is_solid: Bool,
  has_arrows: Bool,
  label_count: Size = 3,
) -> Tile {
  labels = List.filled_by(6, _ => "{rng.below(label_count)}")
  var arrows = Map<Side, Side>()
  for side in Side.all {
    if has_arrows and labels[Int(side)] == "0" { arrows[side] = Side.all[rng.below(6)] }
  }

  Tile {
    name,
    north: labels[0],
    east: labels[1],
    south: labels[2],
    west: labels[3],
    up: labels[4],
    down: labels[5],
    arrows,
    weight: F64(rng.below(8)),
    rotations: rng.sample(
      if is_solid { Rotation.all() } else { Rotation.quarter_turns() },
      rng.between(1, 2),
    ),
  }
}

// The sizes are chosen so that about half of the cases can be filled.
pub fn random_case(seed: Int) -> Case {
  var rng = random.new(seed)
  is_solid = rng.chance(0.4)
  has_arrows = rng.chance(0.25)
  tiles = List.filled_by(
    rng.between(3, 9),
    number => random_tile(edit rng, "t{number}", is_solid, has_arrows),
  )
  var case = if is_solid {
    Case { tiles, width: rng.between(1, 3), height: 2, layers: rng.between(2, 3) }
  } else {
    Case { tiles, width: rng.between(1, 3), height: rng.between(2, 4) }
  }

  for cell in rng.sample(case.cells().first_items(6), rng.below(3)) {
    tile = case.tiles[rng.below(case.tiles.size)]
    case.pins.push(Pin {
      cell,
      placement: Placement { tile: tile.name, rotation: tile.rotations[0] },
    })
  }

  case
}

// A cell's choices take a word for every 64 turned tiles, and these cases need two or three. Each
// tile has one rotation, since a tile and its half turn would fill any flat grid.
pub fn wide_case(seed: Int) -> Case {
  var rng = random.new(seed)
  count = rng.between(65, 150)
  tiles = List.filled_by(count, number => {
    tile = random_tile(edit rng, "t{number}", false, true, count / 2)
    Tile { ..tile, rotations: tile.rotations[..1] }
  })

  Case { tiles, width: 3, height: rng.between(2, 3) }
}

// Scatters the tiles over three words, among copies of them. That can't change whether the case can
// be filled, so brute force only has to try the original. In a flat grid nothing touches a tile's
// top, so there each copy has a label of its own.
pub fn with_copies(case: Case, seed: Int) -> Case {
  var tiles = copy case.tiles
  while tiles.sum(tile => tile.rotations.size) <= 150 {
    tile = case.tiles[tiles.size % case.tiles.size]
    name = "copy {tiles.size}"
    tiles.push(Tile { ..tile, name, up: if case.layers == 1 { name } else { tile.up } })
  }

  var rng = random.new(seed)
  rng.shuffle(edit tiles)
  Case { ..case, tiles }
}

// Has one or two networks, which may share a label. Brute force has to try every arrangement before
// it can say that none is joined, so the grid is cut down to nine cells.
pub fn network_case(seed: Int) -> Case {
  var rng = random.new(seed), case = random_case(seed)
  while case.cells().size > 9 {
    if case.layers > 2 {
      case.layers -= 1
    } else if case.height > 3 {
      case.height -= 1
    } else {
      case.width -= 1
    }
  }

  cells = case.cells()
  case.pins.retain(pin => cells.has(pin.cell))
  labels = Set.of(case.tiles.flat_map(tile => [tile.north, tile.east, tile.up])).keys()
  networks = List.filled_by(rng.between(1, 2), _ => {
    Set.of(List.filled_by(rng.between(1, 2), _ => labels[rng.below(labels.size)]))
  })

  Case { ..case, networks }
}
