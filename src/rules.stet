// Says what a right answer is, in terms of the tiles, pins, networks and area that the user wrote.
// The search works with numbered pieces instead, and the lemmas here show that the two accounts
// agree.

import ./grid { Grid, fit_together, holds, join_together, numbers_of }
import ./network { Exits, Network, exits_by_piece, is_joined, is_joined_by, layout_of }
import ./puzzle { Pin, Puzzle, are_usable_networks, merged }
import ./space { Cell, Shape, Side }
import ./space
import ./tiles { Piece, Placement, Tile, Tileset }

// Whether this is one of the tiles, in a rotation that it allows.
pub spec fn is_allowed(tiles: [Tile], placement: Placement) -> Bool {
  any tile in tiles {
    tile.name == placement.tile and tile.rotations.has(placement.rotation)
  }
}

pub spec fn has_weight(tiles: [Tile], placement: Placement) -> Bool {
  any tile in tiles { tile.name == placement.tile and tile.weight > 0.0 }
}

// Whether the labels and arrows agree where `b` touches this side of `a`.
pub spec fn sides_match(tiles: [Tile], a: Placement, side: Side, b: Placement) -> Bool {
  every first in tiles {
    every second in tiles {
      if first.name == a.tile and second.name == b.tile {
        first.turned_label(a.rotation.side_facing(side), a.rotation)
          == second.turned_label(b.rotation.side_facing(side.opposite()), b.rotation)
      }
    }
  }
}

spec fn touches(cell: Cell, side: Side, other: Cell) -> Bool {
  other.x - cell.x == side.dx and other.y - cell.y == side.dy and other.z - cell.z == side.dz
}

// An arrangement has an allowed placement for each cell in reading order, and its touching sides
// match.
pub spec fn is_arrangement(tiles: [Tile], shape: Shape, placements: [Placement]) -> Bool {
  placements.size == shape.cell_count
    and (every placement in placements { is_allowed(tiles, placement) })
    and every cell: Cell {
      every other: Cell {
        every side: Side {
          if touches(cell, side, other)
              and shape.index_of(cell) is some(here)
              and shape.index_of(other) is some(there) {
            sides_match(tiles, placements[here], side, placements[there])
          }
        }
      }
    }
}

// Whether a placed tile has one of a network's labels facing this way, whatever its arrow.
spec fn has_exit(tiles: [Tile], network: Network, placement: Placement, way: Side) -> Bool {
  any tile in tiles {
    tile.name == placement.tile
      and network.has(
        tile.turned_label(placement.rotation.side_facing(way), placement.rotation).name
      )
  }
}

spec fn exits_in(tiles: [Tile], network: Network, placement: Placement) -> Exits {
  opaque

  claim every way: Side { result[Int(way)] == has_exit(tiles, network, placement, way) }

  space.per_side(way => has_exit(tiles, network, placement, way))
}

// Whether every cell on a network can reach every other, as network.stet defines that.
spec fn joins(tiles: [Tile], shape: Shape, network: Network, placements: [Placement]) -> Bool {
  opaque

  is_joined(shape, placements.map(placement => exits_in(tiles, network, placement)))
}

pub spec fn joins_all(
  tiles: [Tile],
  shape: Shape,
  networks: [Network],
  placements: [Placement],
) -> Bool {
  opaque

  every network in networks { joins(tiles, shape, network, placements) }
}

// A fill is an arrangement that holds the pins, and has a tile of positive weight in every other
// cell.
pub spec fn is_fill(tiles: [Tile], shape: Shape, pins: [Pin], placements: [Placement]) -> Bool {
  is_arrangement(tiles, shape, placements)
    and (every pin in pins { holds(shape, placements, pin) })
    and every index, placement in placements {
      has_weight(tiles, placement) or pins.any(pin => shape.index_of(pin.cell) == index)
    }
}

// A repaint is an arrangement that holds the new pins, and is the same as before at each old pin
// and outside the area. It has a tile of positive weight in every other cell.
pub spec fn is_repaint(
  tiles: [Tile],
  before: Grid,
  area: [Cell],
  pins: [Pin],
  placements: [Placement],
) -> Bool {
  is_arrangement(tiles, before.shape(), placements)
    and (every pin in pins { holds(before.shape(), placements, pin) })
    and every cell: Cell {
      if before.shape().index_of(cell) is some(index) {
        if before.is_pinned(cell) or not area.has(cell) {
          before.get(cell) == placements[index]
        } else {
          has_weight(tiles, placements[index]) or pins.any(pin => pin.cell == cell)
        }
      }
    }
}

// Whether the placements are an arrangement with what the puzzle asks for in each cell.
pub spec fn solves(tiles: [Tile], puzzle: Puzzle, placements: [Placement]) -> Bool {
  is_arrangement(tiles, puzzle.shape, placements) and every cell, demand in puzzle.demands {
    match demand {
      :open => has_weight(tiles, placements[cell])
      :pinned(piece) | :kept(piece) => puzzle.tileset.number_of(placements[cell]) == piece
    }
  }
}

// A tileset has a placement, lets the search pick it and fits it to another just as the tiles say.
pub proof fn tileset_follows_tiles(tiles: [Tile], tileset: Tileset) {
  require tileset.is_made_from(tiles)
  claim every placement: Placement { tileset.has(placement) == is_allowed(tiles, placement) }
  claim every piece in tileset.pieces.value {
    piece.can_be_picked() == has_weight(tiles, piece.placement)
  }

  claim every a in tileset.pieces.value {
    every b in tileset.pieces.value {
      every side: Side {
        a.fits(side, b) == sides_match(tiles, a.placement, side, b.placement)
      }
    }
  }
}

// `Grid.of` accepts the arrangements, and nothing else.
pub proof fn fitting_is_arranging(
  tiles: [Tile],
  tileset: Tileset,
  shape: Shape,
  placements: [Placement],
) {
  require tileset.is_made_from(tiles)
  claim fit_together(tileset, shape, placements) == is_arrangement(tiles, shape, placements)

  tileset_follows_tiles(tiles, tileset)
  space.index_leads_back(shape)
  space.position_leads_back(shape)
}

// A network is accepted if it has some labels, and the user wrote each of them on a tile.
pub proof fn labels_come_from_tiles(tiles: [Tile], tileset: Tileset, network: Network) {
  require tileset.is_made_from(tiles)
  claim are_usable_networks([network], tileset)
    == (not network.is_empty() and every label in network {
      any tile in tiles { is_written_on(tile, label) }
    })

  prove every label: Text {
    every tile in tiles {
      every piece in tileset.pieces.value {
        if piece.is_turned(tile) {
          piece.labels.any(each => each.name == label) == is_written_on(tile, label)
        }
      }
    }
  } by {
    turning_keeps_labels(tile, piece, label)
  }
}

spec fn is_written_on(tile: Tile, label: Text) -> Bool {
  opaque

  [tile.north, tile.east, tile.south, tile.west, tile.up, tile.down].has(label)
}

proof fn turning_keeps_labels(tile: Tile, piece: Piece, label: Text) {
  require piece.is_turned(tile)
  claim piece.labels.any(each => each.name == label) == is_written_on(tile, label)

  spec rotation = piece.placement.rotation
  prove every way: Side {
    piece.labels[Int(way)] == tile.turned_label(rotation.side_facing(way), rotation)
  }

  prove every at in 0..6 { is_written_on(tile, piece.labels[at].name) } by {
    prove Int(Side.all[at]) == at
  }

  prove every at in 0..6 {
    piece.labels[Int(rotation.turn(Side.all[at]))].name
      == [tile.north, tile.east, tile.south, tile.west, tile.up, tile.down][at]
  }
}

// Pieces join a network just if the user's tiles do.
pub proof fn joining_follows_tiles(
  tiles: [Tile],
  tileset: Tileset,
  shape: Shape,
  networks: [Network],
  placements: [Placement],
) {
  require tileset.is_made_from(tiles) and every placement in placements { tileset.has(placement) }
  claim join_together(tileset, shape, placements, networks)
    == joins_all(tiles, shape, networks, placements)

  spec pieces = numbers_of(tileset, placements)
  prove every network in networks {
    is_joined_by(shape, exits_by_piece(tileset, network), pieces)
      == joins(tiles, shape, network, placements)
  } by {
    exits_follow_tiles(tiles, tileset, network)
  }
}

proof fn exits_follow_tiles(tiles: [Tile], tileset: Tileset, network: Network) {
  require tileset.is_made_from(tiles)
  claim every number, piece in tileset.pieces.value {
    exits_by_piece(tileset, network)[number] == exits_in(tiles, network, piece.placement)
  } by {
    prove every way: Side {
      network.has(piece.labels[Int(way)].name) == has_exit(tiles, network, piece.placement, way)
    }

    prove every at in 0..6 {
      exits_by_piece(tileset, network)[number][at] == exits_in(tiles, network, piece.placement)[at]
    } by {
      prove Int(Side.all[at]) == at
    }
  }
}

// Listing each network just once asks no more and no less.
pub proof fn repeats_are_ignored(
  tiles: [Tile],
  shape: Shape,
  earlier: [Network],
  added: [Network],
  placements: [Placement],
) {
  decreases added.size
  claim joins_all(tiles, shape, merged(earlier, added), placements)
    == (joins_all(tiles, shape, earlier, placements) and joins_all(tiles, shape, added, placements))

  if added.size > 0 {
    spec last = added[added.size - 1]
    repeats_are_ignored(tiles, shape, earlier, added[..added.size - 1], placements)
    prove every same: Network {
      if same == last {
        joins(tiles, shape, same, placements) == joins(tiles, shape, last, placements)
      }
    } by {
      label_order_is_ignored(tiles, shape, same, last, placements)
    }
  }
}

proof fn label_order_is_ignored(
  tiles: [Tile],
  shape: Shape,
  a: Network,
  b: Network,
  placements: [Placement],
) {
  require a == b
  claim joins(tiles, shape, a, placements) == joins(tiles, shape, b, placements)

  prove every label: Text { a.has(label) == b.has(label) }
}

// Any grid at all solves its puzzle, so it's an arrangement of the user's tiles that joins its
// networks.
pub proof fn grid_solves_puzzle(tiles: [Tile], grid: Grid) {
  require grid.puzzle.tileset.is_made_from(tiles)
  claim solves(tiles, grid.puzzle, grid.placements())
  claim joins_all(tiles, grid.shape(), grid.puzzle.networks, grid.placements())

  fitting_is_arranging(tiles, grid.puzzle.tileset, grid.shape(), grid.placements())
  prove numbers_of(grid.puzzle.tileset, grid.placements()) == grid.pieces
  joining_follows_tiles(
    tiles,
    grid.puzzle.tileset,
    grid.shape(),
    grid.puzzle.networks,
    grid.placements(),
  )
}

// If no list of pieces solves a puzzle, then no arrangement of the user's tiles does.
pub proof fn no_solution_is_missed(tiles: [Tile], puzzle: Puzzle, placements: [Placement]) {
  require puzzle.tileset.is_made_from(tiles)
  require every pieces: List<Size> { not puzzle.is_solved_by(pieces) }
  claim not (solves(tiles, puzzle, placements)
    and joins_all(tiles, puzzle.shape, puzzle.networks, placements))

  tileset_follows_tiles(tiles, puzzle.tileset)
  fitting_is_arranging(tiles, puzzle.tileset, puzzle.shape, placements)
  if solves(tiles, puzzle, placements) {
    spec pieces = numbers_of(puzzle.tileset, placements)
    prove puzzle.is_fitted_by(pieces) and not puzzle.is_solved_by(pieces)
    joining_follows_tiles(tiles, puzzle.tileset, puzzle.shape, puzzle.networks, placements)
  }
}

// The puzzle that a fill starts with asks for just what the user did.
pub proof fn solving_is_filling(
  tiles: [Tile],
  pins: [Pin],
  puzzle: Puzzle,
  placements: [Placement],
) {
  require every pin: Pin { puzzle.has_pin(pin) == pins.has(pin) }
  require every cell, demand in puzzle.demands {
    demand is :open or pins.any(pin => puzzle.shape.index_of(pin.cell) == cell)
  }

  claim solves(tiles, puzzle, placements) == is_fill(tiles, puzzle.shape, pins, placements)
}

// The puzzle that a repaint starts with asks for just what the user did.
pub proof fn solving_is_repainting(
  tiles: [Tile],
  before: Grid,
  area: [Cell],
  pins: [Pin],
  puzzle: Puzzle,
  placements: [Placement],
) {
  require before.is_reopened_as(puzzle, area, pins)
  claim solves(tiles, puzzle, placements) == is_repaint(tiles, before, area, pins, placements)

  spec shape = before.shape()
  space.position_leads_back(shape)

  prove every pin in pins { puzzle.has_pin(pin) }
  prove every cell: Cell {
    if before.is_pinned(cell) {
      before.get(cell) is some(placement)
        and before.puzzle.has_pin(Pin { cell, placement })
        and puzzle.has_pin(Pin { cell, placement })
    }
  }

  prove every pin in pins {
    if not area.has(pin.cell) { before.get(pin.cell) == pin.placement }
  }
}
