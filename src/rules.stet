// Says what a right answer is, in terms of the tiles, pins and area that the user wrote. The search
// works with numbered pieces instead, and the lemmas here show that the two accounts agree.

import ./grid { Grid, fit_together, holds }
import ./puzzle { Pin, Puzzle }
import ./space { Cell, Shape, Side }
import ./space
import ./tiles { Placement, Tile, Tileset }

// Whether this is one of the tiles, in a rotation that it allows.
pub spec fn is_allowed(tiles: [Tile], placement: Placement) -> Bool {
  any tile in tiles {
    tile.name == placement.tile and tile.rotations.has(placement.rotation)
  }
}

pub spec fn has_weight(tiles: [Tile], placement: Placement) -> Bool {
  any tile in tiles { tile.name == placement.tile and tile.weight > 0.0 }
}

// Whether the labels and arrows agree where `b` touches this side of `a`.
pub spec fn sides_match(tiles: [Tile], a: Placement, side: Side, b: Placement) -> Bool {
  every first in tiles {
    every second in tiles {
      if first.name == a.tile and second.name == b.tile {
        first.turned_label(a.rotation.side_facing(side), a.rotation)
          == second.turned_label(b.rotation.side_facing(side.opposite()), b.rotation)
      }
    }
  }
}

spec fn touches(cell: Cell, side: Side, other: Cell) -> Bool {
  other.x - cell.x == side.dx and other.y - cell.y == side.dy and other.z - cell.z == side.dz
}

// An arrangement has an allowed placement for each cell in reading order, and its touching sides
// match.
pub spec fn is_arrangement(tiles: [Tile], shape: Shape, placements: [Placement]) -> Bool {
  placements.size == shape.cell_count
    and (every placement in placements { is_allowed(tiles, placement) })
    and every cell: Cell {
      every other: Cell {
        every side: Side {
          if touches(cell, side, other)
              and shape.index_of(cell) is some(here)
              and shape.index_of(other) is some(there) {
            sides_match(tiles, placements[here], side, placements[there])
          }
        }
      }
    }
}

// A fill is an arrangement that holds the pins, and has a tile of positive weight in every other
// cell.
pub spec fn is_fill(tiles: [Tile], shape: Shape, pins: [Pin], placements: [Placement]) -> Bool {
  is_arrangement(tiles, shape, placements)
    and (every pin in pins { holds(shape, placements, pin) })
    and every index, placement in placements {
      has_weight(tiles, placement) or pins.any(pin => shape.index_of(pin.cell) == index)
    }
}

// A repaint is an arrangement that holds the new pins, and is the same as before at each old pin
// and outside the area. It has a tile of positive weight in every other cell.
pub spec fn is_repaint(
  tiles: [Tile],
  before: Grid,
  area: [Cell],
  pins: [Pin],
  placements: [Placement],
) -> Bool {
  is_arrangement(tiles, before.shape(), placements)
    and (every pin in pins { holds(before.shape(), placements, pin) })
    and every cell: Cell {
      if before.shape().index_of(cell) is some(index) {
        if before.is_pinned(cell) or not area.has(cell) {
          before.get(cell) == placements[index]
        } else {
          has_weight(tiles, placements[index]) or pins.any(pin => pin.cell == cell)
        }
      }
    }
}

// Whether the placements are an arrangement with what the puzzle asks for in each cell.
pub spec fn solves(tiles: [Tile], puzzle: Puzzle, placements: [Placement]) -> Bool {
  is_arrangement(tiles, puzzle.shape, placements) and every cell, demand in puzzle.demands {
    match demand {
      :open => has_weight(tiles, placements[cell])
      :pinned(piece) | :kept(piece) => puzzle.tileset.number_of(placements[cell]) == piece
    }
  }
}

// A tileset has a placement, lets the search pick it and fits it to another just as the tiles say.
pub proof fn tileset_follows_tiles(tiles: [Tile], tileset: Tileset) {
  require tileset.is_made_from(tiles)
  claim every placement: Placement { tileset.has(placement) == is_allowed(tiles, placement) }
  claim every piece in tileset.pieces.value {
    piece.can_be_picked() == has_weight(tiles, piece.placement)
  }

  claim every a in tileset.pieces.value {
    every b in tileset.pieces.value {
      every side: Side {
        a.fits(side, b) == sides_match(tiles, a.placement, side, b.placement)
      }
    }
  }
}

// `Grid.of` accepts the arrangements, and nothing else.
pub proof fn fitting_is_arranging(
  tiles: [Tile],
  tileset: Tileset,
  shape: Shape,
  placements: [Placement],
) {
  require tileset.is_made_from(tiles)
  claim fit_together(tileset, shape, placements) == is_arrangement(tiles, shape, placements)

  tileset_follows_tiles(tiles, tileset)
  space.index_leads_back(shape)
  space.position_leads_back(shape)
}

// Any grid at all solves its puzzle, so it's an arrangement of the user's tiles.
pub proof fn grid_solves_puzzle(tiles: [Tile], grid: Grid) {
  require grid.puzzle.tileset.is_made_from(tiles)
  claim solves(tiles, grid.puzzle, grid.placements())

  fitting_is_arranging(tiles, grid.puzzle.tileset, grid.shape(), grid.placements())
}

// If no list of pieces solves a puzzle, then no arrangement of the user's tiles does.
pub proof fn no_solution_is_missed(tiles: [Tile], puzzle: Puzzle, placements: [Placement]) {
  require puzzle.tileset.is_made_from(tiles)
  require every pieces: List<Size> { not puzzle.is_solved_by(pieces) }
  claim not solves(tiles, puzzle, placements)

  tileset_follows_tiles(tiles, puzzle.tileset)
  fitting_is_arranging(tiles, puzzle.tileset, puzzle.shape, placements)
  spec pieces = placements.map(placement => puzzle.tileset.number_of(placement) else 0)
  prove if solves(tiles, puzzle, placements) { puzzle.is_solved_by(pieces) }
}

// The puzzle that a repaint starts with asks for just what the user did.
pub proof fn solving_is_repainting(
  tiles: [Tile],
  before: Grid,
  area: [Cell],
  pins: [Pin],
  puzzle: Puzzle,
  placements: [Placement],
) {
  require before.is_reopened_as(puzzle, area, pins)
  claim solves(tiles, puzzle, placements) == is_repaint(tiles, before, area, pins, placements)

  spec shape = before.shape()
  space.position_leads_back(shape)

  prove every pin in pins { puzzle.has_pin(pin) }
  prove every cell: Cell {
    if before.is_pinned(cell) {
      before.get(cell) is some(placement)
        and before.puzzle.has_pin(Pin { cell, placement })
        and puzzle.has_pin(Pin { cell, placement })
    }
  }

  prove every pin in pins {
    if not area.has(pin.cell) { before.get(pin.cell) == pin.placement }
  }
}
