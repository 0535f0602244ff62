// Says when a grid's sets of choices have no losses left to pass on. This file is only for proofs.

import ./choices { are_among, is_narrowed }
import ./piece_set
import ./puzzle { Puzzle, alike_piece_solves }
import ./region { Region }
import ./space { Side }
import ./space
import ./tiles { Piece }

// Whether each cell has only choices that the puzzle allows there.
pub spec fn are_allowed(puzzle: Puzzle, sets: [List<u64>]) -> Bool {
  sets.size == puzzle.demands.size and every cell, set in sets {
    set.size == piece_set.word_count(puzzle.tileset.pieces.size) and every piece: Size {
      if piece_set.has(set, piece) { puzzle.allows(cell, piece) }
    }
  }
}

// Whether each piece of `beside` fits this side of some piece of `set`.
pub spec fn supports(pieces: [Piece], set: [u64], side: Side, beside: [u64]) -> Bool {
  opaque

  every other in 0..pieces.size {
    if piece_set.has(beside, other) {
      any piece in 0..pieces.size {
        piece_set.has(set, piece) and pieces[piece].fits(side, pieces[other])
      }
    }
  }
}

// Whether the neighbor on this side, if there is one, has lost all that doesn't fit the cell.
pub spec fn is_passed_to(puzzle: Puzzle, sets: [List<u64>], cell: Size, side: Side) -> Bool {
  if puzzle.shape.neighbor(cell, side) is some(other) {
    cell < sets.size
      and other < sets.size
      and supports(puzzle.tileset.pieces.value, sets[cell], side, sets[other])
  }
}

// Whether a cell has a choice left, and its neighbors have lost all that doesn't fit it.
pub spec fn is_passed_on(puzzle: Puzzle, sets: [List<u64>], cell: Size) -> Bool {
  cell < sets.size
    and piece_set.first(sets[cell]) is not none
    and every side: Side { is_passed_to(puzzle, sets, cell, side) }
}

pub spec fn is_consistent(puzzle: Puzzle, sets: [List<u64>]) -> Bool {
  opaque

  are_allowed(puzzle, sets) and every cell in 0..sets.size { is_passed_on(puzzle, sets, cell) }
}

// When a cell loses choices, only that cell has something new to pass on.
pub proof fn narrowing_is_local(
  puzzle: Puzzle,
  after: [List<u64>],
  before: [List<u64>],
  cell: Size,
  kept: [u64],
) {
  require is_narrowed(after, before, cell, kept)
  claim every other: Size {
    every side: Side {
      if other != cell and is_passed_to(puzzle, before, other, side) {
        is_passed_to(puzzle, after, other, side)
      }
    }
  }
}

// If no solution among the choices has this piece in the cell, then none has one that's alike.
pub proof fn alike_pieces_fail(puzzle: Puzzle, sets: [List<u64>], cell: Size, piece: Size) {
  require is_consistent(puzzle, sets) and cell < sets.size and piece_set.has(sets[cell], piece)
  require piece < puzzle.tileset.pieces.size
  require every pieces: List<Size> {
    not (puzzle.is_solved_by(pieces) and are_among(pieces, sets) and pieces.get(cell) == piece)
  }

  claim every pieces: List<Size> {
    if puzzle.is_solved_by(pieces) and are_among(pieces, sets) {
      cell < pieces.size and not puzzle.are_alike(cell, piece, pieces[cell])
    }
  } by {
    if puzzle.are_alike(cell, piece, pieces[cell]) {
      alike_piece_solves(puzzle, pieces, cell, piece)
    }
  }
}

// Once every loss is passed on and no cell has two choices, the ones that are left fit together.
pub proof fn last_choices_fit(puzzle: Puzzle, sets: [List<u64>], pieces: [Size]) {
  require is_consistent(puzzle, sets) and every set in sets { piece_set.size_of(set) <= 1 }
  require pieces.size == sets.size and are_among(pieces, sets)
  claim puzzle.is_fitted_by(pieces)
  claim every other: List<Size> {
    if other.size == pieces.size and are_among(other, sets) { other == pieces }
  }

  prove every cell, set in sets {
    every piece: Size { not (piece_set.has(set, piece) and piece != pieces[cell]) }
  } by {
    if piece_set.has(set, piece) and piece != pieces[cell] {
      piece_set.counts_both(set, piece, pieces[cell])
    }
  }

  prove every cell, piece in pieces {
    every side: Side {
      if puzzle.shape.neighbor(cell, side) is some(other) {
        puzzle.tileset.pieces[piece].fits(side, puzzle.tileset.pieces[pieces[other]])
      }
    }
  } by {
    prove is_passed_on(puzzle, sets, cell) and is_passed_to(puzzle, sets, cell, side)
    if puzzle.shape.neighbor(cell, side) is some(other) {
      prove piece_set.has(sets[other], pieces[other]) and puzzle.allows(other, pieces[other])
    }
  }
}

// An arrangement with each of a region's cells changed to its first choice.
pub spec fn grafted(pieces: [Size], sets: [List<u64>], region: Region) -> List<Size> {
  opaque

  require pieces.size == sets.size
  claim result.size == pieces.size
  claim every cell, piece in result {
    piece == if region.has(cell) { piece_set.first(sets[cell]) else 0 } else { pieces[cell] }
  }

  range_list(0, pieces.size).map(cell => {
    if region.has(cell) { piece_set.first(sets[cell]) else 0 } else { pieces[cell] }
  })
}

// Once a walled-off region is filled, that filling can take the place of any solution's own, unless
// there are networks.
pub proof fn graft_solves(puzzle: Puzzle, sets: [List<u64>], region: Region, pieces: [Size]) {
  require is_consistent(puzzle, sets) and region.is_walled_off(puzzle)
  require every cell, set in sets { not region.has(cell) or piece_set.size_of(set) <= 1 }
  require puzzle.is_solved_by(pieces) and puzzle.networks.is_empty()
  claim puzzle.is_solved_by(grafted(pieces, sets, region))
  claim every cell, piece in grafted(pieces, sets, region) {
    if region.has(cell) { piece_set.has(sets[cell], piece) }
  }

  spec graft = grafted(pieces, sets, region)
  prove every cell, piece in graft {
    puzzle.allows(cell, piece)
      and if region.has(cell) or puzzle.demands[cell] is not :open {
        piece_set.has(sets[cell], piece)
      }
  } by {
    prove is_passed_on(puzzle, sets, cell)
  }

  prove every cell, set in sets {
    every piece: Size {
      not (region.has(cell) and piece_set.has(set, piece) and piece != graft[cell])
    }
  } by {
    if region.has(cell) and piece_set.has(set, piece) and piece != graft[cell] {
      piece_set.counts_both(set, piece, graft[cell])
    }
  }

  prove every cell, piece in graft {
    every side: Side {
      if region.has(cell) and puzzle.shape.neighbor(cell, side) is some(other) {
        puzzle.tileset.pieces[piece].fits(side, puzzle.tileset.pieces[graft[other]])
      }
    }
  } by {
    prove is_passed_on(puzzle, sets, cell) and is_passed_to(puzzle, sets, cell, side)
    if region.has(cell) and puzzle.shape.neighbor(cell, side) is some(other) {
      prove region.has(other) or puzzle.demands[other] is not :open
      prove piece_set.has(sets[other], graft[other]) and puzzle.allows(other, graft[other])
    }
  }

  prove every cell, piece in graft {
    every side: Side {
      if puzzle.shape.neighbor(cell, side) is some(other) {
        puzzle.tileset.pieces[piece].fits(side, puzzle.tileset.pieces[graft[other]])
      }
    }
  } by {
    space.neighbor_leads_back(puzzle.shape, cell, side)
    if puzzle.shape.neighbor(cell, side) is some(other) and region.has(other) {
      prove puzzle.tileset.pieces[graft[other]].fits(side.opposite(), puzzle.tileset.pieces[piece])
    }
  }
}
