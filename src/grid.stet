// A finished arrangement.

import ./puzzle { Puzzle }
import ./space { Cell, Shape }
import ./tiles { Placement }

pub type Grid { internal readonly puzzle: Puzzle, internal readonly pieces: List<Size> }
  // Touching sides match, and every pinned or kept cell holds what it has to.
  claim @puzzle.is_solved_by(@pieces)

// The search's answer is checked, so that a bug there can't produce a grid that doesn't fit.
internal fn Grid.checked(take puzzle: Puzzle, take pieces: List<Size>) -> Grid {
  if puzzle.find_misfit(pieces) is not none { panic("the search only places pieces that fit") }
  Grid { puzzle, pieces }
}

pub fn Grid.shape(self) -> Shape { @puzzle.shape }

// Returns what a cell holds, or none if it's outside the grid.
pub fn Grid.get(self, cell: Cell) -> read Placement? {
  @puzzle.tileset.pieces[@pieces[try @puzzle.shape.index_of(cell)]].placement
}

// Lists what every cell holds, in the order of `Shape.cells`.
pub fn Grid.placements(self) -> List<Placement> {
  @pieces.map(piece => @puzzle.tileset.pieces[piece].placement)
}
