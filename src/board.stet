// A grid that's partly settled. When a cell loses choices, its neighbors lose those that no longer
// fit, and so on outward.

import ./adjacency { Adjacency }
import ./choices { Choices }
import ./piece_set
import ./puzzle { Puzzle }
import ./ranking { Order }
import ./space { Side }

pub type Board {
  pub readonly puzzle: Puzzle,
  pub readonly choices: Choices,
  adjacency: Adjacency,
  // The cells whose losses haven't been passed on yet.
  changed: CellQueue,
}
  claim @adjacency.joins_all_that_fit(@puzzle.tileset.pieces.value)
  claim @choices.sets().size == @puzzle.shape.cell_count

// Whether this is a later state of the same board, from which `earlier` can still be restored.
pub spec fn Board.follows(self, earlier: Board) -> Bool {
  identical(@puzzle, earlier.puzzle) and @choices.remembers(earlier.choices, earlier.choices.mark())
}

pub fn Board.new(take puzzle: Puzzle, order: Order) -> Board {
  claim identical(result.puzzle, old puzzle)
  claim every pieces: List<Size> {
    if result.puzzle.is_solved_by(pieces) { result.choices.admits(pieces) }
  }

  pieces = puzzle.tileset.pieces.value
  pickable = piece_set.of(pieces.map(piece => piece.can_be_picked()))
  var choices = Choices(puzzle.demands.size, piece_set.of(List.filled(pieces.size, true)), order)
  var changed = CellQueue(puzzle.demands.size)
  for cell, demand in puzzle.demands {
    invariant choices.sets().size == puzzle.demands.size
    invariant every placed: List<Size> {
      if puzzle.is_solved_by(placed) { choices.admits(placed) }
    }

    _ = match demand {
      :open => choices.narrow(cell, pickable)
      :pinned(piece) | :kept(piece) => choices.narrow(cell, piece_set.only(pieces.size, piece))
    }

    changed.push(cell)
  }

  adjacency = Adjacency(pieces)
  Board { puzzle, choices, adjacency, changed }
}

// Leaves a cell with just this piece.
pub fn Board.settle(edit self, cell: Size, piece: Size) {
  require cell < @puzzle.shape.cell_count
  claim @follows(old self)
  claim every pieces: List<Size> {
    if (old @choices).admits(pieces) and pieces.get(cell) == piece { @choices.admits(pieces) }
  }

  _ = @narrow(cell, piece_set.only(@puzzle.tileset.pieces.size, piece))
}

// Leaves a cell with its other pieces.
pub fn Board.rule_out(edit self, cell: Size, piece: Size) {
  require cell < @puzzle.shape.cell_count
  claim @follows(old self)
  claim every pieces: List<Size> {
    if (old @choices).admits(pieces) and cell < pieces.size and pieces[cell] != piece {
      @choices.admits(pieces)
    }
  }

  var others = copy @choices.at(cell)
  piece_set.remove_all(edit others, piece_set.only(@puzzle.tileset.pieces.size, piece))
  _ = @narrow(cell, others)
}

// Passes on every loss. If that leaves some cell with no choices, it stops and returns false.
pub fn Board.propagate(edit self) -> Bool {
  claim @follows(old self)

  // No solution is lost, and a dead end is only reported if there's none to lose.
  claim @keeps_solutions(old self)
  claim every placed: List<Size> {
    if @puzzle.is_solved_by(placed) and @choices.admits(placed) { result }
  }

  var pieces = piece_set.empty(@puzzle.tileset.pieces.size), fitting = copy pieces
  while @changed.pop() is some(cell) {
    invariant @follows(old self) and @keeps_solutions(old self)

    if @is_dead_end(cell) { return false }

    for side in Side.all {
      invariant @follows(old self) and @keeps_solutions(old self)

      other = @puzzle.shape.neighbor(cell, side) else continue
      pieces.copy_from(@choices.at(cell))
      @adjacency.find_fitting(edit pieces, side, edit fitting)

      // This is why it's safe: a solution's piece over there fits its piece here.
      prove every placed: List<Size> {
        if @puzzle.is_solved_by(placed) and @choices.admits(placed) {
          @adjacency.joins(placed[cell], side, placed[other])
            and piece_set.has(fitting, placed[other])
        }
      }

      if @narrow(other, fitting) and @is_dead_end(other) { return false }
    }
  }

  true
}

spec fn Board.keeps_solutions(self, earlier: Board) -> Bool {
  every pieces: List<Size> {
    if @puzzle.is_solved_by(pieces) and earlier.choices.admits(pieces) { @choices.admits(pieces) }
  }
}

// Goes back to a mark of `choices`, which must have been taken with no losses left to pass on.
pub fn Board.restore(edit self, mark: Size) {
  claim identical(@puzzle, old @puzzle)
  claim @choices.mark() == mark and @choices.remembers(old @choices, mark)

  @choices.restore(mark)
  @changed.clear()
}

fn Board.narrow(edit self, cell: Size, kept: [u64]) -> Bool {
  proved require cell < @puzzle.shape.cell_count
  claim @follows(old self)
  claim every pieces: List<Size> {
    if (old @choices).admits(pieces) and cell < pieces.size and piece_set.has(kept, pieces[cell]) {
      @choices.admits(pieces)
    }
  }

  has_lost = @choices.narrow(cell, kept)
  if has_lost { @changed.push(cell) }
  has_lost
}

fn Board.is_dead_end(self, cell: Size) -> Bool {
  require cell < @puzzle.shape.cell_count
  claim every pieces: List<Size> {
    if pieces.size == @puzzle.shape.cell_count and @choices.admits(pieces) { not result }
  }

  piece_set.first(@choices.at(cell)) is none
}

// A queue that has no cell twice.
type CellQueue { cells: Deque<Size>, is_queued: List<Bool> }

fn CellQueue.new(cell_count: Size) -> CellQueue {
  CellQueue { cells: Deque(), is_queued: List.filled(cell_count, false) }
}

fn CellQueue.push(edit self, cell: Size) {
  if not replace(edit @is_queued[cell], true) { @cells.push_back(cell) }
}

fn CellQueue.pop(edit self) -> Size? {
  cell = try @cells.pop_front()
  @is_queued[cell] = false
  cell
}

fn CellQueue.clear(edit self) {
  while @pop() is not none {}
}
