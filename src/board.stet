// A grid that's partly settled. When a cell loses choices, its neighbors lose those that no longer
// fit, and so on outward.

import ./adjacency { Adjacency }
import ./choices { Choices }
import ./piece_set
import ./puzzle { Puzzle }
import ./ranking { Order }
import ./space { Side }

pub type Board {
  pub readonly puzzle: Puzzle,
  pub readonly choices: Choices,
  adjacency: Adjacency,
  // The cells whose losses haven't been passed on yet.
  changed: CellQueue,
}

pub fn Board.new(take puzzle: Puzzle, order: Order) -> Board {
  pieces = puzzle.tileset.pieces.value
  pickable = piece_set.of(pieces.map(piece => piece.can_be_picked()))
  var choices = Choices(puzzle.demands.size, piece_set.of(List.filled(pieces.size, true)), order)
  var changed = CellQueue(puzzle.demands.size)
  for cell, demand in puzzle.demands {
    _ = match demand {
      :open => choices.narrow(cell, pickable)
      :pinned(piece) | :kept(piece) => choices.narrow(cell, piece_set.only(pieces.size, piece))
    }

    changed.push(cell)
  }

  adjacency = Adjacency(pieces)
  Board { puzzle, choices, adjacency, changed }
}

// Leaves a cell with just this piece.
pub fn Board.settle(edit self, cell: Size, piece: Size) {
  _ = @narrow(cell, piece_set.only(@puzzle.tileset.pieces.size, piece))
}

// Leaves a cell with its other pieces.
pub fn Board.rule_out(edit self, cell: Size, piece: Size) {
  var others = copy @choices.at(cell)
  piece_set.remove_all(edit others, piece_set.only(@puzzle.tileset.pieces.size, piece))
  _ = @narrow(cell, others)
}

// Passes on every loss. If that leaves some cell with no choices, it stops and returns that cell.
pub fn Board.propagate(edit self) -> Size? {
  var pieces = piece_set.empty(@puzzle.tileset.pieces.size), fitting = copy pieces
  while @changed.pop() is some(cell) {
    if @is_dead_end(cell) { return cell }

    for side in Side.all {
      other = @puzzle.shape.neighbor(cell, side) else continue
      pieces.copy_from(@choices.at(cell))
      @adjacency.find_fitting(edit pieces, side, edit fitting)
      if @narrow(other, fitting) and @is_dead_end(other) { return other }
    }
  }

  none
}

// Goes back to a mark of `choices`, which must have been taken with no losses left to pass on.
pub fn Board.restore(edit self, mark: Size) {
  @choices.restore(mark)
  @changed.clear()
}

fn Board.narrow(edit self, cell: Size, kept: [u64]) -> Bool {
  has_lost = @choices.narrow(cell, kept)
  if has_lost { @changed.push(cell) }
  has_lost
}

fn Board.is_dead_end(self, cell: Size) -> Bool { piece_set.first(@choices.at(cell)) is none }

// A queue that has no cell twice.
type CellQueue { cells: Deque<Size>, is_queued: List<Bool> }

fn CellQueue.new(cell_count: Size) -> CellQueue {
  CellQueue { cells: Deque(), is_queued: List.filled(cell_count, false) }
}

fn CellQueue.push(edit self, cell: Size) {
  if not replace(edit @is_queued[cell], true) { @cells.push_back(cell) }
}

fn CellQueue.pop(edit self) -> Size? {
  cell = try @cells.pop_front()
  @is_queued[cell] = false
  cell
}

fn CellQueue.clear(edit self) {
  while @pop() is not none {}
}
