// A grid that's partly settled. When a cell loses choices, its neighbors lose those that no longer
// fit, and so on outward. Keeping networks joined is left to steering.stet.

import ./adjacency { Adjacency }
import ./cell_queue { CellQueue }
import ./choices { Choices, is_narrowed }
import ./consistency { are_allowed, is_consistent, is_passed_on, is_passed_to }
import ./consistency
import ./piece_set
import ./puzzle { Puzzle }
import ./ranking { Order }
import ./region { Region }
import ./space { Side }

pub type Board {
  pub readonly puzzle: Puzzle,
  pub readonly choices: Choices,
  adjacency: Adjacency,
  changed: CellQueue,
}
  claim @adjacency.allows_just_what_fits(@puzzle.tileset.pieces.value)
  claim are_allowed(@puzzle, @choices.sets())
  // No loss is forgotten.
  claim every cell in 0..@puzzle.demands.size {
    @changed.has(cell) or is_passed_on(@puzzle, @choices.sets(), cell)
  }
  claim @changed.is_queued.size == @puzzle.demands.size

// Whether this is a later state of the same board, from which `earlier` can still be restored.
pub spec fn Board.follows(self, earlier: Board) -> Bool {
  identical(@puzzle, earlier.puzzle) and @choices.remembers(earlier.choices, earlier.choices.mark())
}

pub fn Board.new(take puzzle: Puzzle, order: Order) -> Board {
  claim never panics
  claim identical(result.puzzle, old puzzle) and result.choices.focus is :whole_grid
  claim every pieces: List<Size> {
    if result.puzzle.is_solved_by(pieces) { result.choices.admits(pieces) }
  }

  pieces = puzzle.tileset.pieces.value
  pickable = piece_set.of(pieces.map(piece => piece.can_be_picked()))
  var choices = Choices(puzzle.demands.size, piece_set.of(List.filled(pieces.size, true)), order)
  for cell, demand in puzzle.demands {
    invariant choices.sets().size == puzzle.demands.size
    invariant every set in choices.sets() { set.size == pickable.size }
    invariant every each, set in choices.sets() {
      every piece: Size {
        if piece_set.has(set, piece) {
          piece < pieces.size and (each >= cell or puzzle.allows(each, piece))
        }
      }
    }

    invariant every placed: List<Size> {
      if puzzle.is_solved_by(placed) { choices.admits(placed) }
    }

    _ = match demand {
      :open => choices.narrow(cell, pickable)
      :pinned(piece) | :kept(piece) => choices.narrow(cell, piece_set.only(pieces.size, piece))
    }
  }

  adjacency = Adjacency(pieces)
  changed = CellQueue(puzzle.demands.size)
  Board { puzzle, choices, adjacency, changed }
}

// Leaves a cell with just this piece.
internal fn Board.settle(edit self, cell: Size, piece: Size) {
  proved require piece < @puzzle.tileset.pieces.size
  require cell < @puzzle.shape.cell_count
  claim never panics
  claim @follows(old self)
  claim every pieces: List<Size> {
    if (old @choices).admits(pieces) and cell < pieces.size {
      @choices.admits(pieces) == (pieces[cell] == piece)
    }
  }

  claim every other: Size {
    other == piece or not piece_set.has(@choices.sets()[cell], other)
  }

  _ = @narrow(cell, piece_set.only(@puzzle.tileset.pieces.size, piece))
}

// Removes this piece from a cell's choices, and every piece that's alike there.
internal fn Board.rule_out(edit self, cell: Size, piece: Size) {
  proved require piece < @puzzle.tileset.pieces.size
  require cell < @puzzle.shape.cell_count
  claim never panics
  claim @follows(old self)
  claim every pieces: List<Size> {
    if (old @choices).admits(pieces) and cell < pieces.size {
      @choices.admits(pieces) == not @puzzle.are_alike(cell, piece, pieces[cell])
    }
  }

  var others = piece_set.empty(@puzzle.tileset.pieces.size)
  choices = piece_set.list(@choices.at(cell))
  for at, other in choices {
    invariant every each: Size {
      piece_set.has(others, each)
        == (choices[..at].has(each) and not @puzzle.are_alike(cell, piece, each))
    }

    if not @puzzle.are_alike(cell, piece, other) { piece_set.add(edit others, other) }
  }

  _ = @narrow(cell, others)
}

pub spec fn Board.has_shrunk_if(self, has_lost: Bool, earlier: Board) -> Bool {
  if has_lost {
    @choices.total() < earlier.choices.total()
  } else {
    @choices.total() == earlier.choices.total() and @choices.sets() == earlier.choices.sets()
  }
}

// Leaves each of these cells with just its choices that are in `kept`. Returns true if any lost
// one.
internal fn Board.narrow_all(edit self, cells: [Size], kept: [u64]) -> Bool {
  proved require kept.size == piece_set.word_count(@puzzle.tileset.pieces.size)
  proved require every cell in cells { cell < @puzzle.shape.cell_count }
  claim never panics
  claim @follows(old self) and @has_shrunk_if(result, old self)
  claim every placed: List<Size> {
    if (old @choices).admits(placed)
        and every cell in cells { cell < placed.size and piece_set.has(kept, placed[cell]) } {
      @choices.admits(placed)
    }
  }

  var has_lost = false
  for cell in cells {
    if @narrow(cell, kept) { has_lost = true }
  }

  has_lost
}

// Passes on every loss. If that leaves some cell with no choices, it stops and returns false.
pub fn Board.pass_on_losses(edit self) -> Bool {
  claim never panics
  claim @follows(old self) and @keeps_solutions(old self)
  claim @choices.total() <= old @choices.total()
  claim every placed: List<Size> {
    if @puzzle.is_solved_by(placed) and @choices.admits(placed) { result }
  }

  claim if result { is_consistent(@puzzle, @choices.sets()) }

  var pieces = piece_set.empty(@puzzle.tileset.pieces.size), fitting = copy pieces

  // A cell stays in the queue until all its neighbors have heard from it.
  while @changed.first() is some(cell) {
    decreases (@choices.total(), @changed.count())
    invariant @choices.total() <= old @choices.total()
    invariant @follows(old self) and @keeps_solutions(old self)

    if @is_dead_end(cell) { return false }

    spec set = @choices.sets()[cell]
    spec before = self
    for at, side in Side.all {
      invariant @follows(old self) and @keeps_solutions(old self)
      invariant @only_queues_losses(before)
      invariant @changed.has(cell) and @choices.sets()[cell] == set
      invariant every done: Side {
        if Int(done) < at { is_passed_to(@puzzle, @choices.sets(), cell, done) }
      }

      if not @pass_on(cell, side, edit pieces, edit fitting) { return false }
    }

    @changed.remove(cell)
  }

  true
}

// Removes the choices beside a cell that no longer fit it, and returns false if none are left. The
// two sets are scratch space.
inline fn Board.pass_on(
  edit self,
  cell: Size,
  side: Side,
  edit pieces: [u64],
  edit fitting: [u64],
) -> Bool {
  proved require pieces.size == piece_set.word_count(@puzzle.tileset.pieces.size)
    and fitting.size == pieces.size
  proved require cell < @puzzle.shape.cell_count
  claim never panics
  claim @follows(old self) and @keeps_solutions(old self) and @only_queues_losses(old self)
  claim every placed: List<Size> {
    if @puzzle.is_solved_by(placed) and @choices.admits(placed) { result }
  }

  claim every each: Size { @changed.has(each) or not (old @changed).has(each) }
  claim @choices.sets()[cell] == (old @choices).sets()[cell]
  claim every each: Side {
    if each == side or is_passed_to(@puzzle, old @choices.sets(), cell, each) {
      is_passed_to(@puzzle, @choices.sets(), cell, each)
    }
  }

  other = @puzzle.shape.neighbor(cell, side) else return true
  pieces.copy_from(@choices.at(cell))
  @adjacency.find_fitting(edit pieces, side, edit fitting)

  // This is why it's safe: a solution's piece over there fits its piece here.
  prove every placed: List<Size> {
    if @puzzle.is_solved_by(placed) and @choices.admits(placed) {
      @adjacency.may_touch(placed[cell], side, placed[other])
        and piece_set.has(fitting, placed[other])
    }
  }

  has_lost = @narrow(other, fitting)
  spec sets = @choices.sets()
  prove consistency.supports(@puzzle.tileset.pieces.value, sets[cell], side, sets[other])
  not (has_lost and @is_dead_end(other))
}

pub spec fn Board.keeps_solutions(self, earlier: Board) -> Bool {
  every pieces: List<Size> {
    if @puzzle.is_solved_by(pieces) and earlier.choices.admits(pieces) { @choices.admits(pieces) }
  }
}

// The queue only grows when a choice is lost, so it can't keep growing.
spec fn Board.only_queues_losses(self, earlier: Board) -> Bool {
  @choices.total() < earlier.choices.total()
    or (@choices.total() == earlier.choices.total()
      and @changed.is_queued == earlier.changed.is_queued)
}

// Goes back to a mark of `choices`, which must have been taken with no losses left to pass on.
internal fn Board.restore(edit self, mark: Size) {
  proved require mark <= @choices.mark()
  proved require is_consistent(@puzzle, @choices.sets_at(mark))
  claim never panics
  claim identical(@puzzle, old @puzzle)
  claim @choices.mark() == mark and @choices.remembers(old @choices, mark)

  @choices.restore(mark)
  @changed.clear()
}

// Has `choices.next_cell` look only in this region.
internal fn Board.focus_on(edit self, take region: Region) {
  proved require region.is_within(@puzzle.shape.cell_count)
  claim never panics
  claim identical(@puzzle, old @puzzle) and identical(@choices.focus, old region)
  claim @choices.sets() == old @choices.sets() and @choices.mark() == old @choices.mark()

  @choices.focus_on(region, @puzzle.shape.cell_count)
}

// Leaves a cell with just its choices that are in `kept`. Returns true if it lost one.
internal fn Board.narrow(edit self, cell: Size, kept: [u64]) -> Bool {
  proved require kept.size == piece_set.word_count(@puzzle.tileset.pieces.size)
  proved require cell < @puzzle.shape.cell_count
  claim never panics
  claim @follows(old self)
  claim every each: Size { @changed.has(each) or not (old @changed).has(each) }
  claim is_narrowed(@choices.sets(), old @choices.sets(), cell, kept)
  claim @only_queues_losses(old self) and @has_shrunk_if(result, old self)

  has_lost = @choices.narrow(cell, kept)
  proof consistency.narrowing_is_local(@puzzle, @choices.sets(), old @choices.sets(), cell, kept)
  if has_lost { @changed.push(cell, piece_set.count(@choices.at(cell))) }
  has_lost
}

fn Board.is_dead_end(self, cell: Size) -> Bool {
  require cell < @puzzle.shape.cell_count
  claim every pieces: List<Size> {
    if pieces.size == @puzzle.shape.cell_count and @choices.admits(pieces) { not result }
  }

  claim result == (piece_set.first(@choices.sets()[cell]) is none)

  piece_set.first(@choices.at(cell)) is none
}
