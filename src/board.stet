// A grid that's partly settled. When a cell loses choices, its neighbors lose those that no longer
// fit, and so on outward.

import ./adjacency { Adjacency }
import ./cell_queue { CellQueue }
import ./choices { Choices, is_narrowed }
import ./consistency { are_allowed, is_consistent, is_passed_on, is_passed_to }
import ./consistency
import ./leeway { Leeway }
import ./lookout { Lookout }
import ./network { exits_by_piece, exits_of }
import ./piece_set
import ./puzzle { Puzzle }
import ./ranking { Order }
import ./region { Region }
import ./space { Side }

// A false start has the number of the network that got its first cell.
pub type Cut = false_start(Size) | later

pub type Board {
  pub readonly puzzle: Puzzle,
  pub readonly choices: Choices,
  adjacency: Adjacency,
  changed: CellQueue,
  // These have one for each of the puzzle's networks.
  lookouts: List<Lookout>,
  leeways: List<Leeway>,
  // Set if the last `propagate` stopped because too many cells were cut off from a network. They
  // haven't been taken off it, so the board should be restored.
  pub readonly cut: Cut? = none,
}
  claim @adjacency.joins_just_what_fits(@puzzle.tileset.pieces.value)
  claim are_allowed(@puzzle, @choices.sets())
  // No loss is forgotten.
  claim every cell in 0..@puzzle.demands.size {
    @changed.has(cell) or is_passed_on(@puzzle, @choices.sets(), cell)
  }
  claim @changed.is_queued.size == @puzzle.demands.size
  claim are_watching(@lookouts, @puzzle, @choices)
  claim @leeways.size == @puzzle.networks.size
  claim every leeway in @leeways {
    if leeway.foothold is some(foothold) { foothold.cell < @puzzle.shape.cell_count }
  }
  claim if @cut is some(:false_start(network)) { network < @puzzle.networks.size }

spec fn are_watching(lookouts: [Lookout], puzzle: Puzzle, choices: Choices) -> Bool {
  opaque

  lookouts.size == puzzle.networks.size and every at, lookout in lookouts {
    lookout.piece_exits == exits_by_piece(puzzle.tileset, puzzle.networks[at])
      and lookout.suits(puzzle.shape, choices)
  }
}

// Whether this is a later state of the same board, from which `earlier` can still be restored.
pub spec fn Board.follows(self, earlier: Board) -> Bool {
  identical(@puzzle, earlier.puzzle) and @choices.remembers(earlier.choices, earlier.choices.mark())
}

pub fn Board.new(take puzzle: Puzzle, order: Order, fresh_starts: Size = 0) -> Board {
  claim never panics
  claim identical(result.puzzle, old puzzle) and result.choices.focus is :whole_grid
  claim every pieces: List<Size> {
    if result.puzzle.is_solved_by(pieces) { result.choices.admits(pieces) }
  }

  pieces = puzzle.tileset.pieces.value
  pickable = piece_set.of(pieces.map(piece => piece.can_be_picked()))
  var choices = Choices(puzzle.demands.size, piece_set.of(List.filled(pieces.size, true)), order)
  for cell, demand in puzzle.demands {
    invariant choices.sets().size == puzzle.demands.size
    invariant every set in choices.sets() { set.size == pickable.size }
    invariant every each, set in choices.sets() {
      every piece: Size {
        if piece_set.has(set, piece) {
          piece < pieces.size and (each >= cell or puzzle.allows(each, piece))
        }
      }
    }

    invariant every placed: List<Size> {
      if puzzle.is_solved_by(placed) { choices.admits(placed) }
    }

    _ = match demand {
      :open => choices.narrow(cell, pickable)
      :pinned(piece) | :kept(piece) => choices.narrow(cell, piece_set.only(pieces.size, piece))
    }
  }

  adjacency = Adjacency(pieces)
  changed = CellQueue(puzzle.demands.size)
  lookouts = puzzle.networks.map(network => Lookout(exits_by_piece(puzzle.tileset, network)))
  open_count = puzzle.demands.count(demand => demand is :open)
  leeways = List.filled(lookouts.size, Leeway(open_count, fresh_starts))
  Board { puzzle, choices, adjacency, changed, lookouts, leeways }
}

// Picks a piece by weight for this cell, unless a network that has no cell yet has a foothold. Then
// it picks one of the network's pieces for that. Returns the cell and the piece.
internal fn Board.propose(self, cell: Size, random: u64) -> (Size, Size) {
  proved require cell < @puzzle.shape.cell_count and @choices.focus.has(cell)
  proved require is_consistent(@puzzle, @choices.sets())
  claim never panics
  claim result.0 < @puzzle.shape.cell_count and @choices.focus.has(result.0)
  claim result.1 < @puzzle.tileset.pieces.size
    and piece_set.has(@choices.sets()[result.0], result.1)

  for at, lookout in @lookouts {
    if lookout.has_anchor() or @choices.focus is :part(_) { continue }
    foothold = @leeways[at].foothold else continue
    var on = copy @choices.at(foothold.cell)
    piece_set.remove_all(edit on, lookout.off)
    pieces = piece_set.list(on)
    if not pieces.is_empty() { return (foothold.cell, @puzzle.tileset.pick(pieces, random)) }
  }

  (cell, @puzzle.tileset.pick(piece_set.list(@choices.at(cell)), random))
}

// Chooses where a network's first cell should go.
internal fn Board.choose_foothold(edit self, network: Size) {
  proved require network < @puzzle.networks.size
  claim never panics
  claim identical(@puzzle, old @puzzle) and identical(@choices, old @choices)

  @leeways[network].start_at(@lookouts[network].find_foothold(@puzzle.shape, @choices))
}

// Leaves a cell with just this piece.
internal fn Board.settle(edit self, cell: Size, piece: Size) {
  proved require piece < @puzzle.tileset.pieces.size
  require cell < @puzzle.shape.cell_count
  claim never panics
  claim @follows(old self)
  claim every pieces: List<Size> {
    if (old @choices).admits(pieces) and cell < pieces.size {
      @choices.admits(pieces) == (pieces[cell] == piece)
    }
  }

  claim every other: Size {
    other == piece or not piece_set.has(@choices.sets()[cell], other)
  }

  _ = @narrow(cell, piece_set.only(@puzzle.tileset.pieces.size, piece))
}

// Removes this piece from a cell's choices, and every piece that's alike there.
internal fn Board.rule_out(edit self, cell: Size, piece: Size) {
  proved require piece < @puzzle.tileset.pieces.size
  require cell < @puzzle.shape.cell_count
  claim never panics
  claim @follows(old self)
  claim every pieces: List<Size> {
    if (old @choices).admits(pieces) and cell < pieces.size {
      @choices.admits(pieces) == not @puzzle.are_alike(cell, piece, pieces[cell])
    }
  }

  var others = piece_set.empty(@puzzle.tileset.pieces.size)
  choices = piece_set.list(@choices.at(cell))
  for at, other in choices {
    invariant every each: Size {
      piece_set.has(others, each)
        == (choices[..at].has(each) and not @puzzle.are_alike(cell, piece, each))
    }

    if not @puzzle.are_alike(cell, piece, other) { piece_set.add(edit others, other) }
  }

  _ = @narrow(cell, others)
}

// Removes the choices that would lead a network off the grid, wherever a cell has others.
pub fn Board.fence_in(edit self) {
  claim never panics
  claim @follows(old self)

  for side in Side.all {
    invariant @follows(old self)

    shut = piece_set.of(@puzzle.tileset.pieces.value.map(piece => {
      not @puzzle.networks.any(network => exits_of(network, piece)[Int(side)])
    }))

    for cell in 0..@puzzle.shape.cell_count {
      invariant @follows(old self)

      if @puzzle.shape.neighbor(cell, side) is none and piece_set.overlap(@choices.at(cell), shut) {
        _ = @narrow(cell, shut)
      }
    }
  }
}

// Passes on every loss, and takes stranded cells off their networks. If that leaves some cell with
// no choices, it stops and returns false. If the last guess may be retried, it also stops at a cut
// that's more than a network's leeway.
pub fn Board.propagate(edit self, may_retry: Bool = false) -> Bool {
  claim never panics
  claim @follows(old self) and (may_retry or @cut is none)

  // No solution is lost, and a dead end is only reported if there's none to lose.
  claim @keeps_solutions(old self)
  claim every placed: List<Size> {
    if @puzzle.is_solved_by(placed) and @choices.admits(placed) { result }
  }

  // And nothing is left that doesn't fit.
  claim if result { is_consistent(@puzzle, @choices.sets()) }

  @cut = none
  while @pass_on_losses() {
    decreases @choices.total()

    if not @drop_stranded(may_retry) { return true }
  }

  false
}

// Takes the cells that can't be joined to a network off it. Returns true if any lost a choice.
fn Board.drop_stranded(edit self, may_retry: Bool) -> Bool {
  claim never panics
  claim @follows(old self) and @keeps_solutions(old self) and @has_shrunk_if(result, old self)
  claim may_retry or @cut == old @cut

  for at in 0..@lookouts.size {
    invariant @follows(old self)
      and @has_shrunk_if(false, old self)
      and @lookouts.size == old @lookouts.size

    is_start = not @lookouts[at].has_anchor()
    stranded = @lookouts[at].find_stranded(@puzzle.shape, @choices)
    count = @lookouts[at].count_cut(@choices, stranded)
    if may_retry and @leeways[at].refuses(count, is_start) {
      @cut = if is_start { :false_start(at) } else { :later }
      return false
    }

    prove every placed: List<Size> {
      if @puzzle.is_solved_by(placed) and @choices.admits(placed) {
        every cell in stranded {
          cell < placed.size and piece_set.has(@lookouts[at].off, placed[cell])
        }
      }
    }

    if @take_off(stranded, at) { return true }
  }

  false
}

// Takes these cells off the network that this lookout watches. Returns true if any lost a choice.
fn Board.take_off(edit self, cells: [Size], lookout: Size) -> Bool {
  proved require lookout < @lookouts.size
    and every cell in cells { cell < @puzzle.shape.cell_count }
  spec off = (old @lookouts)[lookout].off
  claim never panics
  claim @follows(old self)
    and @has_shrunk_if(result, old self)
    and identical(@lookouts, old @lookouts)
  claim every placed: List<Size> {
    if (old @choices).admits(placed)
        and every cell in cells { cell < placed.size and piece_set.has(off, placed[cell]) } {
      @choices.admits(placed)
    }
  }

  var has_lost = false
  for cell in cells {
    if @narrow(cell, @lookouts[lookout].off) { has_lost = true }
  }

  has_lost
}

spec fn Board.has_shrunk_if(self, has_lost: Bool, earlier: Board) -> Bool {
  if has_lost {
    @choices.total() < earlier.choices.total()
  } else {
    @choices.total() == earlier.choices.total() and @choices.sets() == earlier.choices.sets()
  }
}

fn Board.pass_on_losses(edit self) -> Bool {
  claim never panics
  claim @follows(old self) and @keeps_solutions(old self)
  claim @choices.total() <= old @choices.total()
  claim every placed: List<Size> {
    if @puzzle.is_solved_by(placed) and @choices.admits(placed) { result }
  }

  claim if result { is_consistent(@puzzle, @choices.sets()) }

  var pieces = piece_set.empty(@puzzle.tileset.pieces.size), fitting = copy pieces

  // A cell stays in the queue until all its neighbors have heard from it.
  while @changed.first() is some(cell) {
    decreases (@choices.total(), @changed.count())
    invariant @choices.total() <= old @choices.total()
    invariant @follows(old self) and @keeps_solutions(old self)

    if @is_dead_end(cell) { return false }

    spec set = @choices.sets()[cell]
    spec before = self
    for at, side in Side.all {
      invariant @follows(old self) and @keeps_solutions(old self)
      invariant @only_queues_losses(before)
      invariant @changed.has(cell) and @choices.sets()[cell] == set
      invariant every done: Side {
        if Int(done) < at { is_passed_to(@puzzle, @choices.sets(), cell, done) }
      }

      if not @pass_on(cell, side, edit pieces, edit fitting) { return false }
    }

    @changed.remove(cell)
  }

  true
}

// Removes the choices beside a cell that no longer fit it, and returns false if none are left. The
// two sets are scratch space.
inline fn Board.pass_on(
  edit self,
  cell: Size,
  side: Side,
  edit pieces: [u64],
  edit fitting: [u64],
) -> Bool {
  proved require pieces.size == piece_set.word_count(@puzzle.tileset.pieces.size)
    and fitting.size == pieces.size
  proved require cell < @puzzle.shape.cell_count
  claim never panics
  claim @follows(old self) and @keeps_solutions(old self) and @only_queues_losses(old self)
  claim every placed: List<Size> {
    if @puzzle.is_solved_by(placed) and @choices.admits(placed) { result }
  }

  claim every each: Size { @changed.has(each) or not (old @changed).has(each) }
  claim @choices.sets()[cell] == (old @choices).sets()[cell]
  claim every each: Side {
    if each == side or is_passed_to(@puzzle, old @choices.sets(), cell, each) {
      is_passed_to(@puzzle, @choices.sets(), cell, each)
    }
  }

  other = @puzzle.shape.neighbor(cell, side) else return true
  pieces.copy_from(@choices.at(cell))
  @adjacency.find_fitting(edit pieces, side, edit fitting)

  // This is why it's safe: a solution's piece over there fits its piece here.
  prove every placed: List<Size> {
    if @puzzle.is_solved_by(placed) and @choices.admits(placed) {
      @adjacency.joins(placed[cell], side, placed[other]) and piece_set.has(fitting, placed[other])
    }
  }

  has_lost = @narrow(other, fitting)
  spec sets = @choices.sets()
  prove consistency.supports(@puzzle.tileset.pieces.value, sets[cell], side, sets[other])
  not (has_lost and @is_dead_end(other))
}

spec fn Board.keeps_solutions(self, earlier: Board) -> Bool {
  every pieces: List<Size> {
    if @puzzle.is_solved_by(pieces) and earlier.choices.admits(pieces) { @choices.admits(pieces) }
  }
}

// The queue only grows when a choice is lost, so it can't keep growing.
spec fn Board.only_queues_losses(self, earlier: Board) -> Bool {
  @choices.total() < earlier.choices.total()
    or (@choices.total() == earlier.choices.total()
      and @changed.is_queued == earlier.changed.is_queued)
}

// Goes back to a mark of `choices`, which must have been taken with no losses left to pass on.
internal fn Board.restore(edit self, mark: Size) {
  proved require mark <= @choices.mark()
  proved require is_consistent(@puzzle, @choices.sets_at(mark))
  claim never panics
  claim identical(@puzzle, old @puzzle)
  claim @choices.mark() == mark and @choices.remembers(old @choices, mark)

  @choices.restore(mark)
  @changed.clear()
  for at in 0..@lookouts.size {
    invariant @lookouts.size == old @lookouts.size
    invariant every each, lookout in @lookouts {
      if each < at {
        lookout.piece_exits == (old @lookouts)[each].piece_exits
          and lookout.suits(@puzzle.shape, @choices)
      } else {
        identical(lookout, (old @lookouts)[each])
      }
    }

    @lookouts[at].note_restore(@choices)
  }
}

// Has `choices.next_cell` look only in this region.
internal fn Board.focus_on(edit self, take region: Region) {
  proved require region.is_within(@puzzle.shape.cell_count)
  claim never panics
  claim identical(@puzzle, old @puzzle) and identical(@choices.focus, old region)
  claim @choices.sets() == old @choices.sets()

  @choices.focus_on(region, @puzzle.shape.cell_count)
}

fn Board.narrow(edit self, cell: Size, kept: [u64]) -> Bool {
  proved require kept.size == piece_set.word_count(@puzzle.tileset.pieces.size)
  proved require cell < @puzzle.shape.cell_count
  claim never panics
  claim @follows(old self)
  claim every each: Size { @changed.has(each) or not (old @changed).has(each) }
  claim is_narrowed(@choices.sets(), old @choices.sets(), cell, kept)
  claim @only_queues_losses(old self) and @has_shrunk_if(result, old self)

  has_lost = @choices.narrow(cell, kept)
  proof consistency.narrowing_is_local(@puzzle, @choices.sets(), old @choices.sets(), cell, kept)
  if has_lost { @changed.push(cell, piece_set.count(@choices.at(cell))) }
  has_lost
}

fn Board.is_dead_end(self, cell: Size) -> Bool {
  require cell < @puzzle.shape.cell_count
  claim every pieces: List<Size> {
    if pieces.size == @puzzle.shape.cell_count and @choices.admits(pieces) { not result }
  }

  claim result == (piece_set.first(@choices.sets()[cell]) is none)

  piece_set.first(@choices.at(cell)) is none
}
