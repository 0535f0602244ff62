// Steers a board's networks, so that each can still be joined and spreads over the map.
//
// A board only knows which sides match. For each network, a `Lookout` finds the cells that can no
// longer be joined to it, and a `Leeway` says whether the last guess may cut off that many.

import ./board { Board }
import ./choices { Choices, choices_only_shrink }
import ./consistency { is_consistent }
import ./leeway { Leeway }
import ./lookout { Lookout }
import ./network { exits_by_piece, exits_of }
import ./piece_set
import ./puzzle { Puzzle }
import ./space { Side }

// All that a search keeps about one network.
type Watch { lookout: Lookout, leeway: Leeway }

// Has a watch for each of the puzzle's networks, in their order.
pub type Steering { watches: List<Watch> }

// What a board has come to, once its losses are passed on.
pub type Verdict =
  // Every cell has a choice left, and each choice fits. The search may go on.
  | consistent
  // No solution is among the choices.
  | dead_end
  // The last guess cut more cells off a network than its leeway allows. They haven't been taken off
  // it, so the board has to be restored.
  | cut(Cut)

// A false start has the number of the network that got its first cell.
pub type Cut = false_start(Size) | later

// Whether it can steer a board that has this puzzle and these choices.
pub spec fn Steering.suits(self, puzzle: Puzzle, choices: Choices) -> Bool {
  opaque

  @watches.size == puzzle.networks.size and every at, watch in @watches {
    watch.lookout.piece_exits == exits_by_piece(puzzle.tileset, puzzle.networks[at])
      and watch.lookout.suits(puzzle.shape, choices)
      and if watch.leeway.foothold is some(foothold) { foothold.cell < puzzle.shape.cell_count }
  }
}

// A board that only loses choices goes on suiting its steering.
pub proof fn still_suits(steering: Steering, board: Board, earlier: Board) {
  require steering.suits(earlier.puzzle, earlier.choices) and board.follows(earlier)
  claim steering.suits(board.puzzle, board.choices)

  choices_only_shrink(board.choices, earlier.choices.mark())
}

pub fn Steering.new(board: Board, fresh_starts: Size = 0) -> Steering {
  claim never panics
  claim result.suits(board.puzzle, board.choices)

  open_count = board.puzzle.demands.count(demand => demand is :open)
  watches = board.puzzle.networks.map(network => Watch {
    lookout: Lookout(exits_by_piece(board.puzzle.tileset, network)),
    leeway: Leeway(open_count, fresh_starts),
  })

  Steering { watches }
}

// Has the board pass on its losses, and takes stranded cells off their networks, until neither
// leads to more. It only stops at a cut if the last guess may be retried.
internal fn Steering.propagate(edit self, edit board: Board, may_retry: Bool = false) -> Verdict {
  proved require @suits(board.puzzle, board.choices)
  claim never panics
  claim @suits(board.puzzle, board.choices) and board.follows(old board)
  claim if result is :cut(cut) { may_retry and cut.is_within(board.puzzle) }

  // No solution is lost, and a dead end is only reported if there's none to lose.
  claim board.keeps_solutions(old board)
  claim every placed: List<Size> {
    if board.puzzle.is_solved_by(placed) and board.choices.admits(placed) {
      result is not :dead_end
    }
  }

  // And nothing is left that doesn't fit.
  claim if result is not :dead_end { is_consistent(board.puzzle, board.choices.sets()) }

  loop {
    decreases board.choices.total()
    invariant board.follows(old board) and board.keeps_solutions(old board)

    spec before = board
    is_alive = board.pass_on_losses()
    proof still_suits(self, board, before)
    if not is_alive { return :dead_end }
    if @drop_stranded(edit board, may_retry) is some(verdict) { return verdict }
  }
}

pub spec fn Cut.is_within(self, puzzle: Puzzle) -> Bool {
  if self is :false_start(network) { network < puzzle.networks.size }
}

// Takes the cells that can't be joined to a network off it. If any loses a choice, there's no
// verdict until that has been passed on.
fn Steering.drop_stranded(edit self, edit board: Board, may_retry: Bool) -> Verdict? {
  proved require @suits(board.puzzle, board.choices)
  claim never panics
  claim @suits(board.puzzle, board.choices) and board.follows(old board)
  claim board.keeps_solutions(old board) and board.has_shrunk_if(result is none, old board)
  claim result is not some(:dead_end)
  claim if result is some(:cut(cut)) { may_retry and cut.is_within(board.puzzle) }

  for at in 0..@watches.size {
    invariant @suits(board.puzzle, board.choices) and @watches.size == old @watches.size

    edit watch = @watches[at]
    is_start = not watch.lookout.has_anchor()
    stranded = watch.lookout.find_stranded(board.puzzle.shape, board.choices)
    count = watch.lookout.count_cut(board.choices, stranded)
    if may_retry and watch.leeway.refuses(count, is_start) {
      return :cut(if is_start { :false_start(at) } else { :later })
    }

    prove every placed: List<Size> {
      if board.puzzle.is_solved_by(placed) and board.choices.admits(placed) {
        every cell in stranded {
          cell < placed.size and piece_set.has(watch.lookout.off, placed[cell])
        }
      }
    }

    spec before = board
    has_lost = board.narrow_all(stranded, watch.lookout.off)
    proof still_suits(self, board, before)
    if has_lost { return none }
  }

  :consistent
}

// Picks a piece by weight for this cell, unless a network that has no cell yet has a foothold. Then
// it picks one of the network's pieces for that. Returns the cell and the piece.
internal fn Steering.propose(self, board: Board, cell: Size, random: u64) -> (Size, Size) {
  proved require @suits(board.puzzle, board.choices)
  proved require cell < board.puzzle.shape.cell_count and board.choices.focus.has(cell)
  proved require is_consistent(board.puzzle, board.choices.sets())
  claim never panics
  claim result.0 < board.puzzle.shape.cell_count and board.choices.focus.has(result.0)
  claim result.1 < board.puzzle.tileset.pieces.size
    and piece_set.has(board.choices.sets()[result.0], result.1)

  for watch in @watches {
    if watch.lookout.has_anchor() or board.choices.focus is :part(_) { continue }
    foothold = watch.leeway.foothold else continue
    var on = copy board.choices.at(foothold.cell)
    piece_set.remove_all(edit on, watch.lookout.off)
    pieces = piece_set.list(on)
    if not pieces.is_empty() {
      return (foothold.cell, board.puzzle.tileset.pick(pieces, random))
    }
  }

  (cell, board.puzzle.tileset.pick(piece_set.list(board.choices.at(cell)), random))
}

// Chooses where a network's first cell should go, after a false start.
internal fn Steering.choose_foothold(edit self, board: Board, network: Size) {
  proved require @suits(board.puzzle, board.choices) and network < board.puzzle.networks.size
  claim never panics
  claim @suits(board.puzzle, board.choices)

  edit watch = @watches[network]
  watch.leeway.start_at(watch.lookout.find_foothold(board.puzzle.shape, board.choices))
}

// Takes the board back to a mark, which must have been taken when it was consistent.
internal fn Steering.restore(edit self, edit board: Board, mark: Size) {
  proved require @suits(board.puzzle, board.choices) and mark <= board.choices.mark()
  proved require is_consistent(board.puzzle, board.choices.sets_at(mark))
  claim never panics
  claim @suits(board.puzzle, board.choices) and identical(board.puzzle, old board.puzzle)
  claim board.choices.mark() == mark and board.choices.remembers(old board.choices, mark)

  board.restore(mark)
  for at in 0..@watches.size {
    invariant @watches.size == old @watches.size
    invariant every each, watch in @watches {
      if each < at {
        watch.lookout.piece_exits == (old @watches)[each].lookout.piece_exits
          and watch.lookout.suits(board.puzzle.shape, board.choices)
          and identical(watch.leeway, (old @watches)[each].leeway)
      } else {
        identical(watch, (old @watches)[each])
      }
    }

    @watches[at].lookout.note_restore(board.choices)
  }
}

// Removes the choices that would lead a network off the grid, wherever a cell has others.
pub fn fence_in(edit board: Board) {
  claim never panics
  claim board.follows(old board)

  for side in Side.all {
    invariant board.follows(old board)

    shut = piece_set.of(board.puzzle.tileset.pieces.value.map(piece => {
      not board.puzzle.networks.any(network => exits_of(network, piece)[Int(side)])
    }))

    for cell in 0..board.puzzle.shape.cell_count {
      invariant board.follows(old board)

      if board.puzzle.shape.neighbor(cell, side) is none
          and piece_set.overlap(board.choices.at(cell), shut) {
        _ = board.narrow(cell, shut)
      }
    }
  }
}
