// A search's guesses, and the proof that making them and taking them back loses no solution.

import ./board { Board }
import ./choices { Choices, are_among, choices_only_shrink }
import ./consistency { grafted, is_consistent }
import ./consistency
import ./piece_set
import ./puzzle { Puzzle }

// `mark` names the board as it was just before the guess.
pub data Guess { cell: Size, piece: Size, mark: Size }

// The choices that there were before the first guess.
pub spec fn unguessed(board: Board, guesses: [Guess]) -> List<List<u64>> {
  if guesses.get(0) is some(first) {
    board.choices.sets_at(first.mark)
  } else {
    board.choices.sets()
  }
}

// Keeping a region's filling loses the solutions that fill it otherwise, but never all of them.
pub spec fn keeps_a_solution(puzzle: Puzzle, sets: [List<u64>]) -> Bool {
  if any pieces: List<Size> { puzzle.is_solved_by(pieces) } { has_solution(puzzle, sets) }
}

pub spec fn has_solution(puzzle: Puzzle, sets: [List<u64>]) -> Bool {
  any pieces: List<Size> { puzzle.is_solved_by(pieces) and are_among(pieces, sets) }
}

// The guesses lose no solution for good. One that survives them all is among the board's choices,
// and any other will be when the first that it doesn't survive is taken back.
pub spec fn loses_no_solution(board: Board, guesses: [Guess]) -> Bool {
  can_back_up(board, guesses) and every pieces: List<Size> {
    if board.puzzle.is_solved_by(pieces) and survives(pieces, board, guesses, guesses.size) {
      board.choices.admits(pieces)
    }
  }
}

spec fn can_back_up(board: Board, guesses: [Guess]) -> Bool {
  every depth, guess in guesses {
    guess.mark <= board.choices.mark()
      and (every earlier in 0..depth { guesses[earlier].mark <= guess.mark })
      and every pieces: List<Size> {
        if board.puzzle.is_solved_by(pieces) and survives(pieces, board, guesses, depth) {
          are_among(pieces, board.choices.sets_at(guess.mark))
        }
      }
  }
}

// Whether an arrangement was still among the choices just after the first `depth` guesses.
spec fn survives(pieces: [Size], board: Board, guesses: [Guess], depth: Int) -> Bool {
  guesses.get(depth - 1) is some(guess)
    and are_among(pieces, board.choices.sets_at(guess.mark))
    and pieces.get(guess.cell) == guess.piece
}

// Each guess is in the focus, and its cell has had no other choice since.
pub spec fn are_in_force(guesses: [Guess], choices: Choices) -> Bool {
  every depth, guess in guesses {
    choices.focus.has(guess.cell)
      and leaves_just(guess, choices.sets())
      and every later in depth + 1..guesses.size {
        leaves_just(guess, choices.sets_at(guesses[later].mark))
      }
  }
}

spec fn leaves_just(guess: Guess, sets: [List<u64>]) -> Bool {
  guess.cell < sets.size and every piece: Size {
    piece == guess.piece or not piece_set.has(sets[guess.cell], piece)
  }
}

// A solution that was among the first choices, and agrees with every guess, survives them.
proof fn agreeing_survives(pieces: [Size], board: Board, guesses: [Guess], depth: Int) {
  require can_back_up(board, guesses) and 1 <= depth <= guesses.size
  require board.puzzle.is_solved_by(pieces) and are_among(pieces, unguessed(board, guesses))
  require every guess in guesses { pieces.get(guess.cell) == guess.piece }
  decreases depth
  claim survives(pieces, board, guesses, depth)

  if depth > 1 { agreeing_survives(pieces, board, guesses, depth - 1) }
}

// A solution that's given the filled region in focus is one that the board still admits.
pub proof fn graft_is_admitted(board: Board, guesses: [Guess], pieces: [Size]) {
  spec sets = board.choices.sets()

  require board.puzzle.is_solved_by(pieces) and are_among(pieces, unguessed(board, guesses))
  require board.puzzle.networks.is_empty()
  require loses_no_solution(board, guesses) and are_in_force(guesses, board.choices)
  require is_consistent(board.puzzle, sets) and board.choices.focus.is_walled_off(board.puzzle)
  require every cell, set in sets {
    not board.choices.focus.has(cell) or piece_set.size_of(set) <= 1
  }

  claim has_solution(board.puzzle, sets)

  spec graft = grafted(pieces, sets, board.choices.focus)
  consistency.graft_solves(board.puzzle, sets, board.choices.focus, pieces)
  if guesses.size > 0 {
    choices_only_shrink(board.choices, guesses[0].mark)
    agreeing_survives(graft, board, guesses, guesses.size)
  }
}

// A solution is left after ruling out pieces that no solution has.
pub proof fn ruling_out_keeps_a_solution(
  puzzle: Puzzle,
  before: [List<u64>],
  after: [List<u64>],
  guess: Guess,
) {
  require guess.piece < puzzle.tileset.pieces.size
  require every pieces: List<Size> {
    if puzzle.is_solved_by(pieces) and are_among(pieces, before) {
      guess.cell < pieces.size and not puzzle.are_alike(guess.cell, guess.piece, pieces[guess.cell])
    }
  }

  require every pieces: List<Size> {
    if are_among(pieces, before)
        and guess.cell < pieces.size
        and pieces[guess.cell] < puzzle.tileset.pieces.size {
      are_among(pieces, after) == not puzzle.are_alike(guess.cell, guess.piece, pieces[guess.cell])
    }
  }

  claim if has_solution(puzzle, before) { has_solution(puzzle, after) }
}
