// Decides when a search with networks starts afresh. An attempt is all that it does from one start
// to the next.
//
// Networks can leave more loose ends than the last open cells can join, and the guesses at fault
// may be too far back for a retreat to reach. It's worst along the grid's edge. Where a bridge may
// lead off the grid, two networks can each count on the same cell as a way through, so neither
// lookout sees the trouble coming. So every other attempt is fenced: it keeps the networks from
// leading off the grid. That loses solutions, so only the others can show a contradiction.

import ./puzzle { Puzzle }

// The last attempt never ends, so that it can try everything. It mustn't be fenced.
const max_fresh_starts = 16

type FreshStarts = Int where 0 <= it <= max_fresh_starts

pub type Attempt {
  pub readonly fresh_starts: FreshStarts = 0,
  // An attempt makes progress whenever it has more guesses standing than it has had before.
  most_guesses: Size = 0,
  steps_without_progress: Int = 0,
}

pub fn Attempt.new() -> Attempt { Attempt {} }

pub fn Attempt.is_fenced(self) -> Bool { @fresh_starts % 2 == 1 }

pub fn Attempt.is_last(self) -> Bool { @fresh_starts == max_fresh_starts }

// Notes a step that begins with this many guesses.
pub fn Attempt.note_step(edit self, depth: Size) {
  @steps_without_progress = if depth > @most_guesses {
    0
  } else {
    @steps_without_progress.saturating_add(1)
  }

  @most_guesses = max(@most_guesses, depth)
}

// Whether it has got no further for as many steps as a fresh start would take.
pub fn Attempt.is_stuck(self, puzzle: Puzzle) -> Bool {
  not puzzle.networks.is_empty() and @steps_without_progress > puzzle.shape.cell_count
}

pub fn Attempt.next(self) -> Attempt {
  require not @is_last()

  Attempt { fresh_starts: @fresh_starts + 1 }
}
