// The search. Each step passes on the board's losses, and then guesses a piece for the next cell.
// At a dead end, it backs up: it takes back the last guess, and rules that out.
//
// That alone would end on every grid, but can take for ever, or leave a network tiny. So four
// helpers can have it take back guesses without ruling them out. Each has a file of its own.
//
// - `Leeway` has it retry a guess that cut too many cells off a network. The steering asks it as
//   losses are passed on, so it comes first, and needs no dead end.
// - `Schedule` has walled-off regions take turns, once half of the steps have been wasted.
// - `Attempt` has a search with networks start afresh, once it's stuck.
// - `Patience` has it retreat by many guesses, after a run of dead ends or retries.
//
// They nest. The schedule lasts for the whole search. Each attempt has a new board and new leeways,
// and patience is renewed with each attempt, turn and false start. Each helper gives way in the
// end, so that backing up is left to try everything.

import ./attempt { Attempt }
import ./board { Board }
import ./choices { are_among, choices_only_shrink }
import ./consistency { is_consistent }
import ./consistency
import ./grid { Grid }
import ./guesses {
  Guess, are_in_force, graft_is_admitted, has_solution, keeps_a_solution, loses_no_solution,
  ruling_out_keeps_a_solution, unguessed,
}
import ./network { Network }
import ./patience { Patience }
import ./piece_set
import ./puzzle { Pin, Puzzle, SetupError, agree, are_usable_networks, merged }
import ./ranking { Order }
import ./schedule { Schedule }
import ./space { Cell, Shape }
import ./space
import ./steering { Cut, Steering, Verdict, fence_in, still_suits }
import ./tiles { Placement, Tileset }

// A search that hasn't ended. It's an ordinary value, so a copy can go on with other random
// numbers.
pub type Search {
  board: Board,
  steering: Steering,
  // Those of the region in focus.
  guesses: List<Guess> = [],
  patience: Patience = Patience(),
  schedule: Schedule = Schedule(),
  attempt: Attempt = Attempt(),
}
  // A fenced attempt may have lost every solution, so it never ends in a contradiction.
  claim @attempt.is_fenced() or keeps_a_solution(@board.puzzle, unguessed(@board, @guesses))
  claim loses_no_solution(@board, @guesses)
  claim @board.choices.focus.is_walled_off(@board.puzzle)
  claim @steering.suits(@board.puzzle, @board.choices)
  claim are_in_force(@guesses, @board.choices)
  claim @schedule.is_within(@board.puzzle.shape.cell_count)
  claim every guess in @guesses {
    guess.cell < @board.puzzle.shape.cell_count and guess.piece < @board.puzzle.tileset.pieces.size
  }
  // Taking back a guess leaves no losses to pass on.
  claim every guess in @guesses {
    is_consistent(@board.puzzle, @board.choices.sets_at(guess.mark))
  }
  // Each guess was one of its cell's choices.
  claim every guess in @guesses {
    @board.choices.sets_at(guess.mark).get(guess.cell) is some(set)
      and piece_set.has(set, guess.piece)
  }

pub type Outcome =
  | filled(Grid)
  // Every possibility has been ruled out, so neither more steps nor other numbers would help.
  | contradiction
  // The steps ran out, and there may or may not be an arrangement. Run this search to go on.
  | paused(Search)

// Prepares to fill a grid, with each of the networks joined. Pins that don't fit together aren't an
// error, but a contradiction.
pub fn Search.new(
  tileset: Tileset,
  shape: Shape,
  pins: [Pin] = [],
  order: Order = :most_constrained,
  networks: [Network] = [],
) -> Search fails SetupError {
  claim never panics

  // Pins are accepted if they're in the grid and the tileset, and give no cell two placements.
  claim succeeds
    == (are_usable_networks(networks, tileset)
      and agree(pins)
      and every pin in pins { shape.has(pin.cell) and tileset.has(pin.placement) })

  claim if succeeds {
    identical(result.puzzle().tileset, tileset) and result.puzzle().shape == shape
  }

  claim if succeeds {
    every pin: Pin { result.puzzle().has_pin(pin) == pins.has(pin) }
  }

  claim if succeeds { identical(result.puzzle().networks, merged([], networks)) }

  // Every other cell is open.
  claim if succeeds {
    every cell, demand in result.puzzle().demands {
      demand is :open or pins.any(pin => shape.index_of(pin.cell) == cell)
    }
  }

  var puzzle = Puzzle(tileset, shape)
  puzzle.add_pins(pins)
  puzzle.add_networks(networks)
  board = Board(puzzle, order)
  Search { steering: Steering(board), board }
}

// Prepares to fill an area of a grid afresh. The grid's pins and networks still hold, and so do any
// new ones. A new pin can't change a cell that's already pinned, or is outside the area.
pub fn Search.repaint(
  grid: Grid,
  area: [Cell],
  pins: [Pin] = [],
  order: Order = :most_constrained,
  networks: [Network] = [],
) -> Search fails SetupError {
  claim never panics

  // Any area of the grid is accepted, and so are pins that change nothing that has to stay.
  claim succeeds
    == (are_usable_networks(networks, grid.puzzle.tileset)
      and agree(pins)
      and (every cell in area { grid.shape().has(cell) })
      and every pin in pins {
        grid.get(pin.cell) == pin.placement
          or (area.has(pin.cell)
            and not grid.is_pinned(pin.cell)
            and grid.puzzle.tileset.has(pin.placement))
      })

  claim if succeeds { grid.is_reopened_as(result.puzzle(), area, pins) }
  claim if succeeds {
    identical(result.puzzle().networks, merged(grid.puzzle.networks, networks))
  }

  proof space.index_leads_back(grid.shape())
  var puzzle = grid.puzzle.reopened(grid.pieces, area)
  puzzle.add_pins(pins)
  puzzle.add_networks(networks)
  board = Board(puzzle, order)
  Search { steering: Steering(board), board }
}

// Returns what a cell holds so far, if it has just one choice left. That may change if the search
// backs up.
pub fn Search.get(self, cell: Cell) -> read Placement? {
  claim never panics

  // Even an unfinished grid shows nothing else in a pinned or kept cell.
  claim if result is some(placement) {
    @puzzle().shape.index_of(cell) is some(index)
      and @puzzle().tileset.number_of(placement) is some(number)
      and @puzzle().allows(index, number)
  }

  [piece] =
    piece_set.list(@board.choices.at(try @board.puzzle.shape.index_of(cell))) else return none
  @board.puzzle.tileset.pieces[piece].placement
}

internal spec fn Search.puzzle(self) -> Puzzle { @board.puzzle }

// Takes at most this many steps. A step removes the choices that no longer fit, and then settles a
// cell, backs up, retries, starts afresh, moves on to another region or ends the search. Each call
// of `next_random` should return 64 random bits.
pub fn Search.run(take self, steps: Size, next_random: fn() -> u64) -> Outcome {
  // Only its count of setbacks could overflow, after 2^56 of them.
  claim never panics except [Patience.note_setback]
  claim terminates

  // A contradiction means that no arrangement exists.
  claim if result is :contradiction {
    every pieces: List<Size> { not (old self).puzzle().is_solved_by(pieces) }
  }

  claim if result is :filled(grid) { identical(grid.puzzle, (old self).puzzle()) }
  claim if result is :paused(search) { identical(search.puzzle(), (old self).puzzle()) }

  for _ in 0..steps {
    @note_step()
    match @propagate() {
      :dead_end => {
        if @has_tried_everything() { return :contradiction }
        @leave_dead_end()
      }
      :cut(cut) => @retry(cut)
      :consistent => if @board.choices.next_cell() is some(next) {
        (cell, piece) = @steering.propose(@board, next, next_random())
        @guess(cell, piece)
      } else if @board.choices.focus is :part(_) {
        @finish_region()
      } else {
        return :filled(Grid.checked(@board.puzzle, @settled_pieces()))
      }
    }
  }

  :paused(self)
}

// A region's turn counts only its own guesses, which say nothing of how far the attempt has got.
fn Search.note_step(edit self) {
  claim never panics
  claim identical(@puzzle(), (old self).puzzle())

  @schedule.note_step()
  if @board.choices.focus is :whole_grid { @attempt.note_step(@guesses.size) }
}

// Passes on every loss, and says what the board has come to.
fn Search.propagate(edit self) -> Verdict {
  claim never panics
  claim identical(@puzzle(), (old self).puzzle())
  claim if result is not :dead_end { is_consistent(@puzzle(), @board.choices.sets()) }
  claim if result is :consistent { @is_joined_if_filled() }
  claim if result is :cut(cut) { @guesses.size > 0 and cut.is_within(@puzzle()) }
  claim every pieces: List<Size> {
    if @puzzle().is_solved_by(pieces) and @board.choices.admits(pieces) { result is not :dead_end }
  }

  may_retry = not @guesses.is_empty() and @board.choices.focus is :whole_grid
  verdict = @steering.propagate(edit @board, may_retry)
  proof choices_only_shrink(@board.choices, old @board.choices.mark())
  if verdict is :consistent and @is_filled_with_a_break() { :dead_end } else { verdict }
}

// Whether every cell is settled, and yet some network isn't joined.
fn Search.is_filled_with_a_break(self) -> Bool {
  proved require is_consistent(@puzzle(), @board.choices.sets())
  claim never panics
  claim every pieces: List<Size> {
    if @puzzle().is_solved_by(pieces) and @board.choices.admits(pieces) { not result }
  }

  claim result or @is_joined_if_filled()

  not @board.puzzle.networks.is_empty()
    and @board.choices.focus is :whole_grid
    and @board.choices.next_cell() is none
    and @board.puzzle.find_break(@settled_pieces()) is not none
}

spec fn Search.is_joined_if_filled(self) -> Bool {
  if @board.choices.focus is :whole_grid and @board.choices.next_cell() is none {
    every pieces: List<Size> {
      if pieces.size == @puzzle().shape.cell_count and @board.choices.admits(pieces) {
        @puzzle().has_networks_joined_by(pieces)
      }
    }
  }
}

// Whether a dead end now shows that there's no arrangement. In a fenced attempt, it may only show
// that a network has to lead off the grid.
fn Search.has_tried_everything(self) -> Bool { @guesses.is_empty() and not @attempt.is_fenced() }

// Takes the first way out that applies. The most drastic come first, since a milder one would only
// lead back into the trouble that they're for.
fn Search.leave_dead_end(edit self) {
  proved require not @has_tried_everything()
  proved require every pieces: List<Size> {
    not (@puzzle().is_solved_by(pieces) and @board.choices.admits(pieces))
  }

  claim never panics except [Patience.note_setback]
  claim identical(@puzzle(), (old self).puzzle())

  if @guesses.is_empty() {
    // There's nothing to take back, but the fence may be at fault.
    @start_afresh()
  } else if @schedule.gives_up(@board.puzzle, @guesses.size) {
    // One region may be hopeless, and then it would spoil every fresh start too.
    @retreat_to(0)
    @start_next_region()
  } else if @is_stuck() {
    // Retreats have got no further, in as many steps as it takes to start again.
    @start_afresh()
  } else if @patience.note_setback(@guesses.size) is some(depth) {
    // Backing up keeps leading to dead ends, so the guess at fault is probably an older one.
    @retreat_to(depth)
  } else {
    @back_up()
  }
}

// Whether it's time to start afresh. The last attempt never does, and nor does a region's turn.
fn Search.is_stuck(self) -> Bool {
  @attempt.is_stuck(@board.puzzle)
    and not @attempt.is_last()
    and @board.choices.focus is :whole_grid
}

fn Search.start_afresh(edit self) {
  proved require not @attempt.is_last()
  claim never panics
  claim identical(@puzzle(), (old self).puzzle())

  attempt = @attempt.next()
  var board = Board(@board.puzzle, @board.choices.order())
  if attempt.is_fenced() { fence_in(edit board) }
  steering = Steering(board, attempt.fresh_starts)
  self = Search { board, steering, schedule: @schedule, attempt }
}

// Takes back the last guess and rules it out, along with the pieces that would fail in just the
// same way.
fn Search.back_up(edit self) {
  proved require @guesses.size > 0
  proved require every pieces: List<Size> {
    not (@puzzle().is_solved_by(pieces) and @board.choices.admits(pieces))
  }

  claim never panics
  claim identical(@puzzle(), (old self).puzzle())

  guess = @guesses[@guesses.size - 1]
  spec sets = @board.choices.sets_at(guess.mark)
  proof consistency.alike_pieces_fail(@puzzle(), sets, guess.cell, guess.piece)
  @retreat_to(@guesses.size - 1)
  spec restored = @board
  @board.rule_out(guess.cell, guess.piece)
  proof still_suits(@steering, @board, restored)
  proof choices_only_shrink(@board.choices, guess.mark)
  proof ruling_out_keeps_a_solution(old @board.puzzle, sets, @board.choices.sets(), guess)
}

// Takes back all but the first `depth` guesses.
fn Search.retreat_to(edit self, depth: Size) {
  proved require depth < @guesses.size
  claim never panics
  claim identical(@puzzle(), (old self).puzzle()) and @guesses == (old @guesses)[..depth]
  claim @board.choices.sets() == (old @board).choices.sets_at((old @guesses)[depth].mark)
  claim unguessed(@board, @guesses) == unguessed(old @board, old @guesses)

  @steering.restore(edit @board, @guesses[depth].mark)
  @guesses.truncate(depth)
}

// Takes back a guess that cut too much off a network, without ruling it out.
fn Search.retry(edit self, cut: Cut) {
  proved require @guesses.size > 0 and cut.is_within(@puzzle())
  claim never panics except [Patience.note_setback]
  claim identical(@puzzle(), (old self).puzzle())

  if cut is :false_start(network) {
    // Earlier guesses may have walled the network in, so it starts again before any of them.
    @retreat_to(0)
    @steering.choose_foothold(@board, network)
    @patience = Patience()
  } else {
    // If an earlier guess made the cut certain, retrying just the last would only use up the
    // leeway. So a retry is a setback, as a dead end is, and a run of them takes back more.
    depth = @patience.note_setback(@guesses.size) else (@guesses.size - 1)
    @retreat_to(depth)
  }
}

fn Search.guess(edit self, cell: Size, piece: Size) {
  proved require cell < @puzzle().shape.cell_count and @board.choices.focus.has(cell)
  proved require piece < @puzzle().tileset.pieces.size
    and piece_set.has(@board.choices.sets()[cell], piece)
  proved require is_consistent(@puzzle(), @board.choices.sets())
  claim never panics
  claim identical(@puzzle(), (old self).puzzle())

  @guesses.push(Guess { cell, piece, mark: @board.choices.mark() })
  @board.settle(cell, piece)
  proof still_suits(@steering, @board, old @board)
  proof choices_only_shrink(@board.choices, old @board.choices.mark())
}

// Ends the turn of a region that's filled.
fn Search.finish_region(edit self) {
  proved require is_consistent(@puzzle(), @board.choices.sets())
  proved require @board.choices.next_cell() is none
  claim never panics
  claim identical(@puzzle(), (old self).puzzle())

  if @board.puzzle.networks.is_empty() {
    @keep_guesses()
  } else if not @guesses.is_empty() {
    // A network may need this region filled another way, to suit the others.
    @retreat_to(0)
  }

  @start_next_region()
}

// Makes a filled region final. No dead end elsewhere can be its fault.
fn Search.keep_guesses(edit self) {
  proved require is_consistent(@puzzle(), @board.choices.sets())
  proved require @board.choices.next_cell() is none and @puzzle().networks.is_empty()
  claim never panics
  claim identical(@puzzle(), (old self).puzzle()) and @guesses.size == 0

  prove every pieces: List<Size> {
    if @puzzle().is_solved_by(pieces) and are_among(pieces, unguessed(@board, @guesses)) {
      has_solution(@puzzle(), @board.choices.sets())
    }
  } by {
    graft_is_admitted(@board, @guesses, pieces)
  }

  @guesses.clear()
}

fn Search.start_next_region(edit self) {
  proved require @guesses.size == 0
  claim never panics
  claim identical(@puzzle(), (old self).puzzle())

  @board.focus_on(@schedule.next_region(@board.puzzle))
  @patience = Patience()
}

fn Search.settled_pieces(self) -> List<Size> {
  proved require is_consistent(@puzzle(), @board.choices.sets())
  proved require @board.choices.next_cell() is none and @board.choices.focus is :whole_grid
  claim never panics
  claim @puzzle().is_fitted_by(result) and @board.choices.admits(result)
  claim every other: List<Size> {
    if other.size == result.size and @board.choices.admits(other) { other == result }
  }

  // Each cell has a choice left.
  prove every set in @board.choices.sets() { piece_set.first(set) is not none }
  pieces = List.filled_by(@board.puzzle.shape.cell_count, cell => {
    piece_set.first(@board.choices.at(cell)) else panic("a cell with no choices is a dead end")
  })

  proof consistency.last_choices_fit(@puzzle(), @board.choices.sets(), pieces)
  pieces
}
