// Decides which region a search works on, and for how long.
//
// A search starts on the whole grid. There it mixes the guesses of all the regions, so it would try
// a hopeless one again for every way to fill the others. So once it has wasted half of its steps,
// the regions take turns. One that's filled stays filled. One that runs out of steps starts again
// later with more, so it can't keep the search from a region that's quick to rule out. No decision
// here can make an answer wrong.
//
// Networks tie the regions together, so there a turn only shows whether its region can be filled.
// Once each has passed, the search starts again on the whole grid.

import ./puzzle { Puzzle }
import ./region { Region }
import ./region

// A region that isn't filled yet, named by its first cell. Its allowance starts as its size.
type Entry { start: Size, allowance: Int }

// The last region has nobody to make way for, so its turn never ends.
type Turn = opening | limited(Entry) | last

// `steps` counts those of this turn.
pub type Schedule { turn: Turn = :opening, steps: Int = 0, waiting: Heap<Entry> = Heap() }

// Whether each region's first cell is in a grid that has this many.
pub spec fn Schedule.is_within(self, cell_count: Int) -> Bool {
  (if @turn is :limited(entry) { entry.start < cell_count })
    and every entry in @waiting.items() { entry.start < cell_count }
}

pub fn Schedule.new() -> Schedule { Schedule {} }

// A count that has reached the largest Int is as good as any larger one.
pub fn Schedule.note_step(edit self) { @steps = @steps.saturating_add(1) }

// Notes a dead end that came after this many guesses. Returns true if the turn is over, and they
// should all be taken back.
pub fn Schedule.gives_up(edit self, puzzle: Puzzle, depth: Size) -> Bool {
  claim never panics
  claim if (old self).is_within(puzzle.shape.cell_count) { @is_within(puzzle.shape.cell_count) }

  // A turn goes on while at least half of its steps made guesses that still stand. So giving up
  // never throws away more work than has been wasted already.
  if @steps <= 2 * depth { return false }

  match @turn {
    :opening => {
      entries = region.find_all(puzzle).map(((start, size)) => Entry { start, allowance: size })
      if entries.size <= 1 {
        @turn = :last
        return false
      }

      @waiting = Heap.of(entries, goes_first)
    }
    :limited(entry) => {
      if @steps - 2 * depth <= entry.allowance { return false }
      allowance = entry.allowance.saturating_add(@steps)
      @waiting.push(Entry { ..entry, allowance }, goes_first)
    }
    :last => return false
  }

  true
}

// Starts the next turn, once a region is filled or given up, and returns where to search.
internal fn Schedule.next_region(edit self, puzzle: Puzzle) -> Region {
  proved require @is_within(puzzle.shape.cell_count)
  claim never panics
  claim @is_within(puzzle.shape.cell_count)
  claim result.is_within(puzzle.shape.cell_count) and result.is_walled_off(puzzle)

  @steps = 0
  if @waiting.pop(goes_first) is some(entry)
      and not (@waiting.is_empty() and puzzle.networks.is_empty()) {
    @turn = if @waiting.is_empty() { :last } else { :limited(entry) }
    return :part(region.cells_around(puzzle, entry.start))
  }

  // Every other region is filled, or with networks, every region has passed.
  @turn = :last
  :whole_grid
}

fn goes_first(a: Entry, b: Entry) -> Bool { (a.allowance, a.start) < (b.allowance, b.start) }
