// Decides when a search is stuck, and how much of its work to redo.
//
// On a large grid, the guess that caused a dead end may be hundreds of guesses back, and backing up
// one at a time would try every combination of those in between. So after a run of dead ends the
// search retreats, taking back many guesses at once. That rules nothing out, so no decision here
// can make an answer wrong.

// These were chosen by experiment. Doubling the scale each time, or clearing a radius around the
// dead end, did much worse on tiles whose lines have to form loops.
const base_patience = 2
const base_distance = 8

// The counts start again whenever a dead end is deeper than any before it.
pub type Patience { record_depth: Size = 0, retreats: Size = 0, dead_ends: Size = 0 }

pub fn Patience.new() -> Patience { Patience {} }

// Notes a dead end that came after this many guesses. If it's time to retreat, returns how many of
// them to keep.
pub fn Patience.note_dead_end(edit self, depth: Size) -> Size? {
  require depth > 0
  claim if result is some(kept) { kept < depth }

  if depth > @record_depth { self = Patience { record_depth: depth } }

  // A grid only has room for so many records, and after the last the scale has no limit. So in the
  // end one attempt is left to try everything, and a contradiction is still found.
  scale = luby(@retreats + 1)
  @dead_ends += 1
  if @dead_ends <= base_patience * scale { return none }

  @dead_ends = 0
  @retreats += 1
  max(depth - base_distance * scale, 0)
}

// Returns a term of Luby's sequence, 1 1 2 1 1 2 4 1 1 2 1 1 2 4 8 …, counting from 1. It mixes
// many small attempts with a few large ones.
fn luby(position: Size) -> Size {
  require position >= 1

  var rest = position
  loop {
    decreases rest

    power = 1 << (u64(rest).bit_width() - 1)
    if rest == 2 * power - 1 { return power }
    rest -= power - 1
  }
}
