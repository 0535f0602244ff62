// Decides when a search retreats, and how much of its work it redoes.
//
// On a large grid, the guess that caused a dead end may be hundreds of guesses back, and backing up
// one at a time would try every combination of those in between. A cut that keeps being retried may
// be just as old a guess's fault. So both count as setbacks, and after a run of them the search
// retreats, taking back many guesses at once. That rules nothing out, so no decision here can make
// an answer wrong.

// These were chosen by experiment. Doubling the scale each time, or clearing a radius around the
// dead end, did much worse on tiles whose lines have to form loops.
const base_patience = 2
const base_distance = 8

// The counts start again whenever a setback comes after more guesses than any before it.
pub type Patience { deepest_setback: Size = 0, retreats: Size = 0, setbacks: Size = 0 }

pub fn Patience.new() -> Patience { Patience {} }

// Notes a setback that came after this many guesses. If it's time to retreat, returns how many of
// them to keep.
pub fn Patience.note_setback(edit self, depth: Size) -> Size? {
  require depth > 0
  claim if result is some(kept) { kept < depth }

  if depth > @deepest_setback { self = Patience { deepest_setback: depth } }

  // The counts can only start again once for each cell, and after that the scale has no limit. So
  // in the end there's time between two retreats to try everything, and a contradiction is still
  // found.
  scale = luby(@retreats + 1)
  @setbacks += 1
  if @setbacks <= base_patience * scale { return none }

  @setbacks = 0
  @retreats += 1
  max(depth - base_distance * scale, 0)
}

// Returns a term of Luby's sequence, 1 1 2 1 1 2 4 1 1 2 1 1 2 4 8 …, counting from 1. It mixes
// many short retreats with a few long ones.
fn luby(position: Size) -> Size {
  require position >= 1

  var rest = position
  loop {
    decreases rest

    power = 1 << (u64(rest).bit_width() - 1)
    if rest == 2 * power - 1 { return power }
    rest -= power - 1
  }
}
