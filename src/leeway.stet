// Decides how many cells a guess may cut off from a network.
//
// A network that ends early, or misses a gap in a wall, leaves the rest of the map empty. So a
// guess that cuts off too much is taken back and made again. The tiles may allow nothing better, so
// each retry widens the leeway, until it takes in the whole map.
//
// If that guess gave the network its first cell, it's a false start. The cell may be in a sealed
// room, or earlier guesses may have filled the gaps in the walls. So they're all taken back, and
// the next one puts the network in its largest area.
//
// None of this rules anything out, so no decision here can make an answer wrong.

import ./lookout { Foothold }

// These were chosen by experiment. A retry may look at the whole grid, so the leeway widens by a
// share of itself, and a million cells only get about 1,700 retries.
const first_divisor = 256
const max_false_starts = 16

// A guess may cut off this many `cells`.
pub type Leeway {
  cells: Int where it >= 0,
  divisor: Int where it >= 1,
  false_starts: Size = 0,
  pub readonly foothold: Foothold? = none,
}

// Keeping a network alive can be what a search is stuck on, as with a rare river among corridors.
// So each fresh start has the leeway widen four times as fast, until it doubles at each retry.
pub fn Leeway.new(open_count: Size, fresh_starts: Size) -> Leeway {
  claim never panics

  var divisor = first_divisor
  for _ in 0..fresh_starts { divisor = max(divisor / 4, 1) }
  Leeway { cells: open_count.isqrt(), divisor }
}

// Notes a guess that cut off this many cells, and may have given the network its first. Returns
// true if it should be taken back.
pub fn Leeway.refuses(edit self, cut: Size, is_start: Bool) -> Bool {
  claim never panics

  if is_start {
    out_of_reach = @foothold?.out_of_reach else 0
    if cut - out_of_reach <= @cells or @false_starts >= max_false_starts { return false }
    @false_starts += 1
  } else {
    if cut <= @cells { return false }
    @cells += @cells / @divisor + 1
  }

  true
}

// A network that has used up its false starts is probably small wherever it is, so it's left to the
// weights again.
pub fn Leeway.start_at(edit self, foothold: Foothold?) {
  @foothold = if @false_starts < max_false_starts { foothold } else { none }
}
