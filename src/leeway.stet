// Decides how many cells a guess may cut off from a network.
//
// A network that ends early, or misses a gap in a wall, leaves the rest of the map empty. So a
// guess that cuts off too much is taken back and made again. The tiles may allow nothing better, so
// each retry widens the leeway, until it takes in the whole map. A retry rules nothing out, so no
// decision here can make an answer wrong.

// These were chosen by experiment. A retry may look at the whole grid, so their number doesn't grow
// with it.
const most_retries = 2048
const fewest_retries = 8
const least_widening = 4

// A guess may cut off this many `cells`.
pub type Leeway { cells: Int, widening: Size }

// Keeping a network alive can be what a search is stuck on, as with a rare river among corridors.
// So each fresh start leaves a quarter as many retries.
pub fn Leeway.new(open_count: Size, fresh_starts: Size) -> Leeway {
  claim never panics

  var retries = most_retries
  for _ in 0..fresh_starts { retries = max(retries / 4, fewest_retries) }
  Leeway { cells: open_count.isqrt(), widening: open_count / retries + least_widening }
}

// Notes a guess that cut off this many cells, and returns true if it should be taken back.
pub fn Leeway.refuses(edit self, cut: Size) -> Bool {
  claim never panics

  if cut <= @cells { return false }
  @cells += @widening
  true
}
