// Ways to run a search from a seed, and to read how a call ended.

import collapse { Grid, Outcome, Placement, Search }
import random

pub fn run(take search: Search, seed: Int, steps: Size = 100_000) -> Outcome {
  var rng = random.new(seed)
  search.run(steps, () => rng.next())
}

pub fn fill(take search: Search, seed: Int, steps: Size = 100_000) -> Grid {
  :filled(grid) = run(search, seed, steps) else panic("seed {seed} wasn't filled")
  grid
}

// Fills a small grid, with the same number for every guess. The lowest number picks the first tile
// that fits, and the highest picks the last.
pub fn fill_with(take search: Search, number: u64) -> Grid {
  :filled(grid) = search.run(100, () => number) else panic("{number} didn't fill the grid")
  grid
}

// Runs a search to its end, pausing each time that it has taken this many steps.
pub fn run_in_slices(take start: Search, seed: Int, steps: Size) -> Outcome {
  var rng = random.new(seed), outcome = Outcome.paused(start)
  while outcome is :paused(search) { outcome = search.run(steps, () => rng.next()) }
  outcome
}

pub fn count_steps(take search: Search, seed: Int) -> Size {
  var rng = random.new(seed), outcome = Outcome.paused(search), steps = 0
  while outcome is :paused(paused) {
    outcome = paused.run(1, () => rng.next())
    steps += 1
  }

  steps
}

pub fn placements_of(outcome: Outcome) -> List<Placement>? {
  if outcome is :filled(grid) { grid.placements() } else { none }
}

// Joins the names of a grid's tiles, in reading order.
pub fn spelling(grid: Grid) -> Text { grid.placements().map(placement => placement.tile).join("") }

// Returns the words that a call is refused with, or "accepted".
pub fn refusal<T: Owned, E: Shown>(call: fn() -> T fails E) -> Text {
  _ = call() catch e { return "{e}" }
  "accepted"
}
