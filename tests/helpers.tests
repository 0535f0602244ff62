import collapse { Grid, Outcome, Search }
import random

pub fn run(take search: Search, seed: Int, steps: Size = 100_000) -> Outcome {
  var rng = random.new(seed)
  search.run(steps, () => rng.next())
}

pub fn fill(take search: Search, seed: Int) -> Grid {
  :filled(grid) = run(search, seed) else panic("the grid should have been filled")
  grid
}

// Runs a search to its end, pausing each time that it has taken this many steps.
pub fn run_in_slices(take start: Search, seed: Int, steps: Size) -> Outcome {
  var rng = random.new(seed), outcome = Outcome.paused(start)
  while outcome is :paused(search) { outcome = search.run(steps, () => rng.next()) }
  outcome
}
