import collapse { Grid, Outcome, Rotation, Search, Tile, Tileset }
import random

// Makes a tile with one letter for each label, in the order north, east, south, west.
pub fn square(name: Str, sides: Str) -> Tile {
  Tile { name, north: sides[0..1], east: sides[1..2], south: sides[2..3], west: sides[3..4] }
}

pub fn turning(name: Str, sides: Str) -> Tile {
  Tile { ..square(name, sides), rotations: Rotation.quarter_turns() }
}

pub fn roads() -> Tileset {
  Tileset([square("grass", "...."), turning("bend", "rr.."), turning("fork", "rrr.")])
}

// There's no fork or end among these, so a road that goes into a walled yard has to come out.
pub fn endless_roads() -> List<Tile> {
  [turning("grass", "...."), turning("straight", "r.r."), turning("bend", "rr..")]
}

pub fn run(take search: Search, seed: Int, steps: Size = 100_000) -> Outcome {
  var rng = random.new(seed)
  search.run(steps, () => rng.next())
}

pub fn fill(take search: Search, seed: Int) -> Grid {
  :filled(grid) = run(search, seed) else panic("the grid should have been filled")
  grid
}

// Runs a search to its end, pausing each time that it has taken this many steps.
pub fn run_in_slices(take start: Search, seed: Int, steps: Size) -> Outcome {
  var rng = random.new(seed), outcome = Outcome.paused(start)
  while outcome is :paused(search) { outcome = search.run(steps, () => rng.next()) }
  outcome
}
