// A search that runs out of steps, and goes on later.

import collapse { Order, Search, Shape, Tile, Tileset }
import ./support/drawn_cases { random_case }
import ./support/maps { crossing, start, with_border }
import ./support/runs { fill, placements_of, run, run_in_slices }

test "a search pauses when its steps run out, and can go on" {
  search = Search(Tileset([Tile { name: "a" }, Tile { name: "b" }]), Shape(3, 1))
  steps = each(0..=3)
  :paused(paused) = run(search, 1, steps) else panic("it takes four steps")
  expect Shape(3, 1).cells().count(cell => paused.get(cell) is not none) == steps
  expect run(paused, 1, 4 - steps) is :filled(_)
}

test "pausing makes no difference to the outcome" (seed: Int) {
  search = start(random_case(seed))
  expect placements_of(run_in_slices(search, seed, each(1, 3))) == placements_of(run(search, seed))
}

test "pausing makes no difference to a joined grid" {
  (search, seed) = (start(with_border(crossing(30)), each(Order.all)), each(1..=5))
  expect run_in_slices(search, seed, 1) is :filled(grid)
    and grid.placements() == fill(search, seed).placements()
}
