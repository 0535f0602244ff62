// A search that runs out of steps, and goes on later.

import collapse { Order, Search, Shape, Tile, Tileset }
import ./support/drawn_cases { random_case }
import ./support/maps { cluttered_dungeon, crossing, cut_board, start, with_border }
import ./support/pins { at }
import ./support/runs { fill, placements_of, run, run_in_slices }
import ./support/tilesets { loops }

test "a search pauses when its steps run out, and can go on" {
  search = Search(Tileset([Tile { name: "a" }, Tile { name: "b" }]), Shape(3, 1))
  steps = each(0..=3)
  :paused(paused) = run(search, 1, steps) else panic("it takes four steps")
  expect Shape(3, 1).cells().count(cell => paused.get(cell) is not none) == steps
  expect run(paused, 1, 4 - steps) is :filled(_)
}

test "pausing makes no difference to the outcome" (seed: Int) {
  search = start(random_case(seed))
  expect placements_of(run_in_slices(search, seed, each(1, 3))) == placements_of(run(search, seed))
}

// Expects a search that pauses after every so many steps to fill the grid that it would in one run.
fn expect_same_fill(search: Search, seed: Int, steps: Size) {
  expect placements_of(run_in_slices(search, seed, steps)) == fill(search, seed).placements()
}

test "pausing between retreats makes no difference" {
  expect_same_fill(Search(Tileset(loops()), Shape(40, 40)), 1, 7)
  expect run_in_slices(cut_board(6, at(6, 6)), 1, 1) is :contradiction
}

test "pausing makes no difference to a joined grid" {
  expect_same_fill(start(with_border(crossing(30)), each(Order.all)), each(1..=5), 1)
}

test "pausing between retries makes no difference" {
  (order, seed) = (each(Order.all), each(0..10))
  expect_same_fill(start(cluttered_dungeon(seed, order), order), seed, 1)
}

test "pausing makes no difference to a search that starts afresh" {
  (search, seed) = (start(crossing(40), each(Order.all)), each(1..=3))
  expect run(search, seed, 2 * 40 * 40) is :paused(_)
  expect_same_fill(search, seed, 1)
}
