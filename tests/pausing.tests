// A search that runs out of steps, and goes on later.

import collapse { Order, Placement, Search, Shape, Tile, Tileset }
import ./support/drawn_cases { random_case }
import ./support/maps { cluttered_dungeon, crossing, cut_board, start, with_border }
import ./support/pins { at, pin }
import ./support/runs { fill, fill_with, placements_of, run, run_in_slices, spelling }
import ./support/tilesets { loops }

test "a search pauses when its steps run out, and can go on" {
  search = Search(Tileset([Tile { name: "a" }, Tile { name: "b" }]), Shape(3, 1))
  steps = each(0..=3)
  :paused(paused) = run(search, 1, steps) else panic("it takes four steps")
  expect Shape(3, 1).cells().count(cell => paused.get(cell) is not none) == steps
  expect run(paused, 1, 4 - steps) is :filled(_)
}

test "a paused search shows just its settled cells, and can go on twice with other numbers" {
  tileset = Tileset([Tile { name: "a" }, Tile { name: "b" }])
  search = Search(tileset, Shape(3, 1), order: each(Order.all))
  :paused(paused) = search.run(1, () => 0) else panic("it takes four steps")
  expect paused.get(at(0, 0)) == Placement { tile: "a" }
  for x in [1, 2, -1, 3] { expect paused.get(at(x, 0)) is none }

  expect spelling(fill_with(paused, u64.max_value())) == "abb"
  expect spelling(fill_with(paused, 0)) == "aaa"
}

test "a grid that's all pinned takes one step to fill or rule out, and no random number" {
  tileset = Tileset([Tile { name: "a", east: "x" }, Tile { name: "b" }])
  order = each(Order.all)
  clashing = Search(tileset, Shape(2, 1), [pin(0, 0, "a"), pin(1, 0, "b")], order)
  expect clashing.run(0, no_number) is :paused(_)
  expect clashing.run(1, no_number) is :contradiction

  fitting = Search(tileset, Shape(2, 1), [pin(0, 0, "b"), pin(1, 0, "b")], order)
  expect fitting.run(0, no_number) is :paused(_)
  expect fitting.run(1, no_number) is :filled(grid) and spelling(grid) == "bb"
}

fn no_number() -> u64 { panic("the search asked for a random number") }

test "pausing makes no difference to the outcome" (seed: Int) {
  search = start(random_case(seed))
  expect placements_of(run_in_slices(search, seed, each(1, 3))) == placements_of(run(search, seed))
}

// Expects a search that pauses after every so many steps to fill the grid that it would in one run.
fn expect_same_fill(search: Search, seed: Int, steps: Size) {
  expect placements_of(run_in_slices(search, seed, steps)) == fill(search, seed).placements()
}

test "pausing between retreats makes no difference" {
  expect_same_fill(Search(Tileset(loops()), Shape(40, 40)), 1, 7)
  expect run_in_slices(cut_board(6, at(6, 6)), 1, 1) is :contradiction
}

test "pausing makes no difference to a joined grid" {
  expect_same_fill(start(with_border(crossing(30)), each(Order.all)), each(1..=5), 1)
}

test "pausing between retries makes no difference" {
  (order, seed) = (each(Order.all), each(0..10))
  expect_same_fill(start(cluttered_dungeon(seed, order), order), seed, 1)
}

test "pausing makes no difference to a search that starts afresh" {
  (search, seed) = (start(crossing(40), each(Order.all)), each(1..=3))
  expect run(search, seed, 2 * 40 * 40) is :paused(_)
  expect_same_fill(search, seed, 1)
}
