// Searches that have to back up a long way, or try a great many arrangements.

import collapse { Order, Search, Shape, Tileset }
import ./model { Case }
import ./support/dungeon { network }
import ./support/maps { cut_board }
import ./support/pins { at }
import ./support/runs { fill, run }
import ./support/tilesets { loops }

test "dominoes can't cover a board without two opposite corners, which takes many steps to show" {
  expect run(cut_board(6, at(6, 6)), 1, 100) is :paused(_)
  expect run(cut_board(6, at(6, 6)), 1) is :contradiction
}

test "a board that dominoes can't cover is ruled out even if they come in several pictures" {
  expect run(cut_board(6, at(6, 6), each(2, 20)), 1, 1_000_000) is :contradiction
}

test "dominoes can cover a board without two neighboring corners" (seed: Int) {
  expect run(cut_board(6, at(6, 1)), seed) is :filled(_)
}

test "a network that every cell is on doesn't change which boards dominoes can cover" {
  set_time_limit(120s)
  (order, seed, networks) = (each(Order.all), each(1..=20), [network([""])])
  hopeless = cut_board(6, at(6, 6), order: order, networks: networks)
  expect run(hopeless, seed, 1000) is :paused(_)
  expect run(hopeless, seed, 100_000) is :contradiction
  expect run(cut_board(6, at(6, 1), order: order, networks: networks), seed, 100_000) is :filled(_)
}

test "a search gets out of a trap that it set many guesses ago" {
  grid = fill(Search(Tileset(loops()), Shape(50, 50)), each(0..5))
  expect Case { tiles: loops(), width: 50, height: 50 }.accepts(grid.placements())
}

test "a sweep fills a large grid of loops in no more than a step for each cell" {
  expect run(Search(Tileset(loops()), Shape(200, 200), order: :sweep), 1, 40_000) is :filled(_)
}
