import collapse { Cell, Search, Shape, Tileset }
import ./model { Case }
import ./support/pins { at, border, pin }
import ./support/runs { fill, run, run_in_slices }
import ./support/tilesets { dominoes, loops }

// A square board inside a wall, with its northwest corner and one other cell cut out.
fn cut_board(length: Int, cut: Cell, pictures: Size = 1) -> Search {
  shape = Shape(length + 2, length + 2)
  walls = border(shape, "wall") + [pin(1, 1, "wall"), pin(cut.x, cut.y, "wall")]
  Search(dominoes(pictures), shape, walls)
}

test "dominoes can't cover a board without two opposite corners, which takes many steps to show" {
  expect run(cut_board(6, at(6, 6)), 1, 100) is :paused(_)
  expect run(cut_board(6, at(6, 6)), 1) is :contradiction
}

test "that's still shown if a tile comes in several pictures" {
  expect run(cut_board(6, at(6, 6), each(2, 20)), 1, 1_000_000) is :contradiction
}

test "dominoes can cover a board without two neighboring corners" (seed: Int) {
  expect run(cut_board(6, at(6, 1)), seed) is :filled(_)
}

test "a search gets out of a trap that it set many guesses ago" {
  grid = fill(Search(Tileset(loops()), Shape(50, 50)), each(0..5))
  expect Case { tiles: loops(), width: 50, height: 50 }.accepts(grid.placements())
}

test "pausing between retreats makes no difference" {
  search = Search(Tileset(loops()), Shape(40, 40))
  expect run_in_slices(search, 1, 7) is :filled(grid)
    and grid.placements() == fill(search, 1).placements()
  expect run_in_slices(cut_board(6, at(6, 6)), 1, 1) is :contradiction
}

test "a sweep fills a large grid of loops in no more than a step for each cell" {
  expect run(Search(Tileset(loops()), Shape(200, 200), order: :sweep), 1, 40_000) is :filled(_)
}
