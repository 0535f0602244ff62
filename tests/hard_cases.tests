import collapse { Search, Shape, Tile, Tileset }
import ./helpers { fill, run, run_in_slices, square, turning }
import ./model { Case }
import ./support/pins { border, pin }

// A square board inside a wall, with its northwest corner and one other cell cut out. Half a domino
// comes in this many pictures.
fn dominoes(length: Int, x: Int, y: Int, pictures: Size = 1) -> Search {
  halves = List.filled_by(pictures, picture => turning("half {picture}", "d..."))
  tileset = Tileset([Tile { ..square("wall", "...."), weight: 0.0 }] + halves)

  shape = Shape(length + 2, length + 2)
  Search(tileset, shape, border(shape, "wall") + [pin(1, 1, "wall"), pin(x, y, "wall")])
}

test "dominoes can't cover a board without two opposite corners, which takes many steps to show" {
  expect run(dominoes(6, 6, 6), 1, 100) is :paused(_)
  expect run(dominoes(6, 6, 6), 1) is :contradiction
}

test "that's still shown if a tile comes in several pictures" {
  expect run(dominoes(6, 6, 6, each(2, 20)), 1, 1_000_000) is :contradiction
}

test "dominoes can cover a board without two neighboring corners" (seed: Int) {
  expect run(dominoes(6, 6, 1), seed) is :filled(_)
}

// A line can't end or cross another, so one that wanders into a pocket is doomed long before it's
// stuck.
fn loops() -> List<Tile> {
  ["....", "rr..", "r.r.", "ww..", "w.w."].map(sides => turning(sides, sides))
}

test "a search gets out of a trap that it set many guesses ago" {
  grid = fill(Search(Tileset(loops()), Shape(50, 50)), each(0..5))
  expect Case { tiles: loops(), width: 50, height: 50 }.accepts(grid.placements())
}

test "pausing between retreats makes no difference" {
  search = Search(Tileset(loops()), Shape(40, 40))
  expect run_in_slices(search, 1, 7) is :filled(grid)
    and grid.placements() == fill(search, 1).placements()
  expect run_in_slices(dominoes(6, 6, 6), 1, 1) is :contradiction
}

test "a sweep fills a large grid of loops in no more than a step for each cell" {
  expect run(Search(Tileset(loops()), Shape(200, 200), order: :sweep), 1, 40_000) is :filled(_)
}
