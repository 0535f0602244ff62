import collapse { Cell, Grid, Placement, Search, Shape, Tile, Tileset }
import ./support/pins { pin }
import ./support/runs { fill, run }
import ./support/tilesets { roads, square }

// Returns a row that reads "abaa", in which the b is pinned.
fn row() -> Grid {
  tileset =
    Tileset([square("a", "...."), square("b", "...."), Tile { ..square("x", "xxxx"), weight: 0.0 }])
  fill_with(Search(tileset, Shape(4, 1), [pin(1, 0, "b")]), 0)
}

// The lowest number always picks a, and the highest always picks b.
fn fill_with(take search: Search, number: u64) -> Grid {
  :filled(grid) = search.run(100, () => number) else panic("a and b fit anywhere")
  grid
}

fn columns(xs: [Int]) -> List<Cell> { xs.map(x => Cell { x, y: 0 }) }

fn letters(grid: Grid) -> Text { grid.placements().map(placement => placement.tile).join("") }

test "a repaint changes its area, apart from pinned cells, however often it's done" {
  second = fill_with(Search.repaint(row(), columns([3, 3])), u64.max_value())
  expect letters(second) == "abab"
  third = fill_with(Search.repaint(second, columns([0, 1])), u64.max_value())
  expect letters(third) == "bbab"
  expect letters(fill_with(Search.repaint(third, third.shape().cells()), 0)) == "abaa"
  expect letters(fill(Search.repaint(third, []), 1)) == "bbab"
}

test "pins that are added in a repaint last too" {
  second = fill_with(Search.repaint(row(), columns([2]), [pin(2, 0, "b"), pin(0, 0, "a")]), 0)
  everything = Search.repaint(second, second.shape().cells())
  expect letters(fill_with(everything, 0)) == "abba"
  expect letters(fill_with(everything, u64.max_value())) == "abbb"
}

test "a new pin that doesn't fit the surroundings is a contradiction" {
  expect run(Search.repaint(row(), columns([3]), [pin(3, 0, "x")]), 1) is :contradiction
}

test "a repaint can't reach outside the grid, or pin over a cell that has to stay" {
  expect Search.repaint(row(), columns([4])) fails :outside_grid(Cell { x: 4, .. })
  expect Search.repaint(row(), columns([1]), [pin(1, 0, "a")]) fails :already_fixed(_)
  expect Search.repaint(row(), columns([1]), [pin(0, 0, "b")]) fails :already_fixed(_)
}

test "a saved grid can be loaded and repainted" {
  pins = [pin(2, 2, "fork")]
  grid = fill(Search(roads(), Shape(6, 5), pins), 1)
  loaded = Grid.of(roads(), Shape(6, 5), grid.placements(), pins)
  expect loaded.placements() == grid.placements()
  area = grid.shape().cells_between(Cell { x: 1, y: 1 }, Cell { x: 4, y: 3 })
  expect fill(Search.repaint(loaded, area), 2).placements()
    == fill(Search.repaint(grid, area), 2).placements()
}

test "a grid that breaks a rule can't be loaded" {
  grass = Placement { tile: "grass" }
  shape = Shape(2, 1)
  expect Grid.of(roads(), shape, [grass]) fails :wrong_count
  expect Grid.of(roads(), shape, [grass, Placement { tile: "lava" }]) fails :not_in_tileset(_)
  expect Grid.of(roads(), shape, [Placement { tile: "bend" }, grass]) fails :mismatch(Cell {
    x: 0,
    ..,
  })

  expect Grid.of(roads(), shape, [grass, grass], [pin(1, 0, "bend")]) fails :already_fixed(_)
}
