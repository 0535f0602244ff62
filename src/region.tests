import ./puzzle { Pin }
import ./space { Cell, Shape }
import ./tiles { Placement, Tile, Tileset }

// Pins each cell that has a # in the picture, which is in reading order.
fn walled(shape: Shape, picture: Str) -> Puzzle {
  var puzzle = Puzzle(Tileset([Tile { name: "a" }]), shape)
  for at, cell in shape.cells() {
    if picture[at] == '#' {
      puzzle.add_pins([Pin { cell, placement: Placement { tile: "a" } }])
    }
  }

  puzzle
}

test "regions don't join at corners, or around the grid's edge" {
  puzzle = walled(Shape(4, 3), "..#." + ".#.#" + "#..#")
  expect find_all(puzzle) == [(0, 3), (3, 1), (6, 3)]
  expect cells_around(puzzle, 6) == Set.of([Size(6), 9, 10])
}

test "regions join through another layer" {
  expect find_all(walled(Shape(3, 1, 2), ".#." + "...")) == [(0, 5)]
  expect find_all(walled(Shape(3, 1, 2), ".#." + ".#.")) == [(0, 2), (2, 2)]
}

expect find_all(walled(Shape(2, 1), "##")).is_empty()
