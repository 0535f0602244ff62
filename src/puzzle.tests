import /tests/support/pins { pin }
import ./tiles { Tile }

// The pieces are grass, a bridge's two halves and a castle, which can only be pinned.
fn row_of_three() -> Puzzle {
  tileset = Tileset([
    Tile { name: "grass" },
    Tile { name: "left", east: "span" },
    Tile { name: "right", west: "span" },
    Tile { name: "castle", weight: 0.0 },
  ])

  Puzzle(tileset, Shape(3, 1))
}

test "a solution has matching sides, and only pieces that can be picked" {
  puzzle = row_of_three()
  expect puzzle.find_misfit([0, 1, 2]) is none
  expect puzzle.find_misfit([2, 0, 1]) is none
  expect puzzle.find_misfit([0, 1, 0]) == 1
  expect puzzle.find_misfit([0, 0, each(3, 4)]) == 2
}

test "a solution keeps the pins" {
  var puzzle = row_of_three()
  puzzle.add_pins([pin(2, 0, "castle"), pin(2, 0, "castle")])
  expect puzzle.find_misfit([0, 0, 3]) is none
  expect puzzle.find_misfit([0, 0, 0]) == 2
}

test "a pin that can't be obeyed is refused" {
  var puzzle = row_of_three()
  x = each(-1, 3, Int.max_value())
  expect puzzle.add_pins([pin(x, 0, "grass")]) fails :outside_grid(_)
  expect puzzle.add_pins([pin(0, 0, "lava")]) fails :not_in_tileset(_)
  expect puzzle.add_pins([pin(0, 0, "left", :east)]) fails :not_in_tileset(_)
  clashing = [pin(1, 0, "grass"), pin(1, 0, "left")]
  expect puzzle.add_pins(clashing) fails :already_fixed(Cell { x: 1, .. })
}
