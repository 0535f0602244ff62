import ./puzzle { Pin }
import ./space { Cell, Shape }
import ./tiles { Placement, Tile, Tileset }

// From west to east, a row can go from sea to land but not back.
fn shore(pins: [(Int, Str)]) -> Board {
  tileset = Tileset([
    Tile { name: "sea", west: "wet", east: "wet" },
    Tile { name: "beach", west: "wet", east: "dry" },
    Tile { name: "land", west: "dry", east: "dry" },
    Tile { name: "castle", west: "dry", east: "dry", weight: 0.0 },
  ])

  var puzzle = Puzzle(tileset, Shape(4, 1))
  puzzle.add_pins(pins.map(((x, tile)) => Pin {
    cell: Cell { x, y: 0 },
    placement: Placement { tile },
  }))

  Board(puzzle, :most_constrained)
}

fn Board.listing(self) -> List<List<Size>> {
  List.filled_by(4, cell => piece_set.list(@choices.at(cell)))
}

test "a loss spreads in both directions, and can be undone" {
  var board = shore([])
  expect board.pass_on_losses()
  mark = board.choices.mark()

  board.settle(1, 1)
  expect board.pass_on_losses()
  expect board.listing() == [[0], [1], [2], [2]]

  board.restore(mark)
  board.rule_out(1, 0)
  expect board.pass_on_losses()
  expect board.listing() == [[0, 1, 2], [1, 2], [2], [2]]
}

test "a pin limits the cells around it" {
  var board = shore([(2, "castle")])
  expect board.pass_on_losses()
  expect board.listing() == [[0, 1, 2], [1, 2], [3], [2]]
}

test "pins that can't be joined lead to a dead end" {
  var board = shore([(0, "land"), (3, "sea")])
  expect not board.pass_on_losses()
}
