import graph
import random
import ./puzzle { Pin }
import ./rotation { Rotation }
import ./space { Cell, Shape }
import ./tiles { Placement, Tile, Tileset }

// From west to east, a row can go from sea to land but not back.
fn shore(pins: [(Int, Str)]) -> Board {
  tileset = Tileset([
    Tile { name: "sea", west: "wet", east: "wet" },
    Tile { name: "beach", west: "wet", east: "dry" },
    Tile { name: "land", west: "dry", east: "dry" },
    Tile { name: "castle", west: "dry", east: "dry", weight: 0.0 },
  ])

  var puzzle = Puzzle(tileset, Shape(4, 1))
  puzzle.add_pins(pins.map(((x, tile)) => Pin {
    cell: Cell { x, y: 0 },
    placement: Placement { tile },
  }))

  Board(puzzle, :most_constrained)
}

fn Board.listing(self) -> List<List<Size>> {
  List.filled_by(4, cell => piece_set.list(@choices.at(cell)))
}

test "a loss spreads in both directions, and can be undone" {
  var board = shore([])
  expect board.propagate()
  mark = board.choices.mark()

  board.settle(1, 1)
  expect board.propagate()
  expect board.listing() == [[0], [1], [2], [2]]

  board.restore(mark)
  board.rule_out(1, 0)
  expect board.propagate()
  expect board.listing() == [[0, 1, 2], [1, 2], [2], [2]]
}

test "a pin limits the cells around it" {
  var board = shore([(2, "castle")])
  expect board.propagate()
  expect board.listing() == [[0, 1, 2], [1, 2], [3], [2]]
}

test "pins that can't be joined lead to a dead end" {
  var board = shore([(0, "land"), (3, "sea")])
  expect not board.propagate()
}

fn Board.may_show(self, cell: Size, side: Side, label: Str) -> Bool {
  piece_set.list(@choices.at(cell))
    .any(piece => @puzzle.tileset.pieces[piece].labels[Int(side)].name == label)
}

// Looks at the whole grid: can each cell that may show the label reach one that has to?
fn Board.has_no_stranded_cell(self, label: Str) -> Bool {
  cells = @puzzle.shape.indexes()
  start = cells.first_where(cell => {
    piece_set.list(@choices.at(cell))
      .all(piece => @puzzle.tileset.pieces[piece].labels.any(each => each.name == label))
  }) else return true

  reached = graph.reachable([start], cell => {
    Side.all
      .filter(side => @may_show(cell, side, label))
      .filter_map(side => @puzzle.shape.neighbor(cell, side))
  })

  cells.all(cell => reached.has(cell) or not Side.all.any(side => @may_show(cell, side, label)))
}

test "no cell is left stranded from a network, whatever is settled and undone" (seed: Int) {
  rotations = Rotation.quarter_turns()
  tiles = ["a", "b"].flat_map(label => [
    Tile { name: "{label} end", north: label, rotations },
    Tile { name: "{label} bend", north: label, east: label, rotations },
  ])

  var puzzle = Puzzle(Tileset(tiles + [Tile { name: "rock", rotations }]), Shape(5, 4))
  puzzle.add_networks([Set.of(["a"]), Set.of(["b"])])
  var rng = random.new(seed), board = Board(puzzle, :sweep), marks = List<Size>()
  for _ in 0..40 {
    is_alive = board.propagate()
    if is_alive {
      expect board.has_no_stranded_cell("a") and board.has_no_stranded_cell("b")
    }

    if (not is_alive or rng.chance(0.2)) and marks.pop() is some(mark) { board.restore(mark) }

    marks.push(board.choices.mark())
    cell = rng.below(20)
    pieces = piece_set.list(board.choices.at(cell))
    board.settle(cell, pieces[rng.below(pieces.size)])
  }
}
