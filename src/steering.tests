import graph
import random
import ./rotation { Rotation }
import ./space { Shape }
import ./tiles { Tile, Tileset }

fn Board.may_show(self, cell: Size, side: Side, label: Str) -> Bool {
  piece_set.list(@choices.at(cell))
    .any(piece => @puzzle.tileset.pieces[piece].labels[Int(side)].name == label)
}

// Looks at the whole grid: can each cell that may show the label reach one that has to?
fn Board.has_no_stranded_cell(self, label: Str) -> Bool {
  cells = @puzzle.shape.indexes()
  start = cells.first_where(cell => {
    piece_set.list(@choices.at(cell))
      .all(piece => @puzzle.tileset.pieces[piece].labels.any(each => each.name == label))
  }) else return true

  reached = graph.reachable([start], cell => {
    Side.all
      .filter(side => @may_show(cell, side, label))
      .filter_map(side => @puzzle.shape.neighbor(cell, side))
  })

  cells.all(cell => reached.has(cell) or not Side.all.any(side => @may_show(cell, side, label)))
}

test "no cell is left stranded from a network, whatever is settled and undone" (seed: Int) {
  rotations = Rotation.quarter_turns()
  tiles = ["a", "b"].flat_map(label => [
    Tile { name: "{label} end", north: label, rotations },
    Tile { name: "{label} bend", north: label, east: label, rotations },
  ])

  var puzzle = Puzzle(Tileset(tiles + [Tile { name: "rock", rotations }]), Shape(5, 4))
  puzzle.add_networks([Set.of(["a"]), Set.of(["b"])])
  var rng = random.new(seed), board = Board(puzzle, :sweep), marks = List<Size>()
  var steering = Steering(board)
  for _ in 0..40 {
    is_alive = steering.propagate(edit board) is :consistent
    if is_alive {
      expect board.has_no_stranded_cell("a") and board.has_no_stranded_cell("b")
    }

    if (not is_alive or rng.chance(0.2)) and marks.pop() is some(mark) {
      steering.restore(edit board, mark)
    }

    marks.push(board.choices.mark())
    cell = rng.below(20)
    pieces = piece_set.list(board.choices.at(cell))
    board.settle(cell, pieces[rng.below(pieces.size)])
  }
}
