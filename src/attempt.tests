import ./space { Shape }
import ./tiles { Tile, Tileset }

test "an attempt with networks is stuck once it has got no further for a step per cell" {
  var puzzle = Puzzle(Tileset([Tile { name: "rock" }]), Shape(3, 1)), attempt = Attempt()
  has_network = each(false, true)
  if has_network { puzzle.add_networks([Set.of([""])]) }
  var stuck_at = List<Int>()
  for step, depth in [1, 2, 1, 2, 0, 1, 2, 3, 3] {
    attempt.note_step(depth)
    if attempt.is_stuck(puzzle) { stuck_at.push(step) }
  }

  expect stuck_at == if has_network { [5, 6] } else { [] }
}
