// The pins that a grid lists.

import collapse { Cell, Grid, Order, Search, Shape, Tileset }
import ./support/pins { pin }
import ./support/runs { fill }
import ./support/tilesets { endless_roads }

// Returns a grid with grass pinned twice in one cell, and its repaint with a straight pinned too.
fn pinned_in_two_rounds(order: Order, seed: Int) -> (Grid, Grid) {
  shape = Shape(6, 6)
  grass = pin(4, 3, "grass")
  first = fill(Search(Tileset(endless_roads()), shape, [grass, grass], order), seed)
  second = fill(Search.repaint(first, shape.cells(), [pin(1, 1, "straight")], order), seed)
  (first, second)
}

test "a grid lists the pins of its fill and its repaints once each, in reading order" (seed: Int) {
  (first, second) = pinned_in_two_rounds(each(Order.all), seed)
  expect second.pins() == [pin(1, 1, "straight"), pin(4, 3, "grass")]
  expect first.pins() == [pin(4, 3, "grass")]
}

test "a grid that's loaded with its list of pins keeps them through a repaint" (seed: Int) {
  order = each(Order.all)
  (_, saved) = pinned_in_two_rounds(order, seed)
  loaded = Grid.of(Tileset(endless_roads()), saved.shape(), saved.placements(), saved.pins())
  expect loaded.placements() == saved.placements() and loaded.pins() == saved.pins()

  repainted = fill(Search.repaint(loaded, loaded.shape().cells(), order: order), seed +% 1)
  expect repainted.pins() == saved.pins()
  for pinned in saved.pins() { expect repainted.get(pinned.cell) == pinned.placement }
}

test "a grid that's loaded without pins lists none" {
  (_, saved) = pinned_in_two_rounds(:most_constrained, 1)
  expect Grid.of(Tileset(endless_roads()), saved.shape(), saved.placements()).pins().is_empty()
}

test "a cell that a repaint merely left alone isn't a pin" (seed: Int) {
  order = each(Order.all)
  first = fill(Search(Tileset(endless_roads()), Shape(6, 6), order: order), seed)
  second = fill(Search.repaint(first, [Cell { x: 2, y: 2 }], order: order), seed)
  expect first.pins().is_empty() and second.pins().is_empty()
}
