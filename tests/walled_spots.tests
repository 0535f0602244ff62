import collapse { Cell, Grid, Order, Pin, Placement, Rotation, Search, Shape, Tile, Tileset }
import ./helpers { endless_roads, pin, run, turning }

fn box(shape: Shape, from: (Int, Int), to: (Int, Int)) -> List<Cell> {
  shape.cells_between(Cell { x: from.0, y: from.1 }, Cell { x: to.0, y: to.1 })
}

// Pins a tile on the border of a box.
fn ring(shape: Shape, from: (Int, Int), to: (Int, Int), tile: Str) -> List<Pin> {
  box(shape, from, to)
    .filter(cell => cell.x == from.0 or cell.x == to.0 or cell.y == from.1 or cell.y == to.1)
    .map(cell => pin(cell.x, cell.y, tile))
}

// A ring of grass around 3 x 3 cells, with a road through it at each of the gates.
fn yard(shape: Shape, at: Int, gates: [(Int, Int)]) -> List<Pin> {
  ring(shape, (at, at), (at + 4, at + 4), "grass").map((Pin { cell, .. }) => {
    pin(cell.x, cell.y, if gates.has((cell.x, cell.y)) { "straight" } else { "grass" })
  })
}

fn roads_with_yard(length: Int, at: Int, gates: [(Int, Int)], order: Order) -> Search {
  shape = Shape(length, length)
  Search(Tileset(endless_roads()), shape, yard(shape, at, gates), order)
}

fn dominoes() -> Tileset {
  Tileset([
    Tile { name: "half", north: "join", rotations: Rotation.quarter_turns() },
    Tile { name: "wall", weight: 0.0 },
  ])
}

test "a yard with one road in is ruled out in the middle of a map" (seed: Int) {
  expect run(roads_with_yard(30, 12, [(13, 12)], each(Order.all)), seed) is :contradiction
}

test "a yard with one road in is ruled out in the far corner of a large map" {
  set_time_limit(120s)
  search = roads_with_yard(300, 290, [(291, 290)], each(Order.all))
  expect run(search, each(1, 2), 500_000) is :contradiction
}

test "a yard with a road in and a road out is filled" (seed: Int) {
  expect run(roads_with_yard(30, 12, [(13, 12), (15, 16)], each(Order.all)), seed) is :filled(_)
}

test "a room that dominoes can't cover is ruled out" (seed: Int) {
  shape = Shape(10, 10)
  search = Search(dominoes(), shape, ring(shape, (5, 5), (9, 9), "wall"), each(Order.all))
  expect run(search, seed) is :contradiction
}

test "a spot that the cells outside a repaint wall off is ruled out" (seed: Int) {
  shape = Shape(30, 30)
  tileset = Tileset(endless_roads() + [Tile { ..turning("gate", "..r."), weight: 0.0 }])
  lawn = Grid.of(tileset, shape, List.filled(900, Placement { tile: "grass" }))
  area = box(shape, (0, 0), (9, 29)) + box(shape, (20, 20), (22, 22)) + [Cell { x: 20, y: 19 }]
  search = Search.repaint(lawn, area, [pin(20, 19, "gate")], each(Order.all))
  expect run(search, seed) is :contradiction
}
