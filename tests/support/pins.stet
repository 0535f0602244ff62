// Short ways to write cells, placements and pins.

import collapse { Cell, Pin, Placement, Rotation, Shape, Side }

pub fn at(x: Int, y: Int, z: Int = 0) -> Cell { Cell { x, y, z } }

// A tile with its north side turned this way.
pub fn facing(tile: Str, north: Side) -> Placement {
  Placement { tile, rotation: Rotation { north } }
}

pub fn pin(x: Int, y: Int, tile: Str, north: Side = :north) -> Pin {
  Pin { cell: Cell { x, y }, placement: facing(tile, north) }
}

// Pins a tile wherever the test on x and y holds, in every layer.
pub fn pins_where(shape: Shape, tile: Str, is_pinned: fn(Int, Int) -> Bool) -> List<Pin> {
  shape.cells()
    .filter(cell => is_pinned(cell.x, cell.y))
    .map(cell => Pin { cell, placement: Placement { tile } })
}

// Pins a tile on the outline of a box, which may hang over the grid's edge.
pub fn ring(shape: Shape, first: Cell, last: Cell, tile: Str) -> List<Pin> {
  pins_where(shape, tile, (x, y) => {
    first.x <= x <= last.x
      and first.y <= y <= last.y
      and (x == first.x or x == last.x or y == first.y or y == last.y)
  })
}

pub fn border(shape: Shape, tile: Str) -> List<Pin> {
  ring(shape, at(0, 0), at(shape.width - 1, shape.height - 1), tile)
}

// A ring of this tile around 3 x 3 cells, from (corner, corner). Each gate takes the place of the
// ring's pin in its cell.
pub fn yard(shape: Shape, corner: Int, tile: Str, gates: [Pin]) -> List<Pin> {
  ring(shape, at(corner, corner), at(corner + 4, corner + 4), tile).map(brick => {
    gates.first_where(gate => gate.cell == brick.cell) else brick
  })
}
