// The tiles of a jigsaw, in which every join has a label of its own.

import collapse { Cell, Pin, Placement, Tile }

pub fn name_of(cell: Cell) -> Text { "{cell.x},{cell.y}" }

pub fn tile_for(cell: Cell) -> Tile {
  Tile {
    name: name_of(cell),
    north: "h{name_of(cell)}",
    south: "h{name_of(cell.beside(:south))}",
    west: "v{name_of(cell)}",
    east: "v{name_of(cell.beside(:east))}",
  }
}

pub fn in_place(cell: Cell) -> Pin { Pin { cell, placement: Placement { tile: name_of(cell) } } }
