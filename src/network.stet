// Networks, and what it means for one to be joined.

import ./space { Shape, Side, per_side }
import ./tiles { Piece }

// A set of side labels, such as "corridor" and "stairs". A cell is on the network if any side of
// its tile has one of them, and two cells are linked if the sides that touch have one.
pub type Network = Set<Text>

// Which of a cell's sides have one of a network's labels, in the order of Side.
pub type Exits = [Bool; 6]

pub fn exits_of(network: Network, piece: Piece) -> Exits {
  per_side(side => network.has(piece.labels[Int(side)].name))
}

pub fn is_on(exits: Exits) -> Bool { exits.has(true) }

// A `layout` has the exits of each cell, in reading order.
pub spec fn are_linked(shape: Shape, layout: [Exits], cell: Size, other: Size) -> Bool {
  cell < layout.size and other < layout.size and any side: Side {
    shape.neighbor(cell, side) == other
      and layout[cell][Int(side)]
      and layout[other][Int(side.opposite())]
  }
}

pub spec data Route { cells: List<Size> }

pub spec fn Route.leads(self, shape: Shape, layout: [Exits], from: Size, to: Size) -> Bool {
  @cells.size > 0
    and @cells[0] == from
    and @cells[@cells.size - 1] == to
    and every at in 1..@cells.size { are_linked(shape, layout, @cells[at - 1], @cells[at]) }
}

pub spec fn can_reach(shape: Shape, layout: [Exits], from: Size, to: Size) -> Bool {
  opaque

  any route: Route { route.leads(shape, layout, from, to) }
}

// Whether every cell on the network can reach every other.
pub spec fn is_joined(shape: Shape, layout: [Exits]) -> Bool {
  opaque

  every from in 0..layout.size {
    every to in 0..layout.size {
      if is_on(layout[from]) and is_on(layout[to]) { can_reach(shape, layout, from, to) }
    }
  }
}

// Returns the first cell on the network that can't reach the first cell on it, if there is one.
pub fn find_stray(shape: Shape, layout: [Exits]) -> Size? {
  require layout.size == shape.cell_count

  first = try layout.find_where(exits => is_on(exits))
  is_reached = reached_from(shape, layout, first)
  for cell, exits in layout {
    if is_on(exits) and not is_reached[cell] { return cell }
  }

  none
}

// Returns a flag for each cell.
fn reached_from(shape: Shape, layout: [Exits], start: Size) -> List<Bool> {
  var is_reached = List.filled(layout.size, false), waiting: List<Size> = [start]
  is_reached[start] = true
  while waiting.pop() is some(cell) {
    for side in Side.all {
      if layout[cell][Int(side)]
          and shape.neighbor(cell, side) is some(other)
          and layout[other][Int(side.opposite())]
          and not is_reached[other] {
        is_reached[other] = true
        waiting.push(other)
      }
    }
  }

  is_reached
}
