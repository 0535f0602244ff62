// Networks, and what it means for one to be joined.

import ./space { Shape, Side, per_side }
import ./space
import ./tiles { Piece, Tileset }

// A set of side labels, such as "corridor" and "stairs". A cell is on the network if any side of
// its tile has one of them, and two cells are linked if the sides that touch have one.
pub type Network = Set<Text>

// Which of a cell's sides have one of a network's labels, in the order of Side.
pub type Exits = [Bool; 6]

pub fn exits_of(network: Network, piece: Piece) -> Exits {
  per_side(side => network.has(piece.labels[Int(side)].name))
}

// Lists the exits that each of the tileset's pieces has.
pub fn exits_by_piece(tileset: Tileset, network: Network) -> List<Exits> {
  claim never panics
  claim result.size == tileset.pieces.size
  claim every piece, exits in result { exits == exits_of(network, tileset.pieces[piece]) }

  tileset.pieces.value.map(piece => exits_of(network, piece))
}

pub fn is_on(exits: Exits) -> Bool {
  claim result == any side: Side { exits[Int(side)] }

  Side.all.any(side => exits[Int(side)])
}

// A `layout` has the exits of each cell, in reading order.
pub spec fn are_linked(shape: Shape, layout: [Exits], cell: Size, other: Size) -> Bool {
  cell < layout.size and other < layout.size and any side: Side {
    shape.neighbor(cell, side) == other
      and layout[cell][Int(side)]
      and layout[other][Int(side.opposite())]
  }
}

pub spec data Route { cells: List<Size> }

pub spec fn Route.leads(self, shape: Shape, layout: [Exits], from: Size, to: Size) -> Bool {
  @cells.size > 0
    and @cells[0] == from
    and @cells[@cells.size - 1] == to
    and every at in 1..@cells.size { are_linked(shape, layout, @cells[at - 1], @cells[at]) }
}

pub spec fn can_reach(shape: Shape, layout: [Exits], from: Size, to: Size) -> Bool {
  opaque

  any route: Route { route.leads(shape, layout, from, to) }
}

// Whether every cell on the network can reach every other.
pub spec fn is_joined(shape: Shape, layout: [Exits]) -> Bool {
  opaque

  layout.size == shape.cell_count and every from in 0..layout.size {
    every to in 0..layout.size {
      if is_on(layout[from]) and is_on(layout[to]) { can_reach(shape, layout, from, to) }
    }
  }
}

// The layout of the pieces that are placed, given the exits that each of a tileset's pieces has.
pub spec fn layout_of(piece_exits: [Exits], placed: [Size]) -> List<Exits> {
  opaque

  require every piece in placed { piece < piece_exits.size }
  claim result.size == placed.size
  claim every cell, exits in result { exits == piece_exits[placed[cell]] }

  placed.map(piece => piece_exits[piece])
}

pub spec fn is_joined_by(shape: Shape, piece_exits: [Exits], placed: [Size]) -> Bool {
  placed.size == shape.cell_count
    and (every piece in placed { piece < piece_exits.size })
    and is_joined(shape, layout_of(piece_exits, placed))
}

// Whether no link leads out of a group of cells.
pub spec fn is_closed(shape: Shape, layout: [Exits], is_inside: fn(Size) -> Bool) -> Bool {
  every cell: Size {
    every other: Size {
      if are_linked(shape, layout, cell, other) and is_inside(cell) { is_inside(other) }
    }
  }
}

// Returns the first cell on the network that can't reach the first cell on it, if there is one.
pub fn find_stray(shape: Shape, layout: [Exits]) -> Size? {
  require layout.size == shape.cell_count
  claim never panics
  claim terminates
  claim (result is none) == is_joined(shape, layout)
  claim if result is some(stray) { is_first_stray(shape, layout, stray) }

  first = try layout.find_where(exits => is_on(exits))
  is_reached = reached_from(shape, layout, first)

  // The first cell is never the stray one.
  proof reaches_itself(shape, layout, first)
  for cell, exits in layout {
    if is_on(exits) and not is_reached[cell] { return cell }
  }

  proof hub_joins(shape, layout, first)
  none
}

pub spec fn is_first_stray(shape: Shape, layout: [Exits], stray: Size) -> Bool {
  stray < layout.size
    and layout.find_where(exits => is_on(exits)) is some(first)
    and first < stray
    and every cell in 0..=stray {
      (is_on(layout[cell]) and not can_reach(shape, layout, cell, first)) == (cell == stray)
    }
}

// Returns a flag for each cell.
fn reached_from(shape: Shape, layout: [Exits], start: Size) -> List<Bool> {
  proved require layout.size == shape.cell_count and start < layout.size
  claim never panics
  claim terminates
  claim result.size == layout.size
  claim every cell, flag in result { flag == can_reach(shape, layout, cell, start) }

  var is_reached = List.filled(layout.size, false), waiting: List<Size> = [start]
  is_reached[start] = true
  proof reaches_itself(shape, layout, start)
  while waiting.pop() is some(cell) {
    decreases is_reached.count(flag => not flag) + waiting.size
    invariant is_reached.size == layout.size and is_reached[start]
    invariant every each in waiting { each < layout.size and is_reached[each] }
    invariant every each, flag in is_reached { not flag or can_reach(shape, layout, each, start) }
    invariant every each, flag in is_reached {
      not flag
        or waiting.has(each)
        or every side: Side { is_followed(shape, layout, is_reached, each, side) }
    }

    spec work = is_reached.count(flag => not flag) + waiting.size
    for at, side in Side.all {
      invariant is_reached.count(flag => not flag) + waiting.size == work
      invariant is_reached.size == layout.size and is_reached[start] and is_reached[cell]
      invariant every each in waiting { each < layout.size and is_reached[each] }
      invariant every each, flag in is_reached { not flag or can_reach(shape, layout, each, start) }
      invariant every each, flag in is_reached {
        not flag or waiting.has(each) or every way: Side {
          (each == cell and Int(way) >= at) or is_followed(shape, layout, is_reached, each, way)
        }
      }

      if layout[cell][Int(side)]
          and shape.neighbor(cell, side) is some(other)
          and layout[other][Int(side.opposite())]
          and not is_reached[other] {
        proof link_extends_reach(shape, layout, cell, other, start)
        is_reached[other] = true
        waiting.push(other)
      }
    }
  }

  prove every cell, flag in is_reached {
    if can_reach(shape, layout, cell, start) { flag }
  } by {
    no_route_crosses(shape, layout, each => is_reached.get(each) == true, cell, start)
  }

  is_reached
}

// Whether the cell that's linked to this side, if any, has been reached.
spec fn is_followed(
  shape: Shape,
  layout: [Exits],
  is_reached: [Bool],
  cell: Size,
  side: Side,
) -> Bool {
  require cell < layout.size and layout.size == shape.cell_count and is_reached.size == layout.size

  if layout[cell][Int(side)]
      and shape.neighbor(cell, side) is some(other)
      and layout[other][Int(side.opposite())] {
    is_reached[other]
  }
}

proof fn reaches_itself(shape: Shape, layout: [Exits], cell: Size) {
  claim can_reach(shape, layout, cell, cell)

  prove Route { cells: [cell] }.leads(shape, layout, cell, cell)
}

proof fn link_leads_back(shape: Shape, layout: [Exits], cell: Size, other: Size) {
  require layout.size == shape.cell_count and are_linked(shape, layout, cell, other)
  claim are_linked(shape, layout, other, cell)

  prove every side: Side {
    if shape.neighbor(cell, side) == other { shape.neighbor(other, side.opposite()) == cell }
  } by {
    space.neighbor_leads_back(shape, cell, side)
  }
}

proof fn link_extends_reach(shape: Shape, layout: [Exits], cell: Size, other: Size, to: Size) {
  require layout.size == shape.cell_count
  require are_linked(shape, layout, cell, other) and can_reach(shape, layout, cell, to)
  claim can_reach(shape, layout, other, to)

  link_leads_back(shape, layout, cell, other)
  prove every route: Route {
    if route.leads(shape, layout, cell, to) { can_reach(shape, layout, other, to) }
  } by {
    prove Route { cells: [other] + route.cells }.leads(shape, layout, other, to)
  }
}

// No route leads into or out of a closed group.
pub proof fn no_route_crosses(
  shape: Shape,
  layout: [Exits],
  is_inside: fn(Size) -> Bool,
  from: Size,
  to: Size,
) {
  require layout.size == shape.cell_count
  require is_closed(shape, layout, is_inside) and can_reach(shape, layout, from, to)
  claim is_inside(from) == is_inside(to)

  prove every route: Route {
    if route.leads(shape, layout, from, to) { is_inside(from) == is_inside(to) }
  } by {
    route_stays(shape, layout, is_inside, route, from, to, route.cells.size - 1)
  }
}

proof fn route_stays(
  shape: Shape,
  layout: [Exits],
  is_inside: fn(Size) -> Bool,
  route: Route,
  from: Size,
  to: Size,
  at: Int,
) {
  require layout.size == shape.cell_count and is_closed(shape, layout, is_inside)
  require route.leads(shape, layout, from, to) and 0 <= at < route.cells.size
  decreases at
  claim is_inside(route.cells[at]) == is_inside(from)

  if at > 0 {
    route_stays(shape, layout, is_inside, route, from, to, at - 1)
    link_leads_back(shape, layout, route.cells[at - 1], route.cells[at])
  }
}

// A network is joined if all its cells can reach the same one.
proof fn hub_joins(shape: Shape, layout: [Exits], hub: Size) {
  require layout.size == shape.cell_count
  require every cell, exits in layout { not is_on(exits) or can_reach(shape, layout, cell, hub) }
  claim is_joined(shape, layout)

  prove every from in 0..layout.size {
    every to in 0..layout.size {
      if is_on(layout[from]) and is_on(layout[to]) { can_reach(shape, layout, from, to) }
    }
  } by {
    routes_meet(shape, layout, from, to, hub)
  }
}

proof fn routes_meet(shape: Shape, layout: [Exits], from: Size, to: Size, hub: Size) {
  require layout.size == shape.cell_count
  require can_reach(shape, layout, from, hub) and can_reach(shape, layout, to, hub)
  claim can_reach(shape, layout, from, to)

  prove every cell: Size {
    every other: Size {
      if are_linked(shape, layout, cell, other) and can_reach(shape, layout, cell, to) {
        can_reach(shape, layout, other, to)
      }
    }
  } by {
    link_extends_reach(shape, layout, cell, other, to)
  }

  // The cells that can reach `to` are a closed group, so it has the hub.
  reaches_itself(shape, layout, to)
  no_route_crosses(shape, layout, cell => can_reach(shape, layout, cell, to), to, hub)

  // And since it has the hub, it has `from`.
  no_route_crosses(shape, layout, cell => can_reach(shape, layout, cell, to), from, hub)
}

// Exits that face the grid's edge make no difference, so long as the same cells are on the network.
pub proof fn edges_are_ignored(shape: Shape, layout: [Exits], changed: [Exits]) {
  require is_joined(shape, layout) and changed.size == layout.size
  require every cell, exits in layout {
    is_on(changed[cell]) == is_on(exits) and every side: Side {
      changed[cell][Int(side)] == exits[Int(side)] or shape.neighbor(cell, side) is none
    }
  }

  claim is_joined(shape, changed)

  prove every cell: Size {
    every other: Size {
      if are_linked(shape, layout, cell, other) { are_linked(shape, changed, cell, other) }
    }
  } by {
    prove every side: Side {
      if shape.neighbor(cell, side) == other { shape.neighbor(other, side.opposite()) == cell }
    } by {
      space.neighbor_leads_back(shape, cell, side)
    }
  }

  prove every from: Size {
    every to: Size {
      every route: Route {
        if route.leads(shape, layout, from, to) {
          route.leads(shape, changed, from, to) and can_reach(shape, changed, from, to)
        }
      }
    }
  }
}
