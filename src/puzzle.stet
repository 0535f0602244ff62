// What a search is asked to do, and what counts as having done it.

import ./network {
  Network, edges_are_ignored, exits_by_piece, exits_of, find_stray, is_first_stray, is_joined_by,
  is_on, layout_of,
}
import ./space { Cell, Shape, Side }
import ./space
import ./tiles { Placement, Tileset }

// Says that a cell has to hold this tile, turned this way.
pub data Pin { cell: Cell, placement: Placement }

// What's asked of one cell. A piece is given by its number in the tileset. A cell is `kept` if it's
// outside the area that's being repainted, so unlike a pinned one, a later repaint can open it.
pub type Demand = open | pinned(Size) | kept(Size)

// The demands are in reading order, and the networks in the order that they were first given.
pub type Puzzle {
  pub readonly tileset: Tileset,
  pub readonly shape: Shape,
  pub readonly demands: List<Demand>,
  pub readonly networks: List<Network> = [],
}
  claim @demands.size == @shape.cell_count
  claim every demand in @demands {
    if demand is (:pinned(piece) | :kept(piece)) { piece < @tileset.pieces.size }
  }
  claim are_usable_networks(@networks, @tileset)
  // No network is listed twice.
  claim every at, network in @networks { not @networks[..at].has(network) }

pub type SetupError =
  | outside_grid(Cell)
  | not_in_tileset(Placement)
  | already_fixed(Cell)
  | wrong_count
  | mismatch(Cell)
  | empty_network
  | unknown_label(Text)
  // The cell is the network's first, in reading order, that can't reach its very first.
  | not_joined(Network, Cell)
  | box_outside_grid

SetupError is Shown {
  fn text(self) -> Text {
    match self {
      :outside_grid(cell) => "{cell} is outside the grid"
      :not_in_tileset(placement) => "no tile named {placement.tile} allows {placement.rotation}"
      :already_fixed(cell) => "{cell} can't be pinned, since it has to hold something else"
      :wrong_count => "there must be one placement for each of the grid's cells"
      :mismatch(cell) => "the tile in {cell} doesn't match a neighbor"
      :empty_network => "a network must have at least one label"
      :unknown_label(label) => "no tile has the label {label}"
      :not_joined(network, cell) =>
        "{cell} can't reach the first cell on the network of {network.keys().join(", ")}"
      :box_outside_grid => "the box has none of the grid's cells"
    }
  }
}

// Returns a puzzle in which every cell is open.
pub fn Puzzle.new(take tileset: Tileset, shape: Shape) -> Puzzle {
  Puzzle { tileset, shape, demands: List.filled(shape.cell_count, Demand.open) }
}

// Returns a puzzle with the same pins and networks, which keeps these pieces everywhere else
// outside the area.
internal fn Puzzle.reopened(self, pieces: [Size], area: [Cell]) -> Puzzle fails SetupError {
  require pieces.size == @demands.size
  proved require every piece in pieces { piece < @tileset.pieces.size }
  claim never panics
  claim succeeds == every place in area { @shape.has(place) }
  claim if succeeds {
    identical(result.tileset, @tileset)
      and result.shape == @shape
      and identical(result.networks, @networks)
  }

  claim if succeeds {
    every cell, demand in @demands {
      if demand is :pinned(_) {
        result.demands[cell] == demand
      } else if area.any(place => @shape.index_of(place) == cell) {
        result.demands[cell] is :open
      } else {
        result.demands[cell] == :kept(pieces[cell])
      }
    }
  }

  var demands = List.filled_by(pieces.size, cell => {
    if @demands[cell] is :pinned(_) { @demands[cell] } else { Demand.kept(pieces[cell]) }
  })

  for place in area {
    cell = @shape.index_of(place) else fail :outside_grid(place)
    if demands[cell] is :kept(_) { demands[cell] = :open }
  }

  Puzzle { tileset: @tileset, shape: @shape, demands, networks: @networks }
}

// Returns a puzzle of another shape, with the same tiles and networks. Each of its cells is asked
// for what the one at its position in `sources` is here.
internal fn Puzzle.cropped(self, shape: Shape, sources: [Size]) -> Puzzle {
  proved require sources.size == shape.cell_count
  proved require every source in sources { source < @demands.size }

  demands = sources.map(source => @demands[source])
  Puzzle { tileset: @tileset, shape, demands, networks: @networks }
}

pub fn Puzzle.add_pins(edit self, pins: [Pin]) fails SetupError {
  claim never panics
  claim identical(@tileset, old @tileset) and @shape == old @shape
  claim identical(@networks, old @networks)
  claim succeeds == (agree(pins) and every pin in pins { (old self).can_take(pin) })
  claim if succeeds {
    every pin: Pin { @has_pin(pin) == ((old self).has_pin(pin) or pins.has(pin)) }
  }

  // A cell is only affected by its own pin, which can't change what it already has to hold.
  claim every cell, demand in old @demands {
    @demands[cell] == demand
      or (pins.any(pin => @shape.index_of(pin.cell) == cell) and can_become(demand, @demands[cell]))
  }

  proof space.index_leads_back(@shape)
  for at, pin in pins {
    invariant identical(@tileset, old @tileset) and @shape == old @shape
    invariant agree(pins[..at]) and every earlier in pins[..at] { (old self).can_take(earlier) }
    invariant every other: Pin {
      @has_pin(other) == ((old self).has_pin(other) or pins[..at].has(other))
    }

    invariant every other: Pin {
      @can_take(other)
        == ((old self).can_take(other) and every earlier in pins[..at] {
          earlier.cell != other.cell or earlier.placement == other.placement
        })
    }

    cell = @shape.index_of(pin.cell) else fail :outside_grid(pin.cell)
    piece = @tileset.number_of(pin.placement) else fail :not_in_tileset(pin.placement)
    if @demands[cell] is (:pinned(other) | :kept(other)) and other != piece {
      fail :already_fixed(pin.cell)
    }

    @demands[cell] = :pinned(piece)
  }
}

// Adds those that it doesn't have yet.
pub fn Puzzle.add_networks(edit self, networks: [Network]) fails SetupError {
  claim never panics
  claim identical(@tileset, old @tileset) and @shape == old @shape and @demands == old @demands
  claim succeeds == are_usable_networks(networks, @tileset)
  claim if succeeds { identical(@networks, merged(old @networks, networks)) }

  for network in networks {
    if network.is_empty() { fail :empty_network }
    for label in network {
      if not @tileset.has_label(label) { fail :unknown_label(label) }
    }

    @networks.push_unique(network)
  }
}

// Whether each network has some labels, and only ones that a tile has.
pub spec fn are_usable_networks(networks: [Network], tileset: Tileset) -> Bool {
  every network in networks {
    not network.is_empty() and every label in network { tileset.has_label(label) }
  }
}

// The earlier networks, and then each added one that doesn't have the same labels as one before it.
pub spec fn merged(earlier: [Network], added: [Network]) -> [Network] {
  if added.size == 0 { return earlier }
  rest = merged(earlier, added[..added.size - 1])
  if rest.has(added[added.size - 1]) { rest } else { rest + [added[added.size - 1]] }
}

// Whether no cell is pinned to two different things.
pub spec fn agree(pins: [Pin]) -> Bool {
  every a in pins {
    every b in pins { a.cell != b.cell or a.placement == b.placement }
  }
}

pub spec fn Puzzle.can_take(self, pin: Pin) -> Bool {
  @shape.index_of(pin.cell) is some(cell)
    and @tileset.number_of(pin.placement) is some(piece)
    and (@demands[cell] is :open
      or @demands[cell] == :pinned(piece)
      or @demands[cell] == :kept(piece))
}

spec fn can_become(demand: Demand, next: Demand) -> Bool {
  next is :pinned(piece) and (demand is :open or demand == :kept(piece))
}

pub spec fn Puzzle.has_pin(self, pin: Pin) -> Bool {
  @shape.index_of(pin.cell) is some(cell)
    and @demands[cell] is :pinned(piece)
    and piece < @tileset.pieces.size
    and @tileset.pieces[piece].placement == pin.placement
}

// Whether a cell may hold this piece, whatever is beside it.
pub fn Puzzle.allows(self, cell: Size, piece: Size) -> Bool {
  require cell < @demands.size

  piece < @tileset.pieces.size and match @demands[cell] {
    :open => @tileset.pieces[piece].can_be_picked()
    :pinned(wanted) | :kept(wanted) => piece == wanted
  }
}

pub spec fn Puzzle.is_solved_by(self, pieces: [Size]) -> Bool {
  @is_fitted_by(pieces) and @has_networks_joined_by(pieces)
}

// Whether every network is joined.
pub spec fn Puzzle.has_networks_joined_by(self, pieces: [Size]) -> Bool {
  opaque

  every network in @networks {
    is_joined_by(@shape, exits_by_piece(@tileset, network), pieces)
  }
}

// Whether each cell has an allowed piece, and all the touching sides match.
pub spec fn Puzzle.is_fitted_by(self, pieces: [Size]) -> Bool {
  pieces.size == @shape.cell_count
    and (every cell, piece in pieces { @allows(cell, piece) })
    and every cell, piece in pieces {
      every side: Side {
        if @shape.neighbor(cell, side) is some(other) {
          @tileset.pieces[piece].fits(side, @tileset.pieces[pieces[other]])
        }
      }
    }
}

// Whether two pieces would show the same labels to all of a cell's neighbors, and be on the same
// networks, as two pictures of one tile do.
pub fn Puzzle.are_alike(self, cell: Size, a: Size, b: Size) -> Bool {
  require a < @tileset.pieces.size and b < @tileset.pieces.size

  Side.all.all(side => {
    @tileset.pieces[a].labels[Int(side)] == @tileset.pieces[b].labels[Int(side)]
      or @shape.neighbor(cell, side) is none
  })
    and @networks.all(network => {
      is_on(exits_of(network, @tileset.pieces[a])) == is_on(exits_of(network, @tileset.pieces[b]))
    })
}

// A solution is still one if a piece is swapped for one that's alike.
pub proof fn alike_piece_solves(puzzle: Puzzle, pieces: [Size], cell: Size, piece: Size) {
  require puzzle.is_solved_by(pieces) and cell < pieces.size
  require puzzle.allows(cell, piece) and puzzle.are_alike(cell, piece, pieces[cell])
  claim puzzle.is_solved_by(pieces.with_item_at(cell, piece))

  spec swapped = pieces.with_item_at(cell, piece)
  prove every network in puzzle.networks {
    is_joined_by(puzzle.shape, exits_by_piece(puzzle.tileset, network), swapped)
  } by {
    spec exits = exits_by_piece(puzzle.tileset, network)
    prove is_on(exits[piece]) == is_on(exits[pieces[cell]])
    prove every side: Side {
      exits[piece][Int(side)] == exits[pieces[cell]][Int(side)]
        or puzzle.shape.neighbor(cell, side) is none
    }

    edges_are_ignored(puzzle.shape, layout_of(exits, pieces), layout_of(exits, swapped))
  }
}

spec fn Puzzle.matches_at(self, pieces: [Size], cell: Size, side: Side) -> Bool {
  require cell < pieces.size and pieces.size == @shape.cell_count
  require every piece in pieces { piece < @tileset.pieces.size }

  if @shape.neighbor(cell, side) is some(other) {
    @tileset.pieces[pieces[cell]].fits(side, @tileset.pieces[pieces[other]])
  }
}

// Returns a cell whose piece isn't allowed there or doesn't match a neighbor, if there is one.
pub fn Puzzle.find_misfit(self, pieces: [Size]) -> Size? {
  require pieces.size == @shape.cell_count
  claim never panics
  claim (result is none) == @is_fitted_by(pieces)

  for cell, piece in pieces {
    invariant every earlier in 0..cell { @allows(earlier, pieces[earlier]) }

    if not @allows(cell, piece) { return cell }
  }

  for cell, piece in pieces {
    // The prover can find these invariants, but only by a long search.
    invariant every earlier in 0..cell {
      every side: Side { @matches_at(pieces, earlier, side) }
    }

    for at, side in Side.all {
      // The sides so far match too.
      invariant every done: Side { Int(done) >= at or @matches_at(pieces, cell, done) }

      other = @shape.neighbor(cell, side) else continue
      if not @tileset.pieces[piece].fits(side, @tileset.pieces[pieces[other]]) { return cell }
    }
  }

  none
}

// Returns the first network that isn't joined, if there is one, and its first stray cell.
internal fn Puzzle.find_break(self, pieces: [Size]) -> (Network, Size)? {
  proved require pieces.size == @shape.cell_count
  proved require every piece in pieces { piece < @tileset.pieces.size }
  claim never panics
  claim terminates
  claim (result is none) == @has_networks_joined_by(pieces)
  claim if result is some((network, cell)) { @is_first_break(pieces, network, cell) }

  for network in @networks {
    exits = exits_by_piece(@tileset, network)
    layout = pieces.map(piece => exits[piece])
    prove layout == layout_of(exits, pieces)
    if find_stray(@shape, layout) is some(cell) { return (network, cell) }
  }

  none
}

pub spec fn Puzzle.is_first_break(self, pieces: [Size], network: Network, cell: Size) -> Bool {
  (every piece in pieces { piece < @tileset.pieces.size })
    and is_first_stray(@shape, layout_of(exits_by_piece(@tileset, network), pieces), cell)
    and any at, each in @networks {
      identical(each, network) and every earlier in 0..at {
        is_joined_by(@shape, exits_by_piece(@tileset, @networks[earlier]), pieces)
      }
    }
}
