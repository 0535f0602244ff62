// A finished arrangement.

import ./network { Network, exits_by_piece, is_joined_by }
import ./puzzle { Demand, Pin, Puzzle, SetupError, are_usable_networks, merged }
import ./space { Cell, Part, Shape, Side, reads_before }
import ./space
import ./tiles { Placement, Tileset }

pub type Grid { internal readonly puzzle: Puzzle, internal readonly pieces: List<Size> }
  // Touching sides match, the networks are joined, and every pinned or kept cell holds what it has
  // to.
  claim @puzzle.is_solved_by(@pieces)

// The search is proved to pass this check, which stays for builds that skip the proofs.
internal fn Grid.checked(take puzzle: Puzzle, take pieces: List<Size>) -> Grid {
  proved require puzzle.is_solved_by(pieces)
  claim never panics

  if puzzle.find_misfit(pieces) is not none { panic("the search only places pieces that fit") }
  if puzzle.find_break(pieces) is not none {
    panic("the search only ends with its networks joined")
  }

  Grid { puzzle, pieces }
}

// Rebuilds a grid from its `placements`, `pins` and `networks`, so that one which was saved or
// drawn by hand can be repainted. The pins have to agree with the placements, and the networks be
// joined.
pub fn Grid.of(
  tileset: Tileset,
  shape: Shape,
  placements: [Placement],
  pins: [Pin] = [],
  networks: [Network] = [],
) -> Grid fails SetupError {
  claim never panics

  // It's accepted if its tiles are in the tileset and fit together, hold the pins and join the
  // networks.
  claim succeeds
    == (fit_together(tileset, shape, placements)
      and are_usable_networks(networks, tileset)
      and join_together(tileset, shape, placements, merged([], networks))
      and every pin in pins { holds(shape, placements, pin) })

  claim if succeeds {
    identical(result.puzzle.tileset, tileset)
      and result.shape() == shape
      and result.placements() == placements
      and identical(result.networks(), merged([], networks))
  }

  claim if succeeds {
    every pin: Pin { result.puzzle.has_pin(pin) == pins.has(pin) }
  }

  if placements.size != shape.cell_count { fail :wrong_count }
  pieces = placements.map(placement => {
    tileset.number_of(placement) else fail SetupError.not_in_tileset(placement)
  })

  var puzzle = Puzzle(tileset, shape).reopened(pieces, [])
  puzzle.add_pins(pins)
  puzzle.add_networks(networks)
  prove pieces == numbers_of(tileset, placements)
  if puzzle.find_misfit(pieces) is some(cell) { fail :mismatch(shape.cell_at(cell)) }
  if puzzle.find_break(pieces) is some((network, cell)) {
    fail :not_joined(network, shape.cell_at(cell))
  }

  Grid { puzzle, pieces }
}

// Returns the part of the grid that's in a box, with its pins and the grid's networks. The box has
// these two cells at opposite corners, and may hang over the edge. It has to have some of the
// grid's cells, and each network has to be joined within it.
pub fn Grid.crop(self, a: Cell, b: Cell) -> Grid fails SetupError {
  claim never panics
  claim if @shape().part_between(a, b) is some(part) {
    succeeds == @is_joined_in(part) and if succeeds { result.is_crop_of(self, part) }
  } else {
    fails :box_outside_grid
  }

  claim if succeeds {
    identical(result.puzzle.tileset, @puzzle.tileset) and identical(result.networks(), @networks())
  }

  part = @shape().part_between(a, b) else fail :box_outside_grid
  sources = @shape().indexes_in(part)
  puzzle = @puzzle.cropped(part.shape, sources)
  pieces = sources.map(source => @pieces[source])

  // Sides that still touch still match, but a network's only route may have left the box. The
  // caller gets no crop then, so the stray cell is named by its place in this grid.
  if puzzle.find_break(pieces) is some((network, cell)) {
    fail :not_joined(network, @shape().cell_at(sources[cell]))
  }

  Grid { puzzle, pieces }
}

// Whether each cell holds what it does in that part of the whole, and is pinned just if it's pinned
// there.
internal spec fn Grid.is_crop_of(self, whole: Grid, part: Part) -> Bool {
  @shape() == part.shape and every cell: Cell {
    every outer: Cell {
      if @shape().has(cell) and part.puts(cell, outer) {
        @get(cell) == whole.get(outer) and @is_pinned(cell) == whole.is_pinned(outer)
      }
    }
  }
}

// Whether each network is joined by a part's cells alone.
internal spec fn Grid.is_joined_in(self, part: Part) -> Bool {
  require part.is_within(@shape())

  pieces = @shape().indexes_in(part).map(index => @pieces[index])
  every network in @puzzle.networks {
    is_joined_by(part.shape, exits_by_piece(@puzzle.tileset, network), pieces)
  }
}

internal spec fn fit_together(tileset: Tileset, shape: Shape, placements: [Placement]) -> Bool {
  placements.size == shape.cell_count and every cell, placement in placements {
    tileset.has(placement) and every side: Side {
      if shape.neighbor(cell, side) is some(other) {
        tileset.fits(placement, side, placements[other])
      }
    }
  }
}

internal spec fn join_together(
  tileset: Tileset,
  shape: Shape,
  placements: [Placement],
  networks: [Network],
) -> Bool {
  every network in networks {
    is_joined_by(shape, exits_by_piece(tileset, network), numbers_of(tileset, placements))
  }
}

// The pieces for some placements that are all in the tileset.
internal spec fn numbers_of(tileset: Tileset, placements: [Placement]) -> List<Size> {
  placements.map(placement => tileset.number_of(placement) else 0)
}

// Whether a list of placements, in reading order, has this pin's in its cell.
internal spec fn holds(shape: Shape, placements: [Placement], pin: Pin) -> Bool {
  shape.index_of(pin.cell) is some(index) and placements.get(index) == pin.placement
}

pub fn Grid.shape(self) -> Shape { @puzzle.shape }

internal spec fn Grid.is_pinned(self, cell: Cell) -> Bool {
  @puzzle.shape.index_of(cell) is some(index) and @puzzle.demands[index] is :pinned(_)
}

// Whether a puzzle has the grid's pins and these new ones, which change nothing outside the area.
// Each other cell has to be open if it's in the area, and kept as it is otherwise.
internal spec fn Grid.is_reopened_as(self, puzzle: Puzzle, area: [Cell], pins: [Pin]) -> Bool {
  identical(puzzle.tileset, @puzzle.tileset)
    and puzzle.shape == @shape()
    and (every pin: Pin {
      puzzle.has_pin(pin) == (@puzzle.has_pin(pin) or pins.has(pin))
    })
    and (every pin in pins { area.has(pin.cell) or @get(pin.cell) == pin.placement })
    and every cell: Cell {
      if @shape().index_of(cell) is some(index)
          and not @is_pinned(cell)
          and not pins.any(pin => pin.cell == cell) {
        puzzle.demands[index]
          == if area.has(cell) { Demand.open } else { Demand.kept(@pieces[index]) }
      }
    }
}

// Returns what a cell holds, or none if it's outside the grid.
pub fn Grid.get(self, cell: Cell) -> read Placement? {
  claim never panics
  claim (result is not none) == @shape().has(cell)

  @puzzle.tileset.pieces[@pieces[try @puzzle.shape.index_of(cell)]].placement
}

// Lists what every cell holds, in the order of `Shape.cells`.
pub fn Grid.placements(self) -> List<Placement> {
  claim never panics
  claim result.size == @shape().cells().size
  claim every index, cell in @shape().cells() { @get(cell) == result[index] }

  @pieces.map(piece => @puzzle.tileset.pieces[piece].placement)
}

// Lists each pinned cell once, in the order of `Shape.cells`. That covers the pins from the grid's
// fill or loading, and from every repaint that led to it.
pub fn Grid.pins(self) -> List<Pin> {
  claim never panics
  claim every pin: Pin { result.has(pin) == @puzzle.has_pin(pin) }
  claim result.strictly_sorted((a, b) => reads_before(a.cell, b.cell))

  proof space.index_leads_back(@shape())
  var pins = List<Pin>()
  for index, demand in @puzzle.demands {
    invariant every pin: Pin {
      pins.has(pin)
        == (@puzzle.has_pin(pin) and @shape().index_of(pin.cell) is some(at) and at < index)
    }

    invariant pins.strictly_sorted((a, b) => reads_before(a.cell, b.cell))

    :pinned(piece) = demand else continue
    pins.push(Pin {
      cell: @shape().cell_at(index),
      placement: @puzzle.tileset.pieces[piece].placement,
    })
  }

  pins
}

// Lists each network once, in the order that they were first given. That covers those from the
// grid's fill or loading, and from every repaint that led to it.
pub fn Grid.networks(self) -> List<Network> {
  claim never panics
  claim identical(result, @puzzle.networks)
  claim every at, network in result { not result[..at].has(network) }

  @puzzle.networks
}
