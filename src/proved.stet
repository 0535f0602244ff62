// Laws that span several calls. This file is only here for its proofs, and users can't import it.

import ./grid { Grid, fit_together, holds, join_together, numbers_of }
import ./network { Network }
import ./puzzle { Pin, are_usable_networks, merged }
import ./ranking { Order }
import ./rules { is_fill, is_repaint, joins_all, solves }
import ./rules
import ./search { Outcome, Search }
import ./space { Cell, Part, Shape }
import ./space
import ./tiles { Placement, Tile, Tileset }

// Runs a search for each of these numbers of steps in turn, until it ends. The list stands for any
// random numbers that a user could supply.
fn finish(tiles: [Tile], take start: Search, turns: [Size], edit numbers: List<u64>) -> Outcome {
  spec puzzle = (old start).puzzle()
  proved require start.puzzle().tileset.is_made_from(tiles)
  claim if result is :filled(grid) {
    identical(grid.puzzle, puzzle)
      and solves(tiles, puzzle, grid.placements())
      and joins_all(tiles, puzzle.shape, puzzle.networks, grid.placements())
  }

  claim if result is :contradiction {
    every placements: List<Placement> {
      not (solves(tiles, puzzle, placements)
        and joins_all(tiles, puzzle.shape, puzzle.networks, placements))
    }
  }

  var search = start
  for steps in turns {
    match search.run(steps, () => numbers.pop() else 0) {
      :filled(grid) => {
        proof rules.grid_solves_puzzle(tiles, grid)
        return :filled(grid)
      }
      :contradiction => {
        prove every placements: List<Placement> {
          not (solves(tiles, puzzle, placements)
            and joins_all(tiles, puzzle.shape, puzzle.networks, placements))
        } by {
          rules.no_solution_is_missed(tiles, puzzle, placements)
        }

        return :contradiction
      }
      :paused(paused) => search = paused
    }
  }

  :paused(search)
}

pub fn fill(
  tiles: [Tile],
  shape: Shape,
  pins: [Pin],
  order: Order,
  networks: [Network],
  turns: [Size],
  edit numbers: List<u64>,
) -> Outcome {
  // A filled grid is an arrangement of the user's tiles, with every network joined.
  claim if succeeds and result is :filled(grid) {
    grid.puzzle.tileset.is_made_from(tiles)
      and grid.shape() == shape
      and is_fill(tiles, shape, pins, grid.placements())
      and joins_all(tiles, shape, networks, grid.placements())
  }

  // A contradiction means that there's none.
  claim if succeeds and result is :contradiction {
    every placements: List<Placement> {
      not (is_fill(tiles, shape, pins, placements)
        and joins_all(tiles, shape, networks, placements))
    }
  }

  // A pinned cell holds what it was pinned to, and the grid remembers the pin.
  claim if succeeds and result is :filled(grid) {
    every pin in pins {
      grid.get(pin.cell) == pin.placement and grid.puzzle.has_pin(pin)
    }
  }

  // It lists those pins, and no others.
  claim if succeeds and result is :filled(grid) {
    every pin: Pin { grid.pins().has(pin) == pins.has(pin) }
  }

  // It lists those networks, each once, in the order that they were first given.
  claim if succeeds and result is :filled(grid) { identical(grid.networks(), merged([], networks)) }

  search = Search(Tileset(tiles), shape, pins, order, networks)
  spec puzzle = search.puzzle()
  prove every placements: List<Placement> {
    joins_all(tiles, shape, puzzle.networks, placements)
      == joins_all(tiles, shape, networks, placements)
  } by {
    rules.repeats_are_ignored(tiles, shape, [], networks, placements)
  }

  prove every placements: List<Placement> {
    solves(tiles, puzzle, placements) == is_fill(tiles, shape, pins, placements)
  } by {
    rules.solving_is_filling(tiles, pins, puzzle, placements)
  }

  finish(tiles, search, turns, edit numbers)
}

// `tiles` are the ones that the grid's tileset was made from.
pub fn repaint(
  tiles: [Tile],
  before: Grid,
  area: [Cell],
  pins: [Pin],
  order: Order,
  networks: [Network],
  turns: [Size],
  edit numbers: List<u64>,
) -> Outcome {
  proved require before.puzzle.tileset.is_made_from(tiles)

  // A filled grid is an arrangement of the user's tiles, with every network joined.
  claim if succeeds and result is :filled(grid) {
    grid.puzzle.tileset.is_made_from(tiles)
      and grid.shape() == before.shape()
      and is_repaint(tiles, before, area, pins, grid.placements())
      and joins_all(tiles, before.shape(), before.puzzle.networks, grid.placements())
      and joins_all(tiles, before.shape(), networks, grid.placements())
  }

  // A contradiction means that there's none.
  claim if succeeds and result is :contradiction {
    every placements: List<Placement> {
      not (is_repaint(tiles, before, area, pins, placements)
        and joins_all(tiles, before.shape(), before.puzzle.networks, placements)
        and joins_all(tiles, before.shape(), networks, placements))
    }
  }

  // Old and new pins hold and are remembered, so they hold after any number of repaints.
  claim if succeeds and result is :filled(grid) {
    every pin: Pin {
      if before.puzzle.has_pin(pin) or pins.has(pin) {
        grid.get(pin.cell) == pin.placement and grid.puzzle.has_pin(pin)
      }
    }
  }

  // It lists those pins and no others, so a cell that was merely left alone isn't one.
  claim if succeeds and result is :filled(grid) {
    every pin: Pin {
      grid.pins().has(pin) == (before.pins().has(pin) or pins.has(pin))
    }
  }

  // It lists the old networks and then the new ones, so they hold after any number of repaints.
  claim if succeeds and result is :filled(grid) {
    identical(grid.networks(), merged(before.networks(), networks))
  }

  // No cell outside the area changes.
  claim if succeeds and result is :filled(grid) {
    every cell: Cell { area.has(cell) or grid.get(cell) == before.get(cell) }
  }

  proof space.index_leads_back(before.shape())
  search = Search.repaint(before, area, pins, order, networks)
  spec puzzle = search.puzzle()
  prove every placements: List<Placement> {
    joins_all(tiles, before.shape(), puzzle.networks, placements)
      == (joins_all(tiles, before.shape(), before.puzzle.networks, placements)
        and joins_all(tiles, before.shape(), networks, placements))
  } by {
    rules.repeats_are_ignored(tiles, before.shape(), before.puzzle.networks, networks, placements)
  }

  prove every placements: List<Placement> {
    solves(tiles, puzzle, placements) == is_repaint(tiles, before, area, pins, placements)
  } by {
    rules.solving_is_repainting(tiles, before, area, pins, puzzle, placements)
  }

  finish(tiles, search, turns, edit numbers)
}

// Loading accepts just the arrangements that hold the pins and join the networks.
pub fn load(
  tiles: [Tile],
  tileset: Tileset,
  shape: Shape,
  placements: [Placement],
  pins: [Pin],
  networks: [Network],
) -> Grid {
  proved require tileset.is_made_from(tiles)
  claim succeeds
    == (rules.is_arrangement(tiles, shape, placements)
      and are_usable_networks(networks, tileset)
      and joins_all(tiles, shape, networks, placements)
      and every pin in pins { holds(shape, placements, pin) })

  proof rules.fitting_is_arranging(tiles, tileset, shape, placements)
  proof rules.repeats_are_ignored(tiles, shape, [], networks, placements)
  prove if fit_together(tileset, shape, placements) {
    join_together(tileset, shape, placements, merged([], networks))
      == joins_all(tiles, shape, networks, placements)
  } by {
    rules.joining_follows_tiles(tiles, tileset, shape, merged([], networks), placements)
  }

  Grid.of(tileset, shape, placements, pins, networks)
}

// `part` stands for the grid's cells that are in the box, and `placements` for what they hold.
pub fn crop(
  tiles: [Tile],
  grid: Grid,
  a: Cell,
  b: Cell,
  part: Part,
  placements: [Placement],
) -> Grid {
  proved require grid.puzzle.tileset.is_made_from(tiles)
  proved require part.is_box_of(grid.shape(), a, b) and placements.size == part.shape.cell_count
  proved require every cell: Cell {
    every outer: Cell {
      if part.shape.index_of(cell) is some(index) and part.puts(cell, outer) {
        grid.get(outer) == placements[index]
      }
    }
  }

  // A box that has some cells is refused only if it cuts a network.
  claim succeeds == joins_all(tiles, part.shape, grid.puzzle.networks, placements)

  // The crop holds what the box does, and has the grid's tiles and networks.
  claim if succeeds {
    result.puzzle.tileset.is_made_from(tiles)
      and result.shape() == part.shape
      and result.placements() == placements
      and identical(result.networks(), grid.networks())
  }

  // It lists the pins that were in the box, each moved with its cell, and no others.
  claim if succeeds {
    every pin: Pin {
      result.pins().has(pin)
        == (part.shape.has(pin.cell)
          and grid.pins().has(Pin { ..pin, cell: part.outer_cell(pin.cell) }))
    }
  }

  proof space.box_has_one_part(grid.shape(), a, b, part)
  proof space.position_leads_back(part.shape)
  spec pieces = grid.shape().indexes_in(part).map(index => grid.pieces[index])
  prove every index, placement in placements {
    grid.puzzle.tileset.pieces[pieces[index]].placement == placement
  } by {
    spec cell = part.shape.cell_at(index)
    prove part.puts(cell, part.outer_cell(cell))
  }

  prove numbers_of(grid.puzzle.tileset, placements) == pieces
  proof rules.joining_follows_tiles(
    tiles, grid.puzzle.tileset, part.shape, grid.puzzle.networks, placements,
  )
  grid.crop(a, b)
}

// A grid can always be saved and loaded, with any of its pins, and with its networks or none.
pub fn save_and_load(saved: Grid, pins: [Pin], networks: [Network]) -> Grid {
  proved require every pin in pins { saved.puzzle.has_pin(pin) }
  proved require networks.is_empty() or identical(networks, saved.networks())
  claim succeeds

  // Every cell comes back the same.
  claim if succeeds {
    result.placements() == saved.placements()
      and every cell: Cell { result.get(cell) == saved.get(cell) }
  }

  // It has just the pins and networks that it's given, so the grid's own lists come back the same.
  claim if succeeds {
    every pin: Pin { result.pins().has(pin) == pins.has(pin) }
  }

  claim if succeeds and pins == saved.pins() { result.pins() == pins }
  claim if succeeds { identical(result.networks(), networks) }

  proof merging_keeps_distinct(networks)
  prove numbers_of(saved.puzzle.tileset, saved.placements()) == saved.pieces
  loaded = Grid.of(saved.puzzle.tileset, saved.shape(), saved.placements(), pins, networks)
  prove if pins == saved.pins() { loaded.pins() == pins } by {
    same_members_sorted(loaded.pins(), saved.pins(), (a, b) => space.reads_before(a.cell, b.cell))
  }

  loaded
}

proof fn merging_keeps_distinct(networks: [Network]) {
  require every at, network in networks { not networks[..at].has(network) }
  decreases networks.size
  claim identical(merged([], networks), networks)

  if networks.size > 0 { merging_keeps_distinct(networks[..networks.size - 1]) }
}
