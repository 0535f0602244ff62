// Laws that span several calls. This file is only here for its proofs, and users can't import it.

import ./grid { Grid }
import ./puzzle { Pin }
import ./ranking { Order }
import ./search { Search }
import ./space { Cell, Shape, Side }
import ./space
import ./tiles { Tileset }

// Runs a search for each of these numbers of steps in turn, and returns the grid if it's filled.
// The list stands for any random numbers that a user could supply.
fn finish(take start: Search, turns: [Size], edit numbers: List<u64>) -> Grid? {
  claim if result is some(grid) { identical(grid.puzzle, (old start).puzzle()) }

  var search = start
  for steps in turns {
    match search.run(steps, () => numbers.pop() else 0) {
      :filled(grid) => return grid
      :contradiction => return none
      :paused(paused) => search = paused
    }
  }

  none
}

pub fn fill(
  tileset: Tileset,
  shape: Shape,
  pins: [Pin],
  order: Order,
  turns: [Size],
  edit numbers: List<u64>,
) -> Grid? {
  // A pinned cell holds what it was pinned to, and the grid remembers the pin.
  claim if succeeds and result is some(grid) {
    every pin in pins {
      grid.get(pin.cell) == pin.placement and grid.puzzle.has_pin(pin)
    }
  }

  finish(Search(tileset, shape, pins, order), turns, edit numbers)
}

pub fn repaint(
  before: Grid,
  area: [Cell],
  pins: [Pin],
  order: Order,
  turns: [Size],
  edit numbers: List<u64>,
) -> Grid? {
  // Old and new pins hold and are remembered, so they hold after any number of repaints.
  claim if succeeds and result is some(grid) {
    every pin: Pin {
      if before.puzzle.has_pin(pin) or pins.has(pin) {
        grid.get(pin.cell) == pin.placement and grid.puzzle.has_pin(pin)
      }
    }
  }

  // No cell outside the area changes.
  claim if succeeds and result is some(grid) {
    every cell: Cell { area.has(cell) or grid.get(cell) == before.get(cell) }
  }

  proof space.index_leads_back(before.shape())
  finish(Search.repaint(before, area, pins, order), turns, edit numbers)
}

// In any grid, two cells that are one step apart have matching sides.
pub proof fn touching_sides_match(grid: Grid, cell: Cell, side: Side) {
  require grid.shape().has(cell)

  spec pieces = grid.puzzle.tileset.pieces.value
  claim if grid.shape().index_of(cell) is some(here)
      and grid.shape().index_of(cell.beside(side)) is some(there) {
    pieces[grid.pieces[here]].labels[Int(side)]
      == pieces[grid.pieces[there]].labels[Int(side.opposite())]
  }

  space.index_leads_back(grid.shape())
}

// A grid can always be saved and loaded, with any of its pins, and every cell comes back the same.
pub fn save_and_load(saved: Grid, pins: [Pin]) -> Grid {
  proved require every pin in pins { saved.puzzle.has_pin(pin) }
  claim succeeds
  claim if succeeds {
    every cell: Cell { result.get(cell) == saved.get(cell) }
  }

  Grid.of(saved.puzzle.tileset, saved.shape(), saved.placements(), pins)
}
