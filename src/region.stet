// The parts that pins, kept cells and the grid's edge divide the open cells into. What one region
// holds makes no difference to any other.

import ./puzzle { Puzzle }
import ./space { Side }

pub type Region = whole_grid | part(Set<Size>)

pub fn Region.has(self, cell: Size) -> Bool {
  match self {
    :whole_grid => true
    :part(cells) => cells.has(cell)
  }
}

// Lists its cells, in a grid that has this many.
pub fn Region.cells(self, cell_count: Size) -> List<Size> {
  match self {
    :whole_grid => List.filled_by(cell_count, cell => Size(cell))
    :part(cells) => cells.keys()
  }
}

// Returns a cell and all the open cells that can be reached from it through open cells.
pub fn cells_around(puzzle: Puzzle, start: Size) -> Set<Size> {
  var cells = Set.of([start]), done = 0
  while done < cells.size {
    cell = cells.key_at(done)
    for side in Side.all {
      if puzzle.shape.neighbor(cell, side) is some(other) and puzzle.demands[other] is :open {
        cells.add(other)
      }
    }

    done += 1
  }

  cells
}

// Returns the first cell of each region, and how many cells it has.
pub fn find_all(puzzle: Puzzle) -> List<(Size, Size)> {
  var found = List<(Size, Size)>(), is_seen = List.filled(puzzle.demands.size, false)
  for start, demand in puzzle.demands {
    if demand is not :open or is_seen[start] { continue }
    cells = cells_around(puzzle, start)
    for cell in cells { is_seen[cell] = true }
    found.push((start, cells.size))
  }

  found
}
