// The parts that pins, kept cells and the grid's edge divide the open cells into. What one region
// holds makes no difference to any other, unless there are networks.

import ./puzzle { Puzzle }
import ./space { Side }

pub type Region = whole_grid | part(Set<Size>)

pub fn Region.has(self, cell: Size) -> Bool {
  match self {
    :whole_grid => true
    :part(cells) => cells.has(cell)
  }
}

// Whether all its cells are in a grid that has this many.
pub spec fn Region.is_within(self, cell_count: Int) -> Bool {
  if self is :part(cells) {
    every cell in cells { cell < cell_count }
  }
}

// Whether it has every open cell that touches it.
pub spec fn Region.is_walled_off(self, puzzle: Puzzle) -> Bool {
  if self is :part(cells) {
    every cell in cells { has_open_neighbors(cells, puzzle, cell) }
  }
}

spec fn has_open_neighbors(cells: Set<Size>, puzzle: Puzzle, cell: Size) -> Bool {
  every side: Side { has_open_neighbor(cells, puzzle, cell, side) }
}

spec fn has_open_neighbor(cells: Set<Size>, puzzle: Puzzle, cell: Size, side: Side) -> Bool {
  if puzzle.shape.neighbor(cell, side) is some(other) and puzzle.demands[other] is :open {
    cells.has(other)
  }
}

// Lists its cells, in a grid that has this many.
internal fn Region.cells(self, cell_count: Size) -> List<Size> {
  proved require @is_within(cell_count)
  claim never panics
  claim every cell: Size { result.has(cell) == (cell < cell_count and @has(cell)) }

  match self {
    :whole_grid => List.filled_by(cell_count, cell => Size(cell))
    :part(cells) => cells.keys()
  }
}

// Returns a cell and all the open cells that can be reached from it through open cells.
internal fn cells_around(puzzle: Puzzle, start: Size) -> Set<Size> {
  proved require start < puzzle.shape.cell_count
  claim never panics
  claim terminates
  claim result.has(start) and every cell in result {
    cell < puzzle.shape.cell_count and has_open_neighbors(result, puzzle, cell)
  }

  var cells = Set.of([start]), done = 0
  while done < cells.size {
    decreases puzzle.shape.cell_count - done
    invariant 0 <= done <= cells.size and cells.has(start)
    invariant every each in cells { each < puzzle.shape.cell_count }
    invariant every earlier in 0..done { has_open_neighbors(cells, puzzle, cells.keys()[earlier]) }

    proof pigeonhole_in_range(cells.keys(), each => each, 0, puzzle.shape.cell_count)
    cell = cells.key_at(done)
    spec before = cells
    for at, side in Side.all {
      invariant before.keys().is_prefix_of(cells.keys())
      invariant every each in before { cells.has(each) }
      invariant every each in cells { each < puzzle.shape.cell_count }
      invariant every earlier: Side {
        Int(earlier) >= at or has_open_neighbor(cells, puzzle, cell, earlier)
      }

      if puzzle.shape.neighbor(cell, side) is some(other) and puzzle.demands[other] is :open {
        cells.add(other)
      }
    }

    done += 1
  }

  cells
}

// Returns the first cell of each region, and how many cells it has.
pub fn find_all(puzzle: Puzzle) -> List<(Size, Size)> {
  claim never panics
  claim every each in result { each.0 < puzzle.shape.cell_count }

  var found = List<(Size, Size)>(), is_seen = List.filled(puzzle.demands.size, false)
  for start, demand in puzzle.demands {
    if demand is not :open or is_seen[start] { continue }
    cells = cells_around(puzzle, start)
    for cell in cells { is_seen[cell] = true }
    found.push((start, cells.size))
  }

  found
}
