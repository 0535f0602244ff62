test "cells are numbered in reading order" {
  shape = Shape(3, 2, 4)
  var expected = List<Cell>()
  for z in 0..4 {
    for y in 0..2 {
      for x in 0..3 { expected.push(Cell { x, y, z }) }
    }
  }

  expect shape.cells() == expected
  for index, cell in expected { expect shape.index_of(cell) == index }
}

test "a cell has a neighbor on each side, except at an edge" {
  shape = Shape(3, 3, 3)
  expect Side.all.filter_map(side => shape.neighbor(13, side)) == [10, 14, 16, 12, 22, 4]
  expect Side.all.filter_map(side => shape.neighbor(2, side)) == [5, 1, 11]
  expect Shape(1, 1).neighbor(0, each(Side.all)) is none
}

test "a shape needs a count of cells that a list can hold" {
  length = each(0, -1, Int.min_value())
  expect Shape(length, 1) fails :no_cells
  expect Shape(1, length) fails :no_cells
  expect Shape(1, 1, length) fails :no_cells
  expect Shape(Int.max_value(), 2) fails :too_many_cells
  expect Shape(1 << 24, 1 << 24, each(2, 1 << 24)) fails :too_many_cells
}

test "a box has the shape's cells between its corners" (a: Cell, b: Cell) {
  shape = Shape(4, 3, 2)
  expect shape.cells_between(a, b) == shape.cells().filter(cell => {
    is_between(a.x, cell.x, b.x) and is_between(a.y, cell.y, b.y) and is_between(a.z, cell.z, b.z)
  })
}

fn cells_of_part(shape: Shape, a: Cell, b: Cell) -> List<Cell> {
  part = shape.part_between(a, b) else return []
  part.shape.cells().map(cell => part.outer_cell(cell))
}

test "the part in a box has the same cells as the box" (a: Cell, b: Cell) {
  shape = Shape(4, 3, 2)
  expect cells_of_part(shape, a, b) == shape.cells_between(a, b)
}

test "a part has its box's cells, with corners on either side of each edge or far beyond it" {
  shape = Shape(4, 3, 2)
  ends = [Int.min_value(), -1, 0, 1, 2, 3, 4, Int.max_value()]
  (from, to) = (each(ends), each(ends))
  for (a, b) in [
    (Cell { x: from, y: 1 }, Cell { x: to, y: 2, z: 1 }),
    (Cell { x: 1, y: from }, Cell { x: 2, y: to, z: 1 }),
    (Cell { x: 1, y: 1, z: from }, Cell { x: 3, y: 2, z: to }),
  ] {
    expect cells_of_part(shape, a, b) == shape.cells_between(a, b)
  }
}

fn is_between(a: Int, n: Int, b: Int) -> Bool { a <= n <= b or b <= n <= a }

expect per_side(side => side) == Side.all
