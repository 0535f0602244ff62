// Cells, their sides, and the box of cells that a grid fills.

// As on a screen, x grows to the east and y to the south. z grows upward.
pub table Side | dx: Int | dy: Int | dz: Int {
  north        | 0       | -1      | 0
  east         | 1       | 0       | 0
  south        | 0       | 1       | 0
  west         | -1      | 0       | 0
  up           | 0       | 0       | 1
  down         | 0       | 0       | -1
}

pub fn Side.opposite(self) -> Side {
  claim result.dx == -@dx and result.dy == -@dy and result.dz == -@dz

  match self {
    :north => :south
    :east => :west
    :south => :north
    :west => :east
    :up => :down
    :down => :up
  }
}

// Makes a value for each side, in the order of Side.
pub fn per_side<T: Owned>(make: fn(Side) -> T) -> [T; 6] {
  [make(:north), make(:east), make(:south), make(:west), make(:up), make(:down)]
}

pub data Cell { x: Int, y: Int, z: Int = 0 }

// Returns the cell that touches this side.
pub fn Cell.beside(self, side: Side) -> Cell {
  Cell { x: @x + side.dx, y: @y + side.dy, z: @z + side.dz }
}

// Whether `a` comes before `b` in reading order.
pub spec fn reads_before(a: Cell, b: Cell) -> Bool { (a.z, a.y, a.x) < (b.z, b.y, b.x) }

// This is the most items that a list can have. Memory runs out long before.
const max_cells = 1 << 48

type Length = Int where 1 <= it <= max_cells

// A grid's measurements in cells, along x, y and z. A flat grid has one layer.
pub type Shape {
  pub readonly width: Length,
  pub readonly height: Length,
  pub readonly layers: Length,
  pub readonly cell_count: Length,
}
  claim @cell_count == @width * @height * @layers

pub type ShapeError = no_cells | too_many_cells

ShapeError is Shown {
  fn text(self) -> Text {
    match self {
      :no_cells => "a grid's width, height and layers must each be at least 1"
      :too_many_cells => "a grid can't have more than {max_cells} cells"
    }
  }
}

pub fn Shape.new(width: Int, height: Int, layers: Int = 1) -> Shape fails ShapeError {
  claim never panics
  claim succeeds == (min(width, min(height, layers)) >= 1 and width * height * layers <= max_cells)
  claim if succeeds {
    result.width == width and result.height == height and result.layers == layers
  }

  if width < 1 or height < 1 or layers < 1 { fail :no_cells }
  area = width.checked_mul(height) else fail :too_many_cells
  cell_count = area.checked_mul(layers) else fail :too_many_cells
  if cell_count > max_cells { fail :too_many_cells }
  Shape { width, height, layers, cell_count }
}

pub fn Shape.has(self, cell: Cell) -> Bool {
  0 <= cell.x < @width and 0 <= cell.y < @height and 0 <= cell.z < @layers
}

// Returns a cell's position in reading order: along each row, then row by row, then layer by layer.
pub fn Shape.index_of(self, cell: Cell) -> Size? {
  claim (result is not none) == @has(cell)
  claim if result is some(index) { index < @cell_count }

  if not @has(cell) { return none }
  (cell.z * @height + cell.y) * @width + cell.x
}

// Returns the cell at a position in reading order.
internal fn Shape.cell_at(self, index: Size) -> Cell {
  row = index / @width
  Cell { x: index % @width, y: row % @height, z: row / @height }
}

// Returns the position of the cell that touches this side, or none at the grid's edge.
internal fn Shape.neighbor(self, index: Size, side: Side) -> Size? {
  claim if result is some(other) { other < @cell_count and other != index }

  @index_of(@cell_at(index).beside(side))
}

// Lists every position.
internal fn Shape.indexes(self) -> List<Size> { List.filled_by(@cell_count, index => Size(index)) }

// Lists every cell in reading order.
pub fn Shape.cells(self) -> List<Cell> {
  claim never panics
  claim result.size == @cell_count
  claim every index, cell in result { @index_of(cell) == index }

  List.filled_by(@cell_count, index => @cell_at(index))
}

// Lists the shape's cells that are in a box, which has these two cells at opposite corners. The box
// may hang over the edge, as a brush would.
pub fn Shape.cells_between(self, a: Cell, b: Cell) -> List<Cell> {
  claim never panics
  claim every cell: Cell { result.has(cell) == (@has(cell) and is_in_box(cell, a, b)) }

  var cells = List<Cell>()
  for z in max(min(a.z, b.z), 0)..=min(max(a.z, b.z), @layers - 1) {
    for y in max(min(a.y, b.y), 0)..=min(max(a.y, b.y), @height - 1) {
      for x in max(min(a.x, b.x), 0)..=min(max(a.x, b.x), @width - 1) {
        invariant every cell: Cell {
          cells.has(cell)
            == (@has(cell) and is_in_box(cell, a, b) and (cell.z, cell.y, cell.x) < (z, y, x))
        }

        cells.push(Cell { x, y, z })
      }
    }
  }

  cells
}

// A box of cells within a larger shape. Its own cells count from `origin`, which is the one with
// the least x, y and z.
internal data Part { origin: Cell, shape: Shape }

// Whether the part's own `cell` is at `outer` in the larger shape.
internal spec fn Part.puts(self, cell: Cell, outer: Cell) -> Bool {
  outer.x - cell.x == @origin.x and outer.y - cell.y == @origin.y and outer.z - cell.z == @origin.z
}

internal spec fn Part.is_within(self, whole: Shape) -> Bool {
  0 <= @origin.x <= whole.width - @shape.width
    and 0 <= @origin.y <= whole.height - @shape.height
    and 0 <= @origin.z <= whole.layers - @shape.layers
}

// Whether the part has just those of the larger shape's cells that are in a box.
internal spec fn Part.is_box_of(self, whole: Shape, a: Cell, b: Cell) -> Bool {
  every outer: Cell {
    (whole.has(outer) and is_in_box(outer, a, b))
      == (0 <= outer.x - @origin.x < @shape.width
        and 0 <= outer.y - @origin.y < @shape.height
        and 0 <= outer.z - @origin.z < @shape.layers)
  }
}

// Returns the part of the shape that's in a box, or none if the box has none of its cells.
internal fn Shape.part_between(self, a: Cell, b: Cell) -> Part? {
  claim never panics
  claim (result is none) == every cell: Cell { not (@has(cell) and is_in_box(cell, a, b)) }
  claim if result is some(part) { part.is_within(self) and part.is_box_of(self, a, b) }

  (x, width) = try span_between(a.x, b.x, @width)
  (y, height) = try span_between(a.y, b.y, @height)
  (z, layers) = try span_between(a.z, b.z, @layers)
  shape = Shape { width, height, layers, cell_count: width * height * layers }
  Part { origin: Cell { x, y, z }, shape }
}

// Returns the first of the numbers below `length` that are between `a` and `b`, and their count.
fn span_between(a: Int, b: Int, length: Length) -> (Int, Length)? {
  (first, last) = (max(min(a, b), 0), min(max(a, b), length - 1))
  if first > last { return none }
  (first, last - first + 1)
}

// Returns where one of the part's own cells is in the larger shape.
internal fn Part.outer_cell(self, cell: Cell) -> Cell {
  Cell { x: @origin.x + cell.x, y: @origin.y + cell.y, z: @origin.z + cell.z }
}

// Lists the positions that a part's cells have in this shape, in reading order.
internal fn Shape.indexes_in(self, part: Part) -> List<Size> {
  proved require part.is_within(self)
  claim never panics
  claim result.size == part.shape.cell_count
  claim every index in result { index < @cell_count }
  claim every cell: Cell {
    if part.shape.index_of(cell) is some(index) {
      @index_of(part.outer_cell(cell)) == result[index]
    }
  }

  // Cells that touch in the part touch in the same way here.
  claim every index, outer in result {
    every side: Side {
      if part.shape.neighbor(index, side) is some(other) { @neighbor(outer, side) == result[other] }
    }
  }

  proof index_leads_back(self)
  proof index_leads_back(part.shape)
  List.filled_by(part.shape.cell_count, index => {
    @index_of(part.outer_cell(part.shape.cell_at(index))) else panic("a part is inside its shape")
  })
}

internal spec fn is_in_box(cell: Cell, a: Cell, b: Cell) -> Bool {
  (a.x <= cell.x <= b.x or b.x <= cell.x <= a.x)
    and (a.y <= cell.y <= b.y or b.y <= cell.y <= a.y)
    and (a.z <= cell.z <= b.z or b.z <= cell.z <= a.z)
}

// Only one part has just a box's cells, and `part_between` finds it.
internal proof fn box_has_one_part(whole: Shape, a: Cell, b: Cell, part: Part) {
  require part.is_box_of(whole, a, b)
  claim whole.part_between(a, b) == part

  // Each of the two parts has the other's first and last cells.
  corners_are_in_box(whole, a, b, part)
  if whole.part_between(a, b) is some(found) { corners_are_in_box(whole, a, b, found) }
}

proof fn corners_are_in_box(whole: Shape, a: Cell, b: Cell, part: Part) {
  spec last = Cell { x: part.shape.width - 1, y: part.shape.height - 1, z: part.shape.layers - 1 }

  require part.is_box_of(whole, a, b)

  claim whole.has(part.origin) and is_in_box(part.origin, a, b)
  claim whole.has(part.outer_cell(last)) and is_in_box(part.outer_cell(last), a, b)
}

// No two cells share a position.
pub proof fn index_leads_back(shape: Shape) {
  claim every cell: Cell {
    if shape.index_of(cell) is some(index) { shape.cell_at(index) == cell }
  }
}

// A cell is its neighbor's neighbor.
pub proof fn neighbor_leads_back(shape: Shape, index: Size, side: Side) {
  require index < shape.cell_count
  claim if shape.neighbor(index, side) is some(other) {
    shape.neighbor(other, side.opposite()) == index
  }

  index_leads_back(shape)
}

// Every position has a cell.
pub proof fn position_leads_back(shape: Shape) {
  claim every index in 0..shape.cell_count { shape.index_of(shape.cell_at(index)) == index }
}
