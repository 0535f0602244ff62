// Watches a network during a search, for cells that can no longer be joined to it.
//
// A link is possible while a cell has a choice with one of the network's labels on that side. Once
// some cell has to be on the network, it's the anchor, and a cell that can't reach it through
// possible links has to be off. A link is only lost between cells that have lost choices, so it's
// enough to see that those can still reach each other. They're usually close together.

import ./choices { Choices }
import ./network { Network, exits_of, is_on }
import ./piece_set
import ./space { Shape, Side, per_side }
import ./tiles { Piece }

pub type Lookout {
  // For each side, the set of pieces that have one of the network's labels there.
  exits: [List<u64>; 6],
  // The set of pieces that aren't on the network.
  pub readonly off: List<u64>,
  anchor: Size? = none,
  // The mark of the choices when it last looked.
  last_mark: Size? = none,
}

pub fn Lookout.new(network: Network, pieces: [Piece]) -> Lookout {
  exits = pieces.map(piece => exits_of(network, piece))
  Lookout {
    exits: per_side(side => piece_set.of(exits.map(sides => sides[Int(side)]))),
    off: piece_set.of(exits.map(sides => not is_on(sides))),
  }
}

// Returns cells that have to be off the network, given the losses since it last looked.
internal fn Lookout.find_stranded(edit self, shape: Shape, choices: Choices) -> List<Size> {
  var changed = match replace(edit @last_mark, choices.mark()) {
    some(mark) => choices.changed_since(mark)
    none => shape.indexes()
  }

  if @anchor is none {
    @anchor = changed.first_where(cell => @must_be_on(choices, cell))
    if @anchor is not none { changed = shape.indexes() }
  }

  anchor = @anchor else return []
  @stranded_among(shape, choices, anchor, changed)
}

// Notes that the choices have gone back to a mark, at which it had found nothing.
internal fn Lookout.note_restore(edit self, choices: Choices) {
  @last_mark = choices.mark()
  if @anchor is some(cell) and not @must_be_on(choices, cell) { @anchor = none }
}

fn Lookout.must_be_on(self, choices: Choices, cell: Size) -> Bool {
  not piece_set.overlap(choices.at(cell), @off)
}

fn Lookout.may_exit(self, choices: Choices, cell: Size, side: Side) -> Bool {
  piece_set.overlap(choices.at(cell), @exits[Int(side)])
}

fn Lookout.may_be_on(self, choices: Choices, cell: Size) -> Bool {
  Side.all.any(side => @may_exit(choices, cell, side))
}

// Finds the islands that have come apart around the changed cells.
fn Lookout.stranded_among(
  self,
  shape: Shape,
  choices: Choices,
  anchor: Size,
  changed: [Size],
) -> List<Size> {
  var mainland = Flood {}, stranded = Set<Size>()
  for cell in changed {
    if mainland.cells.has(cell) or stranded.has(cell) or not @may_be_on(choices, cell) { continue }
    island = @find_island(shape, choices, edit mainland, cell) else continue
    if island.has(anchor) { return @stranded_outside(shape, choices, island) }
    stranded.add_all(island)
  }

  stranded.into_list()
}

// Floods from a cell and from the mainland in turn, so the work depends on the smaller of the two.
// If one runs out before they meet, it's returned, and the other goes on as the mainland.
fn Lookout.find_island(
  self,
  shape: Shape,
  choices: Choices,
  edit mainland: Flood,
  start: Size,
) -> Set<Size>? {
  var other = Flood { cells: Set.of([start]) }
  while not mainland.cells.is_empty() {
    cell = @spread(shape, choices, edit other) else return other.cells
    if mainland.cells.has(cell) { break }
    swap(edit mainland, edit other)
  }

  if mainland.cells.size < other.cells.size { swap(edit mainland, edit other) }
  mainland.cells.add_all(other.cells)
  none
}

// The cells that have been found, of which the first `done` have had their links followed.
type Flood { cells: Set<Size> = Set(), done: Size = 0 }

// Follows the possible links of one more cell, and returns that cell.
fn Lookout.spread(self, shape: Shape, choices: Choices, edit flood: Flood) -> Size? {
  if flood.done == flood.cells.size { return none }
  cell = flood.cells.key_at(flood.done)
  for side in Side.all {
    if @may_exit(choices, cell, side) and shape.neighbor(cell, side) is some(other) {
      flood.cells.add(other)
    }
  }

  flood.done += 1
  cell
}

// The anchor is on this island, so every other cell is stranded. One that has to be on the network
// is a dead end, and then the rest don't matter.
fn Lookout.stranded_outside(self, shape: Shape, choices: Choices, island: Set<Size>) -> List<Size> {
  var stranded = List<Size>()
  for cell in 0..shape.cell_count {
    if island.has(cell) or not @may_be_on(choices, cell) { continue }
    if @must_be_on(choices, cell) { return [cell] }
    stranded.push(cell)
  }

  stranded
}
