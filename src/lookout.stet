// Watches a network during a search, for cells that can no longer be joined to it.
//
// A link is possible while a cell has a choice with one of the network's labels on that side. Once
// some cell has to be on the network, it's the anchor, and a cell that can't reach it through
// possible links has to be off. A link is only lost between cells that have lost choices, so it's
// enough to see that those can still reach each other. They're usually close together.

import ./choices { Choices, are_among }
import ./network { Exits, is_joined_by, is_on, layout_of }
import ./network
import ./piece_set
import ./space { Shape, Side, per_side }

pub type Lookout {
  pub readonly piece_exits: ProofOnly<List<Exits>>,
  // For each side, the set of pieces that have one of the network's labels there.
  exits: [List<u64>; 6],
  // The set of pieces that aren't on the network.
  pub readonly off: List<u64>,
  anchor: Size? = none,
  // The mark of the choices when it last looked.
  last_mark: Size? = none,
}
  claim are_sorted_by_exit(@piece_exits, @exits, @off)

spec fn are_sorted_by_exit(piece_exits: [Exits], exits: [List<u64>; 6], off: [u64]) -> Bool {
  opaque

  // A list that's only for proofs may be longer than a real one, so its size has to be tested.
  Size.of(piece_exits.size) is some(piece_count)
    and off.size == piece_set.word_count(piece_count)
    and (every set in exits { set.size == off.size })
    and every piece, sides in piece_exits {
      piece_set.has(off, piece) != is_on(sides)
        and every side: Side { piece_set.has(exits[Int(side)], piece) == sides[Int(side)] }
    }
}

// Whether these are choices that it can be shown: they're no earlier than its last look, and have
// its anchor on the network.
pub spec fn Lookout.suits(self, shape: Shape, choices: Choices) -> Bool {
  @can_read(shape, choices)
    and (if @last_mark is some(mark) { mark <= choices.mark() })
    and if @anchor is some(cell) { is_anchored(@off, choices.sets(), cell) }
}

spec fn Lookout.can_read(self, shape: Shape, choices: Choices) -> Bool {
  choices.sets().size == shape.cell_count and every set in choices.sets() { set.size == @off.size }
}

spec fn is_anchored(off: [u64], sets: [List<u64>], cell: Size) -> Bool {
  cell < sets.size and every piece: Size {
    not (piece_set.has(sets[cell], piece) and piece_set.has(off, piece))
  }
}

// Whether a cell is off the network in every arrangement among the choices that has it joined.
pub spec fn is_stranded(shape: Shape, piece_exits: [Exits], sets: [List<u64>], cell: Size) -> Bool {
  opaque

  cell < shape.cell_count and every placed: List<Size> {
    if are_among(placed, sets) and is_joined_by(shape, piece_exits, placed) {
      not is_on(piece_exits[placed[cell]])
    }
  }
}

pub fn Lookout.new(piece_exits: [Exits]) -> Lookout {
  claim never panics
  claim result.piece_exits == piece_exits and result.anchor is none and result.last_mark is none

  Lookout {
    piece_exits: proof_only(piece_exits),
    exits: per_side(side => piece_set.of(piece_exits.map(sides => sides[Int(side)]))),
    off: piece_set.of(piece_exits.map(sides => not is_on(sides))),
  }
}

// Returns cells that have to be off the network, given the losses since it last looked.
internal fn Lookout.find_stranded(edit self, shape: Shape, choices: Choices) -> List<Size> {
  proved require @suits(shape, choices)
  claim never panics
  claim terminates
  claim @suits(shape, choices) and @piece_exits == old @piece_exits
  claim every cell in result { is_stranded(shape, @piece_exits, choices.sets(), cell) }

  changed = match replace(edit @last_mark, choices.mark()) {
    some(mark) => choices.changed_since(mark)
    none => shape.indexes()
  }

  if @anchor is some(anchor) { return @stranded_among(shape, choices, anchor, changed) }

  anchor = changed.first_where(cell => @must_be_on(choices, cell)) else return []
  @anchor = anchor
  @stranded_among(shape, choices, anchor, shape.indexes())
}

pub fn Lookout.has_anchor(self) -> Bool { @anchor is not none }

// A place for a network's first cell. `out_of_reach` counts the cells that it would cut off.
pub data Foothold { cell: Size, out_of_reach: Size }

// Returns the first cell of the largest island, if any cell may be on the network.
internal fn Lookout.find_foothold(self, shape: Shape, choices: Choices) -> Foothold? {
  proved require @can_read(shape, choices)
  claim never panics
  claim terminates
  claim if result is some(foothold) { foothold.cell < shape.cell_count }

  var is_seen = List.filled(shape.cell_count, false), largest = Set<Size>()
  for cell in 0..shape.cell_count {
    if is_seen[cell] or not @may_be_on(choices, cell) { continue }
    island = @island_around(shape, choices, cell)
    for each in island { is_seen[each] = true }
    if island.size > largest.size { largest = island }
  }

  if largest.is_empty() { return none }
  out_of_reach = shape.indexes().count(cell => is_seen[cell] and not largest.has(cell))
  Foothold { cell: largest.key_at(0), out_of_reach }
}

fn Lookout.island_around(self, shape: Shape, choices: Choices, start: Size) -> Set<Size> {
  proved require @can_read(shape, choices) and start < shape.cell_count
  claim never panics
  claim terminates
  claim every cell in result { cell < shape.cell_count }

  var flood = Flood { cells: Set.of([start]) }
  loop {
    decreases shape.cell_count - flood.done

    if @spread(shape, choices, edit flood) is none { return flood.cells }
  }
}

// Counts the stranded cells that the network would lose. If one of them has to be on it, that's a
// dead end and not a cut.
internal fn Lookout.count_cut(self, choices: Choices, stranded: [Size]) -> Size {
  proved require every set in choices.sets() { set.size == @off.size }
  proved require every cell in stranded { cell < choices.sets().size }
  claim never panics

  if stranded.any(cell => @must_be_on(choices, cell)) { 0 } else { stranded.size }
}

// Notes that the choices have gone back to a mark, at which it had found nothing.
internal fn Lookout.note_restore(edit self, choices: Choices) {
  proved require every set in choices.sets() { set.size == @off.size }
  proved require if @anchor is some(cell) { cell < choices.sets().size }
  claim never panics
  claim @piece_exits == old @piece_exits
  claim every shape: Shape {
    if choices.sets().size == shape.cell_count { @suits(shape, choices) }
  }

  @last_mark = choices.mark()
  if @anchor is some(cell) and not @must_be_on(choices, cell) { @anchor = none }
}

fn Lookout.must_be_on(self, choices: Choices, cell: Size) -> Bool {
  proved require cell < choices.sets().size and choices.sets()[cell].size == @off.size
  claim never panics
  claim result == is_anchored(@off, choices.sets(), cell)

  not piece_set.overlap(choices.at(cell), @off)
}

fn Lookout.may_exit(self, choices: Choices, cell: Size, side: Side) -> Bool {
  proved require cell < choices.sets().size and choices.sets()[cell].size == @off.size
  claim never panics
  claim result or is_shut(@piece_exits, choices.sets()[cell], side)

  piece_set.overlap(choices.at(cell), @exits[Int(side)])
}

fn Lookout.may_be_on(self, choices: Choices, cell: Size) -> Bool {
  proved require cell < choices.sets().size and choices.sets()[cell].size == @off.size
  claim never panics

  Side.all.any(side => @may_exit(choices, cell, side))
}

// Finds the islands that have come apart around the changed cells.
fn Lookout.stranded_among(
  self,
  shape: Shape,
  choices: Choices,
  anchor: Size,
  changed: [Size],
) -> List<Size> {
  proved require @can_read(shape, choices) and is_anchored(@off, choices.sets(), anchor)
  proved require every cell in changed { cell < shape.cell_count }
  claim never panics
  claim terminates
  claim every cell in result { is_stranded(shape, @piece_exits, choices.sets(), cell) }

  var mainland = Flood {}, stranded = Set<Size>()
  for cell in changed {
    invariant every each in stranded { is_stranded(shape, @piece_exits, choices.sets(), each) }

    if mainland.cells.has(cell) or stranded.has(cell) or not @may_be_on(choices, cell) { continue }
    island = @find_island(shape, choices, edit mainland, cell) else continue
    proof island_strands(self, shape, choices, island, anchor)
    if island.has(anchor) { return @stranded_outside(shape, choices, island) }
    stranded.add_all(island)
  }

  stranded.into_list()
}

// Floods from a cell and from the mainland in turn, so the work depends on the smaller of the two.
// If one runs out before they meet, it's returned, and the other goes on as the mainland.
fn Lookout.find_island(
  self,
  shape: Shape,
  choices: Choices,
  edit mainland: Flood,
  start: Size,
) -> Set<Size>? {
  proved require @can_read(shape, choices) and start < shape.cell_count
  proved require @has_followed(shape, choices, mainland)
  claim never panics
  claim terminates
  claim @has_followed(shape, choices, mainland)
  claim if result is some(island) { @is_island(shape, choices, island) }

  var other = Flood { cells: Set.of([start]) }
  while not mainland.cells.is_empty() {
    decreases 2 * shape.cell_count - mainland.done - other.done
    invariant @has_followed(shape, choices, mainland) and @has_followed(shape, choices, other)

    cell = @spread(shape, choices, edit other) else return other.cells
    if mainland.cells.has(cell) { break }
    swap(edit mainland, edit other)
  }

  if mainland.cells.size < other.cells.size { swap(edit mainland, edit other) }
  spec before = mainland
  mainland.cells.add_all(other.cells)
  prove before.cells.keys().is_prefix_of(mainland.cells.keys())
  none
}

// The cells that have been found, of which the first `done` have had their links followed.
type Flood { cells: Set<Size> = Set(), done: Size = 0 }

spec fn Lookout.has_followed(self, shape: Shape, choices: Choices, flood: Flood) -> Bool {
  flood.done <= min(flood.cells.size, shape.cell_count)
    and (every cell in flood.cells { cell < shape.cell_count })
    and every at in 0..flood.done {
      every side: Side {
        @stays_in(shape, choices, flood.cells, flood.cells.keys()[at], side)
      }
    }
}

// Whether no possible link leads out of these cells.
spec fn Lookout.is_island(self, shape: Shape, choices: Choices, cells: Set<Size>) -> Bool {
  every cell in cells {
    every side: Side { @stays_in(shape, choices, cells, cell, side) }
  }
}

spec fn Lookout.stays_in(
  self,
  shape: Shape,
  choices: Choices,
  cells: Set<Size>,
  cell: Size,
  side: Side,
) -> Bool {
  cell < choices.sets().size
    and if shape.neighbor(cell, side) is some(other) {
      cells.has(other) or is_shut(@piece_exits, choices.sets()[cell], side)
    }
}

// Whether none of a set's pieces has an exit on this side.
spec fn is_shut(piece_exits: [Exits], set: [u64], side: Side) -> Bool {
  opaque

  every piece, sides in piece_exits { not (piece_set.has(set, piece) and sides[Int(side)]) }
}

// Follows the possible links of one more cell, and returns that cell.
fn Lookout.spread(self, shape: Shape, choices: Choices, edit flood: Flood) -> Size? {
  proved require @can_read(shape, choices) and @has_followed(shape, choices, flood)
  claim never panics
  claim @has_followed(shape, choices, flood)
  claim if result is none {
    @is_island(shape, choices, flood.cells)
  } else {
    flood.done == old flood.done + 1
  }

  if flood.done == flood.cells.size { return none }
  cell = flood.cells.key_at(flood.done)
  proof pigeonhole_in_range(flood.cells.keys(), each => each, 0, shape.cell_count)
  for at, side in Side.all {
    invariant (old flood.cells).keys().is_prefix_of(flood.cells.keys())
    invariant every each in old flood.cells { flood.cells.has(each) }
    invariant every each in flood.cells { each < shape.cell_count }
    invariant every earlier: Side {
      Int(earlier) >= at or @stays_in(shape, choices, flood.cells, cell, earlier)
    }

    if @may_exit(choices, cell, side) and shape.neighbor(cell, side) is some(other) {
      flood.cells.add(other)
    }
  }

  flood.done += 1
  cell
}

// The anchor is on this island, so every other cell is stranded. One that has to be on the network
// is a dead end, and then the rest don't matter.
fn Lookout.stranded_outside(self, shape: Shape, choices: Choices, island: Set<Size>) -> List<Size> {
  proved require @can_read(shape, choices)
  claim never panics
  claim every cell in result { cell < shape.cell_count and not island.has(cell) }

  var stranded = List<Size>()
  for cell in 0..shape.cell_count {
    if island.has(cell) or not @may_be_on(choices, cell) { continue }
    if @must_be_on(choices, cell) { return [cell] }
    stranded.push(cell)
  }

  stranded
}

// A cell is stranded if an island's shore lies between it and the anchor.
proof fn island_strands(
  lookout: Lookout,
  shape: Shape,
  choices: Choices,
  island: Set<Size>,
  anchor: Size,
) {
  require lookout.is_island(shape, choices, island) and choices.sets().size == shape.cell_count
  require is_anchored(lookout.off, choices.sets(), anchor)
  claim every cell in 0..shape.cell_count {
    island.has(cell) == island.has(anchor)
      or is_stranded(shape, lookout.piece_exits, choices.sets(), cell)
  }

  prove every cell in 0..shape.cell_count {
    every placed: List<Size> {
      if are_among(placed, choices.sets())
          and is_joined_by(shape, lookout.piece_exits, placed)
          and is_on(lookout.piece_exits[placed[cell]]) {
        island.has(cell) == island.has(anchor)
      }
    }
  } by {
    spec layout = layout_of(lookout.piece_exits, placed)
    prove every inside in island {
      every side: Side {
        if shape.neighbor(inside, side) is some(other) and layout[inside][Int(side)] {
          island.has(other)
        }
      }
    } by {
      prove lookout.stays_in(shape, choices, island, inside, side)
      prove piece_set.has(choices.sets()[inside], placed[inside])
    }

    network.no_route_crosses(shape, layout, each => island.has(each), cell, anchor)
  }
}
