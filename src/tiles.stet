// The user's tiles, and the pieces that they make: one for each tile in each allowed rotation.

import ./rotation { Rotation }
import ./space { Side, per_side }

// A tile as it was drawn. Two sides match if they have the same label, and either neither has an
// arrow or their arrows point the same way.
pub data Tile {
  name: Text,
  north: Text = "",
  east: Text = "",
  south: Text = "",
  west: Text = "",
  up: Text = "",
  down: Text = "",
  // How likely the tile is to be picked, compared with the others that fit. Its rotations share
  // this evenly. A tile whose weight is 0 is never picked, but can be pinned.
  weight: F64 = 1.0,
  rotations: List<Rotation> = [Rotation {}],
  // Marks each side that isn't symmetrical with an arrow, which turns with the tile. If a coast
  // crosses the north side, its arrow might point east, to the sea. Without that, a tile that was
  // turned around could put its sea against this one's land.
  arrows: Map<Side, Side> = Map(),
}

// What a cell holds: the tile with this name, turned this way.
pub data Placement { tile: Text, rotation: Rotation = Rotation {} }

pub data Label { name: Text, arrow: Side? }

// A tile in one rotation. Its labels are listed by the way that they face, in the order of Side.
pub data Piece { placement: Placement, labels: [Label; 6], tile_weight: F64, rotation_count: Size }

pub type TileError = repeated_name(Text) | bad_weight(Text) | no_rotations(Text)

TileError is Shown {
  fn text(self) -> Text {
    match self {
      :repeated_name(name) => "two tiles are named {name}"
      :bad_weight(name) => "the weight of tile {name} must be finite and at least 0"
      :no_rotations(name) => "tile {name} has no allowed rotations"
    }
  }
}

// Tiles that have been checked and indexed. Any number of grids can share one, and a copy is cheap.
pub type Tileset {
  internal readonly pieces: Frozen<List<Piece>>,
  numbers: Frozen<Map<Placement, Size>>,
}
  claim every placement, number in @numbers.value {
    number < @pieces.size and @pieces[number].placement == placement
  }

pub fn Tileset.new(tiles: [Tile]) -> Tileset fails TileError {
  var names = Set<Text>()
  for tile in tiles {
    if not names.add(tile.name) { fail :repeated_name(tile.name) }
    if not tile.weight.is_finite() or tile.weight < 0.0 { fail :bad_weight(tile.name) }
    if tile.rotations.is_empty() { fail :no_rotations(tile.name) }
  }

  pieces = tiles.flat_map(tile => tile.pieces())
  var numbers = Map<Placement, Size>()
  for number, piece in pieces { numbers[piece.placement] = number }
  Tileset { pieces: Frozen.of(pieces), numbers: Frozen.of(numbers) }
}

// Returns a placement's position in `pieces`, or none if there's no such tile or it can't be turned
// that way.
internal fn Tileset.number_of(self, placement: Placement) -> Size? {
  claim if result is some(number) {
    number < @pieces.size and @pieces[number].placement == placement
  }

  @numbers.value.get(placement)
}

// Picks one of these pieces by weight. They must all be pieces that can be picked.
internal fn Tileset.pick(self, candidates: [Size], random: u64) -> Size {
  require candidates.size > 0
  claim candidates.has(result)

  // Weights are taken relative to the heaviest, so that their total can't overflow or round to 0.
  var heaviest = 0.0
  for number in candidates { heaviest = max(heaviest, @pieces[number].tile_weight) }
  shares = candidates.map(number => {
    @pieces[number].tile_weight / heaviest / F64(@pieces[number].rotation_count)
  })

  var rest = shares.sum() * F64(random >> 11) / F64(1 << 53)
  for at in 0..candidates.size - 1 {
    if rest < shares[at] { return candidates[at] }
    rest -= shares[at]
  }

  candidates[candidates.size - 1]
}

fn Tile.label_name(self, side: Side) -> Text {
  match side {
    :north => @north
    :east => @east
    :south => @south
    :west => @west
    :up => @up
    :down => @down
  }
}

fn Tile.label_facing(self, way: Side, rotation: Rotation) -> Label {
  side = rotation.side_facing(way)
  Label { name: @label_name(side), arrow: @arrows.get(side).map(arrow => rotation.turn(arrow)) }
}

fn Tile.pieces(self) -> List<Piece> {
  rotations = Set.of(@rotations).keys()
  rotations.map(rotation => Piece {
    placement: Placement { tile: @name, rotation },
    labels: per_side(way => @label_facing(way, rotation)),
    tile_weight: @weight,
    rotation_count: rotations.size,
  })
}

// Whether `other` may touch this side of the piece.
pub fn Piece.fits(self, side: Side, other: Piece) -> Bool {
  @labels[Int(side)] == other.labels[Int(side.opposite())]
}

// Whether the search may put this piece in an open cell.
pub fn Piece.can_be_picked(self) -> Bool { @tile_weight > 0.0 }
