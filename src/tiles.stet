// The user's tiles, and the pieces that they make: one for each tile in each allowed rotation.

import ./rotation { Rotation }
import ./space { Side, per_side }

// A tile as it was drawn. Two sides match if they have the same label, and either neither has an
// arrow or their arrows point the same way.
pub data Tile {
  name: Text,
  north: Text = "",
  east: Text = "",
  south: Text = "",
  west: Text = "",
  up: Text = "",
  down: Text = "",
  // How likely the tile is to be picked, compared with the others that fit. Its rotations share
  // this evenly. A tile whose weight is 0 is never picked, but can be pinned.
  weight: F64 = 1.0,
  rotations: List<Rotation> = [Rotation {}],
  // Marks each side that isn't symmetrical with an arrow, which turns with the tile. If a coast
  // crosses the north side, its arrow might point east, to the sea. Without that, a tile that was
  // turned around could put its sea against this one's land.
  arrows: Map<Side, Side> = Map(),
}

// What a cell holds: the tile with this name, turned this way.
pub data Placement { tile: Text, rotation: Rotation = Rotation {} }

pub data Label { name: Text, arrow: Side? }

// A tile in one rotation. Its labels are listed by the way that they face, in the order of Side.
pub data Piece { placement: Placement, labels: [Label; 6], tile_weight: F64, rotation_count: Size }

pub type TileError = repeated_name(Text) | bad_weight(Text) | no_rotations(Text)

TileError is Shown {
  fn text(self) -> Text {
    match self {
      :repeated_name(name) => "two tiles are named {name}"
      :bad_weight(name) => "the weight of tile {name} must be finite and at least 0"
      :no_rotations(name) => "tile {name} has no allowed rotations"
    }
  }
}

// The search counts a cell's choices in 32 bits, and keeps them in words of 64. Memory runs out
// long before.
const max_pieces = (1 << 32) - 64

// Tiles that have been checked and indexed. Any number of grids can share one, and a copy is cheap.
pub type Tileset {
  internal readonly pieces: Frozen<List<Piece>>,
  numbers: Frozen<Map<Placement, Size>>,
} where pieces.size <= max_pieces
  claim every placement, number in @numbers.value {
    number < @pieces.size and @pieces[number].placement == placement
  }
  // No placement is listed twice, and each can be looked up.
  claim every number, piece in @pieces.value { @numbers.value.get(piece.placement) == number }

// Whether there's a tile of this name that may be turned this way.
pub spec fn Tileset.has(self, placement: Placement) -> Bool { @number_of(placement) is not none }

// Whether it has both placements, and `other` may touch this side of the first.
pub spec fn Tileset.fits(self, placement: Placement, side: Side, other: Placement) -> Bool {
  @number_of(placement) is some(a)
    and @number_of(other) is some(b)
    and @pieces[a].fits(side, @pieces[b])
}

// Whether the pieces are these tiles in all the rotations that they allow, and nothing else.
pub spec fn Tileset.is_made_from(self, tiles: [Tile]) -> Bool {
  are_usable_tiles(tiles)
    and (every piece in @pieces.value {
      any tile in tiles { piece.is_turned(tile) }
    })
    and every tile in tiles {
      every rotation in tile.rotations {
        @number_of(Placement { tile: tile.name, rotation }) is some(number)
          and @pieces[number].is_turned(tile)
      }
    }
}

// Whether the piece is this tile, in a rotation that it allows.
pub spec fn Piece.is_turned(self, tile: Tile) -> Bool {
  @placement.tile == tile.name
    and tile.rotations.has(@placement.rotation)
    and identical(@tile_weight, tile.weight)
    and @rotation_count == SpecSet.of(tile.rotations).size()
    and every side: Side {
      @labels[Int(@placement.rotation.turn(side))] == tile.turned_label(side, @placement.rotation)
    }
}

// The label on one of a tile's own sides, with its arrow pointing as it does once the tile is
// turned.
pub spec fn Tile.turned_label(self, side: Side, rotation: Rotation) -> Label {
  Label {
    name: [@north, @east, @south, @west, @up, @down][Int(side)],
    arrow: if @arrows.get(side) is some(arrow) { some(rotation.turn(arrow)) } else { none },
  }
}

spec fn are_usable_tiles(tiles: [Tile]) -> Bool {
  tiles.all_distinct(tile => tile.name) and every tile in tiles {
    tile.weight.is_finite() and not (tile.weight < 0.0) and tile.rotations.size > 0
  }
}

pub fn Tileset.new(tiles: [Tile]) -> Tileset fails TileError {
  // Only the limit on the number of pieces is left to a guard.
  claim never panics except [Tileset.new]
  claim succeeds == are_usable_tiles(tiles)
  claim if succeeds { result.is_made_from(tiles) }

  check_tiles(tiles)
  pieces = all_pieces(tiles)
  var numbers = Map<Placement, Size>()
  for number, piece in pieces {
    invariant every placement, found in numbers {
      found < pieces.size and pieces[found].placement == placement
    }

    invariant every earlier in 0..number { numbers.get(pieces[earlier].placement) == earlier }

    numbers[piece.placement] = number
  }

  Tileset { pieces: Frozen.of(pieces), numbers: Frozen.of(numbers) }
}

fn check_tiles(tiles: [Tile]) fails TileError {
  claim succeeds == are_usable_tiles(tiles)

  var names = Set<Text>()
  for at, tile in tiles {
    invariant every name: Text {
      names.has(name) == any earlier in 0..at { tiles[earlier].name == name }
    }

    if not names.add(tile.name) { fail :repeated_name(tile.name) }
    if not tile.weight.is_finite() or tile.weight < 0.0 { fail :bad_weight(tile.name) }
    if tile.rotations.is_empty() { fail :no_rotations(tile.name) }
  }
}

fn all_pieces(tiles: [Tile]) -> List<Piece> {
  proved require tiles.all_distinct(tile => tile.name)
  claim result.all_distinct(piece => piece.placement)
  claim every piece in result {
    any tile in tiles { piece.is_turned(tile) }
  }

  claim every tile in tiles { has_every_rotation(result, tile) }

  var pieces = List<Piece>()
  for at, tile in tiles {
    invariant every piece in pieces {
      any earlier in 0..at { piece.is_turned(tiles[earlier]) }
    }

    pieces.append(tile.pieces())
  }

  pieces
}

spec fn has_every_rotation(pieces: [Piece], tile: Tile) -> Bool {
  every rotation in tile.rotations {
    any piece in pieces {
      piece.is_turned(tile) and piece.placement.rotation == rotation
    }
  }
}

// Returns a placement's position in `pieces`, or none if there's no such tile or it can't be turned
// that way.
internal fn Tileset.number_of(self, placement: Placement) -> Size? {
  claim if result is some(number) {
    number < @pieces.size and @pieces[number].placement == placement
  }

  claim every number, piece in @pieces.value {
    if piece.placement == placement { result == number }
  }

  @numbers.value.get(placement)
}

// Whether some tile has this label on some side.
internal fn Tileset.has_label(self, name: Str) -> Bool {
  @pieces.value.any(piece => piece.labels.any(label => label.name == name))
}

// Picks one of these pieces by weight. They must all be pieces that can be picked.
internal fn Tileset.pick(self, candidates: [Size], random: u64) -> Size {
  proved require every number in candidates { number < @pieces.size }
  require candidates.size > 0
  claim never panics
  claim candidates.has(result)

  // Weights are taken relative to the heaviest, so that their total can't overflow or round to 0.
  var heaviest = 0.0
  for number in candidates { heaviest = max(heaviest, @pieces[number].tile_weight) }
  shares = candidates.map(number => {
    @pieces[number].tile_weight / heaviest / F64(@pieces[number].rotation_count)
  })

  var rest = shares.sum() * F64(random >> 11) / F64(1 << 53)
  for at in 0..candidates.size - 1 {
    if rest < shares[at] { return candidates[at] }
    rest -= shares[at]
  }

  candidates[candidates.size - 1]
}

fn Tile.label_name(self, side: Side) -> Text {
  match side {
    :north => @north
    :east => @east
    :south => @south
    :west => @west
    :up => @up
    :down => @down
  }
}

fn Tile.label_facing(self, way: Side, rotation: Rotation) -> Label {
  claim every side: Side {
    if rotation.turn(side) == way { result == @turned_label(side, rotation) }
  }

  side = rotation.side_facing(way)
  Label { name: @label_name(side), arrow: @arrows.get(side).map(arrow => rotation.turn(arrow)) }
}

fn Tile.pieces(self) -> List<Piece> {
  claim every piece in result { piece.is_turned(self) }
  claim has_every_rotation(result, self)
  claim result.all_distinct(piece => piece.placement)

  rotations = Set.of(@rotations).keys()
  prove SpecSet.of(@rotations) == SpecSet.of(rotations)
  rotations.map(rotation => Piece {
    placement: Placement { tile: @name, rotation },
    labels: per_side(way => @label_facing(way, rotation)),
    tile_weight: @weight,
    rotation_count: rotations.size,
  })
}

// Whether `other` may touch this side of the piece.
pub fn Piece.fits(self, side: Side, other: Piece) -> Bool {
  @labels[Int(side)] == other.labels[Int(side.opposite())]
}

// Whether the search may put this piece in an open cell.
pub fn Piece.can_be_picked(self) -> Bool { @tile_weight > 0.0 }
