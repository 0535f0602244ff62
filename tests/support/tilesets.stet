// The tiles that the tests share, apart from the dungeon's.

import collapse { Rotation, Tile, Tileset }

// Makes a tile with one letter for each label, in the order north, east, south, west.
pub fn square(name: Str, sides: Str) -> Tile {
  require sides.size == 4 and sides.bytes.is_ascii()

  Tile { name, north: sides[0..1], east: sides[1..2], south: sides[2..3], west: sides[3..4] }
}

pub fn turning(name: Str, sides: Str) -> Tile {
  require sides.size == 4 and sides.bytes.is_ascii()

  Tile { ..square(name, sides), rotations: Rotation.quarter_turns() }
}

pub fn roads() -> Tileset {
  Tileset([square("grass", "...."), turning("bend", "rr.."), turning("fork", "rrr.")])
}

// There's no fork or end among these, so a road that goes into a walled yard has to come out.
pub fn endless_roads() -> List<Tile> {
  [turning("grass", "...."), turning("straight", "r.r."), turning("bend", "rr..")]
}

// Roads and rivers. A line can't end or cross another, so one that wanders into a pocket is doomed
// long before the search meets a dead end.
pub fn loops() -> List<Tile> {
  endless_roads() + [turning("river", "w.w."), turning("oxbow", "ww..")]
}

// A wall, which can only be pinned, and half a domino in this many pictures.
pub fn dominoes(pictures: Size = 1) -> Tileset {
  halves = List.filled_by(pictures, picture => Tile {
    name: "half {picture}",
    north: "d",
    rotations: Rotation.quarter_turns(),
  })

  Tileset([Tile { name: "wall", weight: 0.0 }] + halves)
}
