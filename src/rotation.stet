// The 24 ways to turn a cube, four of which also turn a square.

import ./space { Side }

// Says where a tile's own north and up sides face once it's turned. So `Rotation {}` leaves it as
// it was drawn, and `Rotation { north: :east }` is a quarter turn clockwise, as seen from above.
pub data Rotation { north: Side = :north, up: Side = :up } where are_at_right_angles(north, up)

fn are_at_right_angles(a: Side, b: Side) -> Bool { a != b and a != b.opposite() }

// The rotations by 0, 90, 180 and 270 degrees clockwise, which all keep a tile's top up.
pub fn Rotation.quarter_turns() -> List<Rotation> {
  claim every rotation: Rotation { result.has(rotation) == (rotation.up == :up) }

  [Side.north, Side.east, Side.south, Side.west].map(north => Rotation { north })
}

// The rotations by 0 and 180 degrees.
pub fn Rotation.half_turns() -> List<Rotation> { [Rotation {}, Rotation { north: :south }] }

// All 24 rotations, including those that tip a tile over.
pub fn Rotation.all() -> List<Rotation> {
  claim every rotation: Rotation { result.has(rotation) }

  Side.all.flat_map(up => {
    Side.all.filter(north => are_at_right_angles(north, up)).map(north => Rotation { north, up })
  })
}

// Returns the way that one of a tile's own sides faces once the tile is turned.
pub fn Rotation.turn(self, side: Side) -> Side {
  claim never panics

  match side {
    :north => @north
    :south => @north.opposite()
    :east => @east()
    :west => @east().opposite()
    :up => @up
    :down => @up.opposite()
  }
}

// Returns the tile's own side that faces this way once the tile is turned.
pub fn Rotation.side_facing(self, way: Side) -> Side {
  claim never panics
  claim every side: Side { (@turn(side) == way) == (side == result) }

  Side.all.first_where(side => @turn(side) == way) else panic("one side faces each way")
}

// East is the cross product of up and north. The other choice would mirror the tile.
fn Rotation.east(self) -> Side {
  dx = @up.dy * @north.dz - @up.dz * @north.dy
  dy = @up.dz * @north.dx - @up.dx * @north.dz
  dz = @up.dx * @north.dy - @up.dy * @north.dx
  Side.all.first_where(side => (side.dx, side.dy, side.dz) == (dx, dy, dz))
    else panic("up and north are at right angles")
}

// A tile turns as a solid would, and is never mirrored. Just one way to turn it meets all this.
pub proof fn turning_is_rigid(rotation: Rotation, side: Side) {
  claim rotation.turn(:north) == rotation.north and rotation.turn(:up) == rotation.up
  claim rotation.turn(side.opposite()) == rotation.turn(side).opposite()
  claim handedness(rotation.turn(:east), rotation.turn(:north), rotation.turn(:up))
    == handedness(:east, :north, :up)
}

// The determinant of three directions. It's 1 or -1 if they're at right angles, and a mirror flips
// it.
spec fn handedness(a: Side, b: Side, c: Side) -> Int {
  a.dx * (b.dy * c.dz - b.dz * c.dy)
    - a.dy * (b.dx * c.dz - b.dz * c.dx)
    + a.dz * (b.dx * c.dy - b.dy * c.dx)
}
