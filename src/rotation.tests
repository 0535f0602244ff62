// Where the north, east, south, west, up and down sides end up.
fn ways(rotation: Rotation) -> List<Side> { Side.all.map(side => rotation.turn(side)) }

const spin: List<Side> = [:east, :south, :west, :north, :up, :down]
const tip: List<Side> = [:down, :east, :up, :west, :north, :south]

expect ways(Rotation {}) == Side.all
expect ways(Rotation.quarter_turns()[1]) == spin
expect ways(Rotation.half_turns()[1]) == [:south, :west, :north, :east, :up, :down]

test "the rotations are just what spinning and tipping a cube can reach, so none is a mirror" {
  var reached = Set.of([spin, tip])
  for _ in 0..24 {
    for sides in reached.keys() {
      for move in [spin, tip] { reached.add(sides.map(side => move[Int(side)])) }
    }
  }

  expect Rotation.all().size == 24
  expect Set.of(Rotation.all().map(ways)) == reached
}

test "side_facing undoes turn" {
  rotation = each(Rotation.all())
  side = each(Side.all)
  expect rotation.side_facing(rotation.turn(side)) == side
}
