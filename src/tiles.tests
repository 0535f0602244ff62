const die = Tile { name: "die", north: "1", east: "2", south: "3", west: "4", up: "5", down: "6" }

test "a tile's labels turn with it" {
  rotations: List<Rotation> = [
    Rotation {},
    Rotation { north: :east },
    Rotation { north: :down, up: :north },
  ]
  expect Tile { ..die, rotations }.pieces()
      .map(piece => piece.labels.map(label => label.name).join(""))
    == ["123456", "412356", "526431"]
}

test "a rotation that's listed twice counts once" {
  pieces = Tile { ..die, rotations: Rotation.half_turns() + Rotation.quarter_turns() }.pieces()
  expect pieces.map(piece => piece.rotation_count) == [4, 4, 4, 4]
}

test "only a tile's allowed rotations are in the set" {
  tileset = Tileset([Tile { name: "blank" }, Tile { ..die, rotations: Rotation.half_turns() }])
  expect tileset.number_of(Placement { tile: "die", rotation: Rotation { north: :south } }) == 2
  expect tileset.number_of(Placement { tile: "die", rotation: Rotation { north: :east } }) is none
  expect tileset.number_of(Placement { tile: "coin" }) is none
}

test "pieces fit where the sides that touch have the same label" {
  piece = die.pieces()[0]
  other = Tile { name: "other", west: "2", north: "1", down: "5" }.pieces()[0]
  expect Side.all.filter(side => piece.fits(side, other)) == [:east, :up]
}

test "a tile that can't be used is refused by name" {
  weight = each(-1.0, F64.infinity(), 0.0 / 0.0)
  expect Tileset([Tile { ..die, weight }]) fails :bad_weight("die")
  expect Tileset([die, die]) fails :repeated_name("die")
  expect Tileset([Tile { ..die, rotations: [] }]) fails :no_rotations("die")
}

test "a side with an arrow only matches one whose arrow points the same way" {
  plain = Tile { name: "shore", rotations: Rotation.quarter_turns() }
  arrows =
    Map<Side, Side>.of_pairs([(:north, :east), (:south, :east), (:up, :east), (:down, :east)])
  pieces = Tile { ..plain, arrows }.pieces()
  side = each(Side.north, Side.up)
  expect pieces.map(other => pieces[0].fits(side, other)) == [true, false, false, false]
  expect pieces.map(other => pieces[1].fits(:east, other)) == [false, true, false, false]
  expect not pieces[0].fits(side, plain.pieces()[0])
}
