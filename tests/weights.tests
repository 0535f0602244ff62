// How weights guide the picks.

import collapse { Order, Placement, Rotation, Search, Shape, Tile, Tileset }
import ./model { Case }
import ./support/dungeon { dungeon, tile }
import ./support/maps { checked_fill, level }
import ./support/pins { pin }
import ./support/runs { fill }
import ./support/tilesets { square, turning }

test "tiles are picked by weight, which their rotations share" {
  unit = each(1.0, F64.max_value() / 3.5, F64.from_bits(1))
  tileset = Tileset([
    Tile { ..square("plain", "...."), weight: 3.0 * unit },
    Tile { ..turning("flower", "...."), weight: unit },
  ])

  placements = fill(Search(tileset, Shape(80, 80)), 1).placements()
  expect 4700 < placements.count(placement => placement.tile == "plain") < 4900
  for rotation in Rotation.quarter_turns() {
    expect 340
      < placements.count(placement => placement == Placement { tile: "flower", rotation })
      < 460
  }
}

test "a tile's chance is its share of the weight of those that still fit" {
  tileset = Tileset([
    Tile { name: "wall", east: "brick", weight: 0.0 },
    Tile { name: "ivy", west: "brick", weight: 1.0 },
    Tile { name: "grass", weight: 1000.0 },
    Tile { name: "door", west: "brick", weight: 2.0 },
    Tile { name: "statue", west: "brick", weight: 0.0 },
    Tile { name: "shed", west: "brick", weight: 5.0 },
  ])

  // These 64 numbers are evenly spread, so the shares come out exactly.
  search = Search(tileset, Shape(2, 1), [pin(0, 0, "wall")])
  picked = List.filled_by(64, slot => {
    :filled(grid) = search.run(2, () => u64(2 * slot + 1) << 57) else panic("three tiles fit")
    grid.placements()[1].tile
  })

  expect ["ivy", "door", "shed"].map(name => picked.count(tile => tile == name)) == [8, 16, 40]
}

test "weights guide the picks when there's a network" {
  carpet = Tile { ..tile("carpet", 1.0), north: "corridor", south: "corridor" }
  case = Case { ..level(60), tiles: dungeon() + [carpet] }
  placements = checked_fill(case, each(Order.all), 1).placements()
  carpets = placements.count(each => each.tile == "carpet")
  straights = placements.count(each => each.tile == "corridor straight")
  expect 2.5 < F64(straights) / F64(carpets) < 3.5
}
