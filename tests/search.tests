import collapse { Cell, Placement, Rotation, Search, Shape, Tile, Tileset }
import ./support/pins { pin }
import ./support/runs { fill, run }
import ./support/tilesets { roads, square, turning }

test "layers stack by their up and down labels" {
  tower = Tileset([
    Tile { name: "roof", down: "beam", up: "sky" },
    Tile { name: "wall", down: "sill", up: "beam" },
    Tile { name: "base", down: "rock", up: "sill" },
  ])

  grid = fill(Search(tower, Shape(1, 1, 3)), 1)
  expect grid.placements().map(placement => placement.tile) == ["base", "wall", "roof"]
  expect grid.get(Cell { x: 0, y: 0, z: 2 })?.tile == "roof"
  expect grid.get(Cell { x: 0, y: 0, z: 3 }) is none
  expect run(Search(tower, Shape(1, 1, 4)), 1) is :contradiction
}

test "a grid can't be filled without a tile to pick" {
  expect run(Search(Tileset([]), Shape(1, 1)), 1) is :contradiction
  statue = Tileset([Tile { name: "statue", weight: 0.0 }])
  expect run(Search(statue, Shape(2, 1), [pin(0, 0, "statue")]), 1) is :contradiction
  expect run(Search(statue, Shape(1, 1), [pin(0, 0, "statue")]), 1) is :filled(_)
}

test "a search pauses when its steps run out, and can go on" {
  search = Search(Tileset([Tile { name: "a" }, Tile { name: "b" }]), Shape(3, 1))
  steps = each(0..=3)
  :paused(paused) = run(search, 1, steps) else panic("it takes four steps")
  expect Shape(3, 1).cells().count(cell => paused.get(cell) is not none) == steps
  expect run(paused, 1, 4 - steps) is :filled(_)
}

test "the most constrained cell is settled first" {
  :paused(search) =
    run(Search(roads(), Shape(9, 1), [pin(8, 0, "grass")]), 1, 1) else panic("too soon")
  expect Shape(9, 1).cells().filter(cell => search.get(cell) is not none).map(cell => cell.x)
    == [7, 8]
}

test "tiles are picked by weight, which their rotations share" {
  unit = each(1.0, F64.max_value() / 3.5, F64.from_bits(1))
  tileset = Tileset([
    Tile { ..square("plain", "...."), weight: 3.0 * unit },
    Tile { ..turning("flower", "...."), weight: unit },
  ])

  placements = fill(Search(tileset, Shape(80, 80)), 1).placements()
  expect 4700 < placements.count(placement => placement.tile == "plain") < 4900
  for rotation in Rotation.quarter_turns() {
    expect 340
      < placements.count(placement => placement == Placement { tile: "flower", rotation })
      < 460
  }
}

test "a tile's chance is its share of the weight of those that still fit" {
  tileset = Tileset([
    Tile { name: "wall", east: "brick", weight: 0.0 },
    Tile { name: "ivy", west: "brick", weight: 1.0 },
    Tile { name: "grass", weight: 1000.0 },
    Tile { name: "door", west: "brick", weight: 2.0 },
    Tile { name: "statue", west: "brick", weight: 0.0 },
    Tile { name: "shed", west: "brick", weight: 5.0 },
  ])

  // These 64 numbers are evenly spread, so the shares come out exactly.
  search = Search(tileset, Shape(2, 1), [pin(0, 0, "wall")])
  picked = List.filled_by(64, slot => {
    :filled(grid) = search.run(2, () => u64(2 * slot + 1) << 57) else panic("three tiles fit")
    grid.placements()[1].tile
  })

  expect ["ivy", "door", "shed"].map(name => picked.count(tile => tile == name)) == [8, 16, 40]
}

test "numbers that aren't random at all still fill a grid" {
  number = each(u64(0), u64.max_value())
  expect Search(roads(), Shape(8, 8)).run(1000, () => number) is :filled(_)
}
