// When a call is refused is proved. These check that the refusal names the right thing.

import collapse { Cell, Grid, Pin, Placement, Rotation, Shape, Tile, Tileset }
import ./support/pins { pin }
import ./support/runs { refusal }
import ./support/tilesets { roads }

fn tile_refusal(tile: Tile) -> Text { refusal(() => Tileset([Tile { name: "grass" }, tile])) }

test tile_refusal {
  Tile { name: "grass" }              => "two tiles are named grass"
  Tile { name: "pit", weight: -1.0 }  => "the weight of tile pit must be finite and at least 0"
  Tile { name: "pit", weight: -0.0 }  => "accepted"
  Tile { name: "pit", rotations: [] } => "tile pit has no allowed rotations"
}

fn shape_refusal(width: Int, height: Int) -> Text { refusal(() => Shape(width, height)) }

test shape_refusal {
  0, 1                   => "a grid's width, height and layers must each be at least 1"
  1 << 24, 1 << 24       => "accepted"
  1 << 24, (1 << 24) + 1 => "a grid can't have more than 281474976710656 cells"
}

fn load_refusal(tiles: [Str], pins: [Pin]) -> Text {
  refusal(() => Grid.of(roads(), Shape(3, 1), tiles.map(tile => Placement { tile }), pins))
}

test "a grid that can't be loaded says which cell or tile is at fault" {
  lawn = ["grass", "grass", "grass"]
  middle = Cell { x: 1, y: 0 }
  expect load_refusal(lawn, []) == "accepted"
  expect load_refusal([], []) == "there must be one placement for each of the grid's cells"
  expect load_refusal(["grass", "bend", "grass"], [])
    == "the tile in {middle} doesn't match a neighbor"
  expect load_refusal(["grass", "lava", "grass"], []) == "no tile named lava allows {Rotation {}}"
  expect load_refusal(lawn, [pin(3, 0, "grass")]) == "{Cell { x: 3, y: 0 }} is outside the grid"
  expect load_refusal(lawn, [pin(1, 0, "bend")])
    == "{middle} can't be pinned, since it has to hold something else"
}
