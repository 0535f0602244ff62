// Fills a flat or solid grid with weighted tiles, so that every pair of touching sides has the same
// label.
//
// Make a `Tileset` from your `Tile`s, start a `Search` on a `Shape`, and `run` it. Its `Outcome` is
// a filled `Grid`, a contradiction or a paused search.

pub module

import ./src/grid
import ./src/network
import ./src/puzzle
import ./src/ranking
import ./src/rotation
import ./src/search
import ./src/space
import ./src/tiles

pub type Label = tiles.Label

pub type Cell = space.Cell
pub type Side = space.Side
pub type Shape = space.Shape
pub type ShapeError = space.ShapeError

pub type Rotation = rotation.Rotation
pub type Tile = tiles.Tile
pub type Tileset = tiles.Tileset
pub type TileError = tiles.TileError
pub type Placement = tiles.Placement

pub type Pin = puzzle.Pin
pub type Network = network.Network
pub type SetupError = puzzle.SetupError
pub type Order = ranking.Order
pub type Search = search.Search
pub type Outcome = search.Outcome
pub type Grid = grid.Grid
