// The tiles and maps that the tests of networks share.

import collapse {
  Grid, Network, Order, Pin, Placement, Rotation, Search, Shape, Side, Tile, Tileset,
}
import ./helpers { run }
import ./model { Case }
import ./support/pins { border, facing, pin }

pub fn network(labels: [Str]) -> Network { Set.of(labels.map(label => Text(label))) }

pub fn corridors() -> List<Network> { [network(["corridor"])] }

pub fn tile(name: Str, weight: F64) -> Tile {
  Tile { name, weight, rotations: Rotation.quarter_turns() }
}

// A straight, a bend, a fork and an end, each named after the label.
pub fn lines(label: Str, straight_weight: F64, bend_weight: F64) -> List<Tile> {
  [
    Tile { ..tile("{label} straight", straight_weight), north: label, south: label },
    Tile { ..tile("{label} bend", bend_weight), north: label, east: label },
    Tile { ..tile("{label} fork", 0.5), north: label, east: label, south: label },
    Tile { ..tile("{label} end", 0.3), north: label },
  ]
}

pub fn dungeon() -> List<Tile> { [tile("rock", 6.0)] + lines("corridor", 3.0, 2.0) }

pub fn bridge(weight: F64) -> Tile {
  (way, water) = ("corridor", "river")
  Tile { ..tile("bridge", weight), north: way, south: way, east: water, west: water }
}

pub fn stairs() -> List<Tile> {
  [
    Tile { ..tile("foot", 0.3), north: "corridor", up: "stairs" },
    Tile { ..tile("head", 0.3), north: "corridor", down: "stairs" },
  ]
}

pub fn end(way: Side) -> Placement { facing("corridor end", way) }

pub fn rock() -> Placement { Placement { tile: "rock" } }

// Two short corridors in a row, with rock between them.
pub fn broken_row() -> List<Placement> { [end(:east), end(:west), rock(), end(:east), end(:west)] }

// A border of rock, with an entrance in one corner and an exit in the other.
pub fn level(length: Int) -> List<Pin> {
  far = length - 2
  border(Shape(length, length), "rock")
    + [pin(1, 1, "corridor end", :south), pin(far, far, "corridor end")]
}

pub fn start(case: Case, order: Order) -> Search {
  shape = Shape(case.width, case.height, case.layers)
  Search(Tileset(case.tiles), shape, case.pins, order, case.networks)
}

// Fills a case, and has the model check the answer.
pub fn checked_fill(case: Case, order: Order, seed: Int, steps: Size = 100_000) -> Grid {
  :filled(grid) = run(start(case, order), seed, steps) else panic("seed {seed} wasn't filled")
  expect case.accepts(grid.placements())
  grid
}

pub fn square_dungeon(length: Int, pins: [Pin]) -> Case {
  Case { tiles: dungeon(), width: length, height: length, pins, networks: corridors() }
}

pub fn corridor_count(grid: Grid) -> Int { grid.placements().count(each => each.tile != "rock") }
