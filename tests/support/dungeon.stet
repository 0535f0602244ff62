// The tiles and networks of a dungeon, and what the tests add to it.

import collapse { Grid, Network, Pin, Placement, Rotation, Side, Tile }
import ./pins { facing, pin }

pub fn network(labels: [Str]) -> Network { Set.of(labels.map(label => Text(label))) }

pub fn corridors() -> List<Network> { [network(["corridor"])] }

pub fn tile(name: Str, weight: F64) -> Tile {
  Tile { name, weight, rotations: Rotation.quarter_turns() }
}

// A straight, a bend, a fork and an end, each named after the label.
pub fn lines(label: Str, straight_weight: F64, bend_weight: F64) -> List<Tile> {
  [
    Tile { ..tile("{label} straight", straight_weight), north: label, south: label },
    Tile { ..tile("{label} bend", bend_weight), north: label, east: label },
    Tile { ..tile("{label} fork", 0.5), north: label, east: label, south: label },
    Tile { ..tile("{label} end", 0.3), north: label },
  ]
}

// The five tiles of README.md's joined dungeon.
pub fn dungeon() -> List<Tile> { [tile("rock", 6.0)] + lines("corridor", 3.0, 2.0) }

pub fn bridge(weight: F64) -> Tile {
  (way, water) = ("corridor", "river")
  Tile { ..tile("bridge", weight), north: way, south: way, east: water, west: water }
}

pub fn stairs() -> List<Tile> {
  [
    Tile { ..tile("foot", 0.3), north: "corridor", up: "stairs" },
    Tile { ..tile("head", 0.3), north: "corridor", down: "stairs" },
  ]
}

pub fn boulder(weight: F64) -> Tile { Tile { ..tile("boulder", weight), north: "boulder" } }

pub fn rare_river(weight: F64) -> List<Tile> {
  shapes = lines("river", 1.0, 1.0).filter(each => each.name != "river fork") + [bridge(1.0)]
  shapes.map(each => Tile { ..each, weight })
}

pub fn end(way: Side) -> Placement { facing("corridor end", way) }

pub fn rock() -> Placement { Placement { tile: "rock" } }

// Two short corridors in a row, with rock between them.
pub fn broken_row() -> List<Placement> { [end(:east), end(:west), rock(), end(:east), end(:west)] }

pub fn corridor_count(grid: Grid) -> Int {
  grid.placements().count(each => each.tile.starts_with("corridor") or each.tile == "bridge")
}

// A corridor's end near the northwest corner.
pub fn entrance() -> List<Pin> { [pin(1, 1, "corridor end", :south)] }

// A corridor's end near the southeast corner of a square.
pub fn exit(length: Int) -> List<Pin> { [pin(length - 2, length - 2, "corridor end")] }
