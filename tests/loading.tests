// What `Grid.of` accepts, and what the loaded grid has.

import collapse { Cell, Grid, Network, Placement, Rotation, Search, Shape, Tile, Tileset }
import ./support/dungeon { bridge, broken_row, corridors, dungeon, end, lines, network, rock, tile }
import ./support/pins { at, facing, pin }
import ./support/runs { fill, refusal }
import ./support/tilesets { roads }

test "a saved grid can be loaded and repainted" {
  pins = [pin(2, 2, "fork")]
  grid = fill(Search(roads(), Shape(6, 5), pins), 1)
  loaded = Grid.of(roads(), Shape(6, 5), grid.placements(), pins)
  expect loaded.placements() == grid.placements()
  area = grid.shape().cells_between(Cell { x: 1, y: 1 }, Cell { x: 4, y: 3 })
  expect fill(Search.repaint(loaded, area), 2).placements()
    == fill(Search.repaint(grid, area), 2).placements()
}

test "a grid that breaks a rule can't be loaded" {
  grass = Placement { tile: "grass" }
  shape = Shape(2, 1)
  expect Grid.of(roads(), shape, [grass]) fails :wrong_count
  expect Grid.of(roads(), shape, [grass, Placement { tile: "lava" }]) fails :not_in_tileset(_)
  expect Grid.of(roads(), shape, [Placement { tile: "bend" }, grass]) fails :mismatch(Cell {
    x: 0,
    ..,
  })

  expect Grid.of(roads(), shape, [grass, grass], [pin(1, 0, "bend")]) fails :already_fixed(_)
}

fn load(shape: Shape, placements: [Placement], networks: [Network]) -> Grid {
  others = [
    Tile { ..tile("foot", 0.0), north: "corridor", up: "stairs" },
    Tile { ..tile("head", 0.0), north: "corridor", down: "stairs" },
    Tile {
      name: "chute",
      west: "corridor",
      east: "corridor",
      arrows: Map.of_pairs([(:east, :up)]),
    },
  ]

  Grid.of(Tileset(dungeon() + lines("river", 1.0, 1.0) + others), shape, placements, [], networks)
}

fn row_refusal(row: [Placement], networks: [Network]) -> Text {
  refusal(() => load(Shape(row.size, 1), row, networks))
}

test "a grid with a broken network is refused, and is accepted without that network" {
  expect load(Shape(5, 1), broken_row(), corridors()) fails :not_joined(_, Cell { x: 3, y: 0, .. })
  expect load(Shape(5, 1), broken_row(), []).networks().is_empty()
}

test "loading names the first broken network, and its first cell that's cut off" {
  (road, river) = (network(["corridor"]), network(["river"]))
  spring = facing("river end", :north)
  row = [rock(), spring] + broken_row() + [spring, spring]
  expect row_refusal(row, [network(["stairs"]), road, river])
    == "{Cell { x: 5, y: 0 }} can't reach the first cell on the network of corridor"
  expect row_refusal(row, [river, road])
    == "{Cell { x: 7, y: 0 }} can't reach the first cell on the network of river"
  expect row_refusal(row, [network(["river", "corridor"])])
    == "{Cell { x: 2, y: 0 }} can't reach the first cell on the network of river, corridor"
}

test "a network with one cell or none is joined, and a side at the grid's edge counts" {
  expect row_refusal([rock(), rock()], corridors()) == "accepted"
  expect row_refusal([rock(), end(:north)], corridors()) == "accepted"
  expect row_refusal([end(:north), end(:north)], corridors()) != "accepted"
}

test "a side is on a network whatever its arrow" {
  chute = Placement { tile: "chute" }
  expect row_refusal([end(:east), chute], corridors()) == "accepted"
  expect row_refusal([end(:north), rock(), end(:east), chute], corridors()) != "accepted"
}

test "cells are linked up and down, by the network's own labels alone" {
  stairs = [Placement { tile: "foot" }, Placement { tile: "head" }]
  both = network(["corridor", "stairs"])
  expect load(Shape(1, 1, 2), stairs, [both, network(["stairs"])]).networks().size == 2
  expect load(Shape(1, 1, 2), stairs, [both] + corridors()) fails :not_joined(_, Cell {
    x: 0,
    y: 0,
    z: 1,
  })
}

test "a bridge joins a corridor and a river as one network or as two, and so does a crop of it" {
  river_end = Tile { ..tile("river end", 0.3), north: "river" }
  tileset = Tileset(dungeon() + [river_end, Tile { ..bridge(1.0), rotations: [Rotation {}] }])
  rows: List<List<Placement>> = [
    [rock(), end(:south), rock()],
    [facing("river end", :east), Placement { tile: "bridge" }, facing("river end", :west)],
    [rock(), end(:north), rock()],
  ]

  networks = each([network(["corridor", "river"])], corridors() + [network(["river"])])
  grid = Grid.of(tileset, Shape(3, 3), rows[0] + rows[1] + rows[2], [], networks)
  crop = grid.crop(at(0, 0), at(2, 1))
  expect crop.placements() == rows[0] + rows[1] and crop.networks() == networks
}

test "a grid lists each network once, in the order that they were first given" {
  (both, river) = (network(["stairs", "corridor"]), network(["river"]))
  given = [both, river, network(["corridor", "stairs", "corridor"]), river] + corridors()
  expect load(Shape(1, 1), [rock()], given).networks() == [both, river] + corridors()
}

test "a network is refused if it has no labels, or one that no tile has" {
  expect row_refusal([rock()], [network([])]) == "a network must have at least one label"
  expect row_refusal([rock()], [network(["river", "coridor"])]) == "no tile has the label coridor"
  expect row_refusal([rock(), rock()], [network([""])]) == "accepted"
}
