// Spots that are walled off from the other open cells, and regions that take turns.

import collapse {
  Cell, Grid, Network, Order, Pin, Placement, Rotation, Search, Shape, Side, Tile, Tileset,
}
import random
import ./model { Case }
import ./support/dungeon { dungeon, network }
import ./support/maps { square_dungeon, start }
import ./support/pins { at, border, pin, pins_where, ring, yard }
import ./support/runs { fill, run, run_in_slices }
import ./support/tilesets { dominoes, endless_roads, loops, turning }

// A yard in a ring of grass, with a road through that at each of the gates.
fn roads_with_yard(length: Int, corner: Int, gates: [Cell], order: Order) -> Search {
  shape = Shape(length, length)
  roads_in = gates.map(gate => pin(gate.x, gate.y, "straight"))
  Search(Tileset(endless_roads()), shape, yard(shape, corner, "grass", roads_in), order)
}

test "a yard with one road in is ruled out in the middle of a map" (seed: Int) {
  expect run(roads_with_yard(30, 12, [at(13, 12)], each(Order.all)), seed) is :contradiction
}

test "a yard with one road in is ruled out in the far corner of a large map" {
  set_time_limit(120s)
  search = roads_with_yard(300, 290, [at(291, 290)], each(Order.all))
  expect run(search, each(1, 2), 500_000) is :contradiction
}

test "a yard with a road in and a road out is filled" (seed: Int) {
  search = roads_with_yard(30, 12, [at(13, 12), at(15, 16)], each(Order.all))
  expect run(search, seed) is :filled(_)
}

test "a yard with one corridor in is ruled out" {
  tiles = dungeon()[..3].map(each => Tile { ..each, weight: 1.0 })
  pins = yard(Shape(30, 30), 12, "rock", [pin(13, 12, "corridor straight")])
  search = start(Case { ..square_dungeon(30, pins), tiles }, each(Order.all))
  expect run(search, each(1..=20)) is :contradiction
}

test "a room that dominoes can't cover is ruled out" (seed: Int) {
  shape = Shape(10, 10)
  search = Search(dominoes(), shape, ring(shape, at(5, 5), at(9, 9), "wall"), each(Order.all))
  expect run(search, seed) is :contradiction
}

test "a spot that the cells outside a repaint wall off is ruled out" (seed: Int) {
  shape = Shape(30, 30)
  tileset = Tileset(endless_roads() + [Tile { ..turning("gate", "..r."), weight: 0.0 }])
  lawn = Grid.of(tileset, shape, List.filled(900, Placement { tile: "grass" }))
  area = shape.cells_between(at(0, 0), at(9, 29))
    + shape.cells_between(at(20, 20), at(22, 22))
    + [at(20, 19)]
  search = Search.repaint(lawn, area, [pin(20, 19, "gate")], each(Order.all))
  expect run(search, seed) is :contradiction
}

// A spot of any outline, inside a wall of grass with a few gates that each send a road into it.
type Spot { tileset: Tileset, shape: Shape, cells: List<Cell>, wall: List<Pin> }

fn random_spot(seed: Int, is_solid: Bool) -> Spot {
  var rng = random.new(seed)
  shape = if is_solid { Shape(8, 8, 6) } else { Shape(20, 20) }
  rotations = if is_solid and rng.chance(0.7) { Rotation.all() } else { Rotation.quarter_turns() }
  tiles = endless_roads() + [Tile { ..turning("gate", "r..."), weight: 0.0 }]
  tileset = Tileset(tiles.map(tile => Tile { ..tile, up: ".", down: ".", rotations }))

  corner = shape.cells()[rng.below(shape.cell_count)]
  reach = if is_solid { 1 } else { 3 }
  opposite = Cell { x: corner.x + 2, y: corner.y + reach, z: corner.z + 1 }
  cells = shape.cells_between(corner, opposite).filter(_ => rng.chance(0.9))

  var wall = List<Pin>()
  for cell in shape.cells() {
    if cells.has(cell) { continue }
    inward = Side.all.first_where(side => cells.has(cell.beside(side))) else continue
    placement = match rotations.first_where(rotation => rotation.north == inward) {
      some(rotation) if rng.chance(0.1) => Placement { tile: "gate", rotation }
      else => Placement { tile: "grass" }
    }

    wall.push(Pin { cell, placement })
  }

  Spot { tileset, shape, cells, wall }
}

// Repaints a map of grass: the spot, its gates, and those of the other cells outside its wall.
fn Spot.repaint(self, others: [Cell], order: Order) -> Search {
  lawn = Grid.of(@tileset, @shape, List.filled(@shape.cell_count, Placement { tile: "grass" }))
  gates = @wall.filter(each => each.placement.tile == "gate")
  outside = others.filter(cell => not @wall.any(each => each.cell == cell))
  Search.repaint(lawn, @cells + gates.map(gate => gate.cell) + outside, gates, order)
}

test "a spot that's quick to rule out alone only adds to the steps of any map that it's in" {
  set_time_limit(120s)
  order = each(Order.all)
  is_solid = each(false, true)
  is_repaint = each(false, true)
  var filled = 0, hidden_contradictions = 0
  for seed in 0..200 {
    spot = random_spot(seed, is_solid)
    alone = spot.repaint([], order)
    map = if is_repaint {
      // The columns that are left out part the rest into several regions.
      spot.repaint(spot.shape.cells().filter(cell => cell.x % 7 != 3), order)
    } else {
      Search(spot.tileset, spot.shape, spot.wall, order)
    }

    match run(alone, seed, 300) {
      :contradiction => {
        expect run(map, seed, 4 * (spot.shape.cell_count + 300)) is :contradiction
        if run(alone, seed, 1) is :paused(_) { hidden_contradictions += 1 }
      }
      // Grass fits everywhere outside the wall.
      :filled(_) => {
        expect run(map, seed) is :filled(_)
        filled += 1
      }
      :paused(_) => {}
    }
  }

  expect filled > 10 and hidden_contradictions > 5
}

test "a spot only adds to the steps of a map with a network, whether or not its roads lead out" {
  set_time_limit(120s)
  (order, is_solid) = (each(Order.all), each(false, true))
  (label, gate) = each(("r", "gate"), ("r", "straight"), (".", "gate"))
  var hidden_contradictions = 0
  for seed in 0..400 {
    spot = random_spot(seed, is_solid)
    if run(spot.repaint([], order), seed, 300) is not :contradiction { continue }

    var wall = copy spot.wall
    for edit brick in wall {
      // A straight with the spot at both ends would change what fits there.
      behind = brick.cell.beside(brick.placement.rotation.north.opposite())
      if brick.placement.tile == "gate" and not spot.cells.has(behind) {
        brick.placement.tile = gate
      }
    }

    map = Search(spot.tileset, spot.shape, wall, order, [network([label])])
    expect run(map, seed, 4 * (spot.shape.cell_count + 300)) is :contradiction
    if run(map, seed, 1) is :paused(_) { hidden_contradictions += 1 }
  }

  expect hidden_contradictions > 5
}

// Walls in a row of rooms, each given by its width and height. A square one of even size loses two
// opposite corners, which is slow to rule out.
fn domino_rooms(rooms: [(Int, Int)], order: Order, networks: [Network] = []) -> Search {
  shape = Shape(rooms.sum(room => room.0 + 1) + 1, (rooms.map(room => room.1).max() else 0) + 2)
  var open = List<Cell>(), x = 1
  for (width, height) in rooms {
    cells = shape.cells_between(at(x, 1), at(x + width - 1, height))
    open.extend(if width == height and width % 2 == 0 { cells[1..cells.size - 1] } else { cells })
    x += width + 1
  }

  walls = pins_where(shape, "wall", (column, row) => not open.has(at(column, row)))
  Search(dominoes(), shape, walls, order, networks)
}

test "a spot is ruled out even if another room would take for ever" {
  order = each(Order.all)
  networks = [network([""])].first_items(each(0, 1))
  endless = (12, 12)
  expect run(domino_rooms([endless], order, networks), 1, 20_000) is :paused(_)

  spot = each((3, 3), (5, 3))
  rooms = each([endless, spot, (4, 3)], [spot, (4, 3), endless], [(4, 3), endless, spot])
  expect run(domino_rooms(rooms, order, networks), 1, 20_000) is :contradiction
}

test "a spot is ruled out even if the sweep stalls before it gets there" {
  set_time_limit(120s)
  shape = Shape(200, 200)
  pins = border(shape, "grass") + yard(shape, 190, "grass", [pin(191, 190, "straight")])
  expect run(Search(Tileset(loops()), shape, pins, :sweep), 1, 200_000) is :contradiction
}

test "rooms that take turns are all filled, however often the search pauses" {
  set_time_limit(120s)
  shape = Shape(41, 41)
  pins = pins_where(shape, "grass", (x, y) => x % 20 == 0 or y % 20 == 0)
  tiles = loops()
  search = Search(Tileset(tiles), shape, pins, each(Order.all))
  var took_turns = 0
  for seed in 0..20 {
    placements = fill(search, seed).placements()
    expect Case { tiles, width: 41, height: 41, pins }.accepts(placements)
    expect run_in_slices(search, seed, 1) is :filled(grid) and grid.placements() == placements
    if run(search, seed, 2 * (shape.cell_count - pins.size)) is :paused(_) { took_turns += 1 }
  }

  // The rooms only take turns once the search has wasted half of its steps.
  expect took_turns > 0
}

test "a room that's slow to rule out is ruled out in the end, beside one that's far slower" {
  expect run(domino_rooms([(12, 12), (6, 6)], each(Order.all)), 1) is :contradiction
}

test "rooms that have taken turns are still filled so as to join a network" {
  // The road has to be one loop through every gate, so each room's filling depends on the others'.
  shape = Shape(13, 9)
  walls = pins_where(shape, "grass", (x, y) => x % 12 == 0 or y % 8 == 0 or (y == 4 and x % 2 == 0))
  pins = walls + pins_where(shape, "straight", (x, y) => y == 4 and x % 2 == 1)
  case = Case { tiles: endless_roads(), width: 13, height: 9, pins, networks: [network(["r"])] }
  search = start(case, each(Order.all))
  var took_turns = 0
  for seed in 0..100 {
    expect case.accepts(fill(search, seed).placements())
    if run(search, seed, 2 * (shape.cell_count - pins.size)) is :paused(_) { took_turns += 1 }
  }

  expect took_turns > 0
}
