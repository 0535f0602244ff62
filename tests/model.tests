// A slow, plain account of the spec. It uses the package's records, but none of its logic.

import collapse { Cell, Network, Pin, Placement, Rotation, Side, Tile }

pub data Case {
  tiles: List<Tile>,
  width: Int,
  height: Int,
  layers: Int = 1,
  pins: List<Pin> = [],
  networks: List<Network> = [],
}

// For each way to set a cube down, where its north, east, south, west, up and down sides face.
const orientations: List<List<Side>> = spin_and_tip()

fn spin_and_tip() -> List<List<Side>> {
  spin: List<Side> = [:east, :south, :west, :north, :up, :down]
  tip: List<Side> = [:down, :east, :up, :west, :north, :south]
  var reached = Set.of([spin])
  while reached.size < 24 {
    for sides in reached.keys() {
      for move in [spin, tip] { reached.add(sides.map(side => move[Int(side)])) }
    }
  }

  reached.keys()
}

fn ways(rotation: Rotation) -> [Side] {
  orientations.first_where(sides => sides[0] == rotation.north and sides[4] == rotation.up)
    else panic("no such rotation")
}

fn Case.label(self, placement: Placement, way: Side) -> (Text, Side?) {
  tile = @tiles.first_where(each => each.name == placement.tile) else panic("no such tile")
  side = ways(placement.rotation).find(way) else panic("no such side")
  arrow = tile.arrows.get(Side.all[side]).map(own => ways(placement.rotation)[Int(own)])
  ([tile.north, tile.east, tile.south, tile.west, tile.up, tile.down][side], arrow)
}

pub fn Case.cells(self) -> List<Cell> {
  var cells = List<Cell>()
  for z in 0..@layers {
    for y in 0..@height {
      for x in 0..@width { cells.push(Cell { x, y, z }) }
    }
  }

  cells
}

fn Case.options(self, cell: Cell) -> List<Placement> {
  if @pins.first_where(each => each.cell == cell) is some(pin) { return [pin.placement] }
  @tiles.filter(tile => tile.weight > 0.0).flat_map(tile => {
    tile.rotations.map(rotation => Placement { tile: tile.name, rotation })
  })
}

// Whether the last placement, which is in this cell, matches those before it.
fn Case.last_fits(self, placed: [Placement], cell: Cell) -> Bool {
  at = placed.size - 1
  (cell.x == 0 or @label(placed[at], :west) == @label(placed[at - 1], :east))
    and (cell.y == 0 or @label(placed[at], :north) == @label(placed[at - @width], :south))
    and (cell.z == 0 or @label(placed[at], :down) == @label(placed[at - @width * @height], :up))
}

pub fn Case.accepts(self, placed: [Placement]) -> Bool {
  cells = @cells()
  placed.size == cells.size
    and every at, cell in cells {
      @options(cell).has(placed[at]) and @last_fits(placed[..at + 1], cell)
    }
    and @joins_networks(placed)
}

// Which way a neighbor is, which of its sides faces back, and how far it is along x, y and z.
const steps: List<(Side, Side, Int, Int, Int)> = [
  (:east, :west, 1, 0, 0),
  (:west, :east, -1, 0, 0),
  (:south, :north, 0, 1, 0),
  (:north, :south, 0, -1, 0),
  (:up, :down, 0, 0, 1),
  (:down, :up, 0, 0, -1),
]

fn Case.joins_networks(self, placed: [Placement]) -> Bool {
  @networks.all(network => @can_walk_all(network, placed))
}

// Walks from one of a network's cells, and says whether that visits them all.
fn Case.can_walk_all(self, network: Network, placed: [Placement]) -> Bool {
  var unvisited = Map<Cell, Placement>()
  for at, cell in @cells() {
    if Side.all.any(way => network.has(@label(placed[at], way).0)) { unvisited[cell] = placed[at] }
  }

  var waiting = unvisited.keys().first_items(1).map(cell => cell)
  while waiting.pop() is some(cell) {
    placement = unvisited.swap_remove(cell) else continue
    for (way, _, dx, dy, dz) in steps {
      if network.has(@label(placement, way).0) {
        waiting.push(Cell { x: cell.x + dx, y: cell.y + dy, z: cell.z + dz })
      }
    }
  }

  unvisited.is_empty()
}

// Lists the cells that are in a box, which has these two at opposite corners.
pub fn Case.cells_in(self, a: Cell, b: Cell) -> List<Cell> {
  @cells().filter(cell => {
    [(a.x, cell.x, b.x), (a.y, cell.y, b.y), (a.z, cell.z, b.z)].all(((from, n, to)) => {
      from <= n <= to or to <= n <= from
    })
  })
}

// The case for just a box's cells, with the first moved to (0, 0, 0), or none if there are none.
pub fn Case.cropped(self, a: Cell, b: Cell) -> Case? {
  cells = @cells_in(a, b)
  (first, last) = (try cells.first(), try cells.last())
  pins = cells.filter_map(cell => {
    pin = try @pins.first_where(each => each.cell == cell)
    Pin { ..pin, cell: Cell { x: cell.x - first.x, y: cell.y - first.y, z: cell.z - first.z } }
  })

  (width, height, layers) = (last.x - first.x + 1, last.y - first.y + 1, last.z - first.z + 1)
  Case { ..self, width, height, layers, pins }
}

// Tries every tile in every cell.
pub fn Case.can_be_filled(self, placed: [Placement] = []) -> Bool {
  cell = @cells().get(placed.size) else return @joins_networks(placed)
  for option in @options(cell) {
    next = placed + [option]
    if @last_fits(next, cell) and @can_be_filled(next) { return true }
  }

  false
}

// Each cell's options, once those that fit none of some neighbor's have all been removed.
pub fn Case.choices(self) -> List<List<Placement>> {
  cells = @cells()
  var choices = cells.map(cell => @options(cell))
  loop {
    before = copy choices
    for at, cell in cells {
      for (way, back, dx, dy, dz) in steps {
        other = cells.find(Cell { x: cell.x + dx, y: cell.y + dy, z: cell.z + dz }) else continue
        labels = before[other].map(placement => @label(placement, back))
        choices[at].retain(placement => labels.has(@label(placement, way)))
      }
    }

    if choices == before { return choices }
  }
}
