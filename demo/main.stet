// Draws a map of islands and roads around a pinned castle, and then repaints its eastern half.
// Give it a number to get another map.

import collapse { Cell, Grid, Pin, Placement, Rotation, Search, Shape, Side, Tile, Tileset }
import random

// A tile is drawn as three rows of three characters: ~ is sea, a dot is land and # is road.
data Drawing { name: Text, weight: F64, rows: [Text; 3] }

const drawings: List<Drawing> = [
  Drawing { name: "sea", weight: 12.0, rows: ["~~~", "~~~", "~~~"] },
  Drawing { name: "shore", weight: 3.0, rows: ["..~", "..~", "..~"] },
  Drawing { name: "cape", weight: 3.0, rows: ["~~~", "..~", "..~"] },
  Drawing { name: "bay", weight: 3.0, rows: ["..~", "...", "..."] },
  Drawing { name: "field", weight: 5.0, rows: ["...", "...", "..."] },
  Drawing { name: "hill", weight: 2.0, rows: ["...", ".^.", "..."] },
  Drawing { name: "road", weight: 2.0, rows: [".#.", ".#.", ".#."] },
  Drawing { name: "bend", weight: 1.0, rows: [".#.", ".##", "..."] },
  Drawing { name: "fork", weight: 0.3, rows: [".#.", ".##", ".#."] },
  Drawing { name: "village", weight: 0.3, rows: [".#.", ".o.", "..."] },
  Drawing { name: "castle", weight: 0.0, rows: ["...", "#M#", ".#."] },
]

// Each side is labeled by its three characters, or as a coast with an arrow that points to the sea.
fn Drawing.tile(self) -> Tile {
  west = @rows.map(row => row[0..1]).join("")
  east = @rows.map(row => row[2..3]).join("")
  var labels = [@rows[0], east, @rows[2], west], arrows = Map<Side, Side>()
  for side in Side.all[..4] {
    edit label = labels[Int(side)]
    if label is not ("..~" | "~..") { continue }
    onward: Side = if side is (:north | :south) { :east } else { :south }
    arrows[side] = if label == "..~" { onward } else { onward.opposite() }
    label = "coast"
  }

  Tile {
    name: @name,
    north: labels[0],
    east: labels[1],
    south: labels[2],
    west: labels[3],
    weight: @weight,
    rotations: Rotation.quarter_turns(),
    arrows,
  }
}

// Returns one of the nine characters of a tile, as it looks once it's turned.
fn character(placement: Placement, x: Int, y: Int) -> Char {
  drawing =
    drawings.first_where(each => each.name == placement.tile) else panic("every tile has a drawing")
  Char(match placement.rotation.north {
    :north => drawing.rows[y][x]
    :east => drawing.rows[2 - x][y]
    :south => drawing.rows[2 - y][2 - x]
    :west => drawing.rows[x][2 - y]
    :up | :down => panic("these tiles are never tipped over")
  })
}

fn print_map(title: Str, grid: Grid) {
  Console.print(title)
  for y in 0..grid.shape().height * 3 {
    var line = ""
    for x in 0..grid.shape().width * 3 {
      placement = grid.get(Cell { x: x / 3, y: y / 3 }) else panic("the cell is in the grid")
      line.push_char(character(placement, x % 3, y % 3))
    }

    Console.print(line)
  }
}

type NoMap = impossible | out_of_steps

fn finish(take search: Search, edit rng: random.Rng) -> Grid {
  match search.run(100_000, () => rng.next()) {
    :filled(grid) => grid
    :contradiction => fail NoMap.impossible
    // An editor would keep the paused search, and run it some more in its next frame.
    :paused(_) => fail NoMap.out_of_steps
  }
}

fn show_maps(seed: Int) {
  var rng = random.new(seed)
  tileset = Tileset(drawings.map(drawing => drawing.tile()))
  shape = Shape(26, 8)
  castle = Pin { cell: Cell { x: 14, y: 3 }, placement: Placement { tile: "castle" } }
  map = finish(Search(tileset, shape, [castle]), edit rng)
  print_map("A map with a castle, M:", map)

  east = shape.cells_between(Cell { x: 13, y: 0 }, Cell { x: 25, y: 7 })
  print_map(
    "\nThe same map, with its eastern half repainted:",
    finish(Search.repaint(map, east), edit rng),
  )
}

fn main() -> u8 {
  given = match Env.args() {
    [] => some(1)
    [word] => word.to_int()
    else => none
  }

  seed = given else {
    Log.line("usage: demo [SEED]")
    return 2
  }

  show_maps(seed)
  0
}
