// Crops to a box.

import collapse { Cell, Grid, Network, Order, Pin, Placement, Search, Shape, Side, Tile, Tileset }
import random
import ./model { Case }
import ./support/drawn_cases { network_case }
import ./support/dungeon { corridors, dungeon, end, lines, network, rock }
import ./support/maps { level, shape_of, start }
import ./support/pins { at, facing, pin }
import ./support/runs { fill, refusal, run }

fn spelled(word: Str) -> List<Placement> { word.char_list().map(c => Placement { tile: "{c}" }) }

// Has the tiles a to l in reading order. They have no labels, and h has weight 0.
fn letters(shape: Shape, pins: [Pin]) -> Grid {
  placements = spelled("abcdefghijkl")
  tiles = placements.map(each => {
    Tile { name: each.tile, weight: if each.tile == "h" { 0.0 } else { 1.0 } }
  })

  Grid.of(Tileset(tiles), shape, placements, pins)
}

fn page_pins() -> List<Pin> { [pin(0, 0, "a"), pin(2, 1, "g"), pin(1, 2, "j")] }

fn page() -> Grid { letters(Shape(4, 3), page_pins()) }

fn expect_letters(grid: Grid, shape: Shape, word: Str, pins: [Pin]) {
  expect grid.shape() == shape
  expect grid.placements() == spelled(word)
  expect grid.pins() == pins
}

test "a crop has the box's cells and pins, whichever corners are given" {
  (a, b) = each((at(1, 1), at(3, 2)), (at(3, 1), at(1, 2)), (at(3, 2), at(1, 1)))
  grid = page()
  expect_letters(grid.crop(a, b), Shape(3, 2), "fghjkl", [pin(1, 0, "g"), pin(0, 1, "j")])
  expect_letters(grid, Shape(4, 3), "abcdefghijkl", page_pins())
}

test "a repaint of a crop keeps its pins, and replaces a tile of weight 0" {
  crop = page().crop(at(1, 1), at(3, 2))
  grid = fill(Search.repaint(crop, crop.shape().cells(), order: each(Order.all)), each(1..=20))
  expect grid.get(at(1, 0)) == Placement { tile: "g" }
  expect grid.get(at(0, 1)) == Placement { tile: "j" }
  expect not grid.placements().has(Placement { tile: "h" })
}

test "a crop can be repainted with a tile that was only outside its box" {
  crop = page().crop(at(3, 2), at(3, 2))
  grid = fill(Search.repaint(crop, [at(0, 0)], [pin(0, 0, "b")]), 1)
  expect_letters(grid, Shape(1, 1), "b", [pin(0, 0, "b")])
}

test "a crop's box may hang over the edge" {
  expect_letters(page().crop(at(-5, 1), at(1, 9)), Shape(2, 2), "efij", [pin(1, 1, "j")])
  (low, high) = (Int.min_value(), Int.max_value())
  (a, b) = each((at(-1, -1), at(9, 9)), (at(low, high, low), at(high, low, high)))
  expect_letters(page().crop(a, b), Shape(4, 3), "abcdefghijkl", page_pins())
}

test "a box with none of the grid's cells is refused" {
  expect page().crop(at(4, 0), at(6, 2)) fails :box_outside_grid
  expect page().crop(at(0, 0, 1), at(3, 2, 1)) fails :box_outside_grid
  expect refusal(() => page().crop(at(0, -1), at(3, -1))) == "the box has none of the grid's cells"
}

test "a crop can be cropped" {
  crop = page().crop(at(1, 1), at(3, 2)).crop(at(1, 0), at(1, 0))
  expect_letters(crop, Shape(1, 1), "g", [pin(0, 0, "g")])
}

test "a crop's box may span layers" {
  last = Placement { tile: "l" }
  grid = letters(Shape(2, 2, 3), [Pin { cell: at(1, 1, 2), placement: last }])
  crop = grid.crop(at(1, 1, 2), at(1, 0, 1))
  expect_letters(crop, Shape(1, 2, 2), "fhjl", [Pin { cell: at(0, 1, 1), placement: last }])
}

test "a level's ring of rock can be trimmed off, and the rest saved and loaded" {
  tileset = Tileset(dungeon())
  grid = fill(start(level(30)), each(1..=20))
  crop = grid.crop(at(1, 1), at(28, 28))
  expect crop.shape() == Shape(28, 28)
  for cell in crop.shape().cells() {
    expect crop.get(cell) == grid.get(at(cell.x + 1, cell.y + 1))
  }

  expect crop.pins() == [pin(0, 0, "corridor end", :south), pin(27, 27, "corridor end")]
  expect crop.networks() == corridors()

  loaded = Grid.of(tileset, crop.shape(), crop.placements(), crop.pins(), crop.networks())
  expect loaded.placements() == crop.placements()
  expect loaded.pins() == crop.pins() and loaded.networks() == crop.networks()
}

test "a corridor may run off a crop's edge" {
  row = [end(:east), facing("corridor straight", :east), end(:west), rock(), rock()]
  crop = Grid.of(Tileset(dungeon()), Shape(5, 1), row, [], corridors()).crop(at(1, 0), at(3, 0))
  expect crop.placements() == row[1..4]
  expect crop.pins().is_empty() and crop.networks() == corridors()
}

// A U of corridor and a U of river, side by side, under a row of rock. Each is two cells wide.
fn two_us(networks: [Network]) -> Grid {
  labels = ["corridor", "river"]
  arms = labels.flat_map(label => List.filled(2, facing("{label} end", :south)))
  bends = labels.flat_map(label => [facing("{label} bend", :north), facing("{label} bend", :west)])
  tileset = Tileset(dungeon() + lines("river", 1.0, 1.0))
  Grid.of(tileset, Shape(4, 3), List.filled(4, rock()) + arms + bends, [], networks)
}

test "a box that cuts a network is refused, naming the first such network and the grid's cell" {
  networks = [network(["river"])] + corridors()
  grid = two_us(networks)
  expect refusal(() => grid.crop(at(0, 1), at(3, 1)))
    == "{at(3, 1)} can't reach the first cell on the network of river"
  expect refusal(() => grid.crop(at(0, 1), at(2, 1)))
    == "{at(1, 1)} can't reach the first cell on the network of corridor"
  expect grid.crop(at(1, 1), at(2, 1)).networks() == networks
  expect two_us([]).crop(at(0, 1), at(3, 1)).placements() == grid.placements()[4..8]
}

test "a crop keeps a network that has no cell in its box, and a repaint has to join it" {
  networks = [network(["river"])] + corridors()
  crop = two_us(networks).crop(at(0, 0), at(1, 0))
  expect crop.networks() == networks

  apart = [pin(0, 0, "river end"), pin(1, 0, "river end")]
  expect run(Search.repaint(crop, crop.shape().cells(), apart), 1) is :contradiction
}

// Returns a cell of the grid, or now and then one that's just outside it.
fn random_corner(edit rng: random.Rng, case: Case) -> Cell {
  cell = case.cells()[rng.below(case.cells().size)]
  if rng.chance(0.5) { cell.beside(Side.all[rng.below(6)]) } else { cell }
}

test "a crop is the model's, and is refused just if its box is empty or cuts a network" {
  set_time_limit(120s)
  var cropped = 0, empty = 0, cut = 0
  for seed in 0..1000 {
    var case = network_case(seed), rng = random.new(seed)
    :filled(filled) = run(start(case), seed) else continue

    // After a repaint, some cells are pinned, some were picked and some were left alone.
    grid = fill(Search.repaint(filled, case.cells().filter(_ => rng.chance(0.5))), seed)
    for _ in 0..30 {
      (a, b) = (random_corner(edit rng, case), random_corner(edit rng, case))
      placed = case.cells_in(a, b).map(cell => copy (grid.get(cell) else panic("no such cell")))
      match case.cropped(a, b) {
        none => {
          expect grid.crop(a, b) fails :box_outside_grid
          empty += 1
        }
        some(expected) if expected.accepts(placed) => {
          crop = grid.crop(a, b)
          expect crop.shape() == shape_of(expected)
          expect crop.placements() == placed and crop.pins() == expected.pins
          expect crop.networks() == grid.networks()
          expect expected.accepts(fill(Search.repaint(crop, expected.cells()), seed).placements())
          cropped += 1
        }
        else => {
          expect grid.crop(a, b) fails :not_joined(_, _)
          cut += 1
        }
      }
    }
  }

  expect cropped > 1000 and empty > 50 and cut > 50
}
