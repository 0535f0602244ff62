// Repaints of an area. Those that are about networks are in network_repaints.tests.

import collapse { Cell, Grid, Order, Pin, Placement, Search, Shape, Tile, Tileset }
import random
import ./model { Case }
import ./support/drawn_cases { random_case, with_copies }
import ./support/maps { start }
import ./support/pins { at, pin }
import ./support/runs { fill, fill_with, run, spelling }
import ./support/tilesets { square }

// Returns a row that reads "abaa", in which the b is pinned.
fn row() -> Grid {
  tileset =
    Tileset([square("a", "...."), square("b", "...."), Tile { ..square("x", "xxxx"), weight: 0.0 }])
  fill_with(Search(tileset, Shape(4, 1), [pin(1, 0, "b")]), 0)
}

fn columns(xs: [Int]) -> List<Cell> { xs.map(x => Cell { x, y: 0 }) }

test "a repaint changes its area, apart from pinned cells, however often it's done" {
  second = fill_with(Search.repaint(row(), columns([3, 3])), u64.max_value())
  expect spelling(second) == "abab"
  third = fill_with(Search.repaint(second, columns([0, 1])), u64.max_value())
  expect spelling(third) == "bbab"
  expect spelling(fill_with(Search.repaint(third, third.shape().cells()), 0)) == "abaa"
  expect spelling(fill(Search.repaint(third, []), 1)) == "bbab"
}

test "pins that are added in a repaint last through later ones" {
  second = fill_with(Search.repaint(row(), columns([2]), [pin(2, 0, "b"), pin(0, 0, "a")]), 0)
  everything = Search.repaint(second, second.shape().cells())
  expect spelling(fill_with(everything, 0)) == "abba"
  expect spelling(fill_with(everything, u64.max_value())) == "abbb"
}

test "a new pin that doesn't fit the surroundings is a contradiction" {
  expect run(Search.repaint(row(), columns([3]), [pin(3, 0, "x")]), 1) is :contradiction
}

test "a repaint of a door of weight 0 is a contradiction, unless the door is pinned" {
  tileset = Tileset([
    Tile { name: "corridor", north: "c", south: "c" },
    Tile { name: "hall", north: "h", south: "h" },
    Tile { name: "door", north: "c", south: "h", weight: 0.0 },
  ])

  column = ["corridor", "door", "hall"].map(tile => Placement { tile })
  grid = Grid.of(tileset, Shape(1, 3), column)
  (order, seed) = (each(Order.all), each(1..=20))
  expect run(Search.repaint(grid, [at(0, 1)], [], order), seed) is :contradiction

  repainted = fill(Search.repaint(grid, [at(0, 1)], [pin(0, 1, "door")], order), seed)
  expect repainted.placements() == column and repainted.pins() == [pin(0, 1, "door")]
}

test "a repaint can't reach outside the grid, or pin over a cell that has to stay" {
  expect Search.repaint(row(), columns([4])) fails :outside_grid(Cell { x: 4, .. })
  expect Search.repaint(row(), columns([1]), [pin(1, 0, "a")]) fails :already_fixed(_)
  expect Search.repaint(row(), columns([1]), [pin(0, 0, "b")]) fails :already_fixed(_)
}

test "a repaint is like a fill in which every cell outside the area is pinned" (seed: Int) {
  _ = check_repaints(random_case(seed), seed, each(Order.all))
}

test "repaints agree with brute force, with new pins that may not fit, and with many tiles" {
  set_time_limit(120s)
  order = each(Order.all)
  is_wide = each(false, true)
  var filled = 0, contradictions = 0
  for seed in 0..200 {
    case = if is_wide { with_copies(random_case(seed), seed) } else { random_case(seed) }
    for is_filled in check_repaints(case, seed, order) {
      if is_filled { filled += 1 } else { contradictions += 1 }
    }
  }

  expect filled > 200 and contradictions > 40
}

// Fills a case if it can, and then repaints it a few times. Returns whether each repaint was
// filled.
pub fn check_repaints(take case: Case, seed: Int, order: Order) -> List<Bool> {
  :filled(first) = run(start(case), seed) else return []
  var rng = random.new(seed), grid = first, verdicts = List<Bool>()
  for round in 0..4 {
    area = case.cells().filter(_ => rng.chance(0.7))
    var expected = copy case
    for at, cell in case.cells() {
      if not area.has(cell) {
        expected.pins.push(Pin { cell, placement: grid.placements()[at] })
      }
    }

    pins = if round == 0 { [] } else { random_pins(edit rng, case, expected.pins) }
    expected.pins.extend(pins)
    outcome = run(Search.repaint(grid, area, pins, order), round)
    verdicts.push(outcome is :filled(_))
    match outcome {
      :filled(repainted) => {
        expect expected.accepts(repainted.placements())
        grid = repainted
        case.pins.extend(pins)
        expect grid.pins()
          == case.cells().filter_map(cell => case.pins.first_where(pin => pin.cell == cell))
      }
      :contradiction =>
        expect not pins.is_empty() and not picking_originals(expected).can_be_filled()
      :paused(_) => panic("case {seed} is too small to take so long")
    }
  }

  verdicts
}

// Pins up to two cells. One that has to stay as it is can only be pinned to what it holds.
fn random_pins(edit rng: random.Rng, case: Case, fixed: [Pin]) -> List<Pin> {
  rng.sample(case.cells(), rng.below(3)).map(cell => {
    tile = case.tiles[rng.below(case.tiles.size)]
    fixed.first_where(pin => pin.cell == cell)
      else Pin { cell, placement: Placement { tile: tile.name, rotation: tile.rotations[0] } }
  })
}

// Leaves the copies for pins alone, so that brute force needn't try each of them.
fn picking_originals(case: Case) -> Case {
  tiles = case.tiles.map(tile => {
    Tile { ..tile, weight: if tile.name.starts_with("copy") { 0.0 } else { tile.weight } }
  })

  Case { ..case, tiles }
}
