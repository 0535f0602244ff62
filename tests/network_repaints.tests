// Repaints that keep a grid's networks, or add them.

import collapse { Cell, Grid, Order, Pin, Search, Shape, Tileset }
import random
import ./model { Case }
import ./repaint { check_repaints }
import ./support/drawn_cases { network_case }
import ./support/dungeon { broken_row, corridors, dungeon, network, rock }
import ./support/maps { checked_fill, level, start }
import ./support/pins { facing }
import ./support/runs { fill, run }

const middle: List<Cell> = [Cell { x: 1, y: 0 }, Cell { x: 2, y: 0 }, Cell { x: 3, y: 0 }]

fn runs_east_and_west(grid: Grid) -> Bool {
  through = ["corridor straight", "corridor fork"].flat_map(tile => {
    [facing(tile, :east), facing(tile, :west)]
  })

  middle.all(cell => grid.get(cell) is some(placement) and through.has(placement))
}

fn old_map() -> Grid { Grid.of(Tileset(dungeon()), Shape(5, 1), broken_row()) }

test "a repaint can add a network, and mend it if the area has room" {
  (order, seed) = (each(Order.all), each(1..=20))
  first = old_map()
  expect run(Search.repaint(first, middle[1..2], [], order, corridors()), seed) is :contradiction

  mended = fill(Search.repaint(first, middle, [], order, corridors()), seed)
  expect runs_east_and_west(mended)
  expect mended.networks() == corridors() and first.networks().is_empty()
}

test "a grid keeps its networks through saving, loading and repainting" {
  (order, seed) = (each(Order.all), each(1..=20))
  saved = fill(Search.repaint(old_map(), middle, [], order, corridors()), seed)
  loaded =
    Grid.of(Tileset(dungeon()), saved.shape(), saved.placements(), saved.pins(), saved.networks())
  repainted = fill(Search.repaint(loaded, middle, order: order), seed)
  expect runs_east_and_west(repainted) and repainted.networks() == corridors()

  block = Pin { cell: middle[1], placement: rock() }
  expect run(Search.repaint(loaded, middle, [block], order), seed) is :contradiction

  again = Search.repaint(loaded, middle, [], order, [network(["corridor", "corridor"])])
  expect fill(again, seed).networks() == corridors()
  expect Search.repaint(loaded, middle, [], order, [network(["coridor"])]) fails :unknown_label(
    "coridor"
  )
  expect Search.repaint(loaded, middle, [], order, [network([])]) fails :empty_network
}

test "a repaint never cuts a corridor that runs through its area" {
  (case, order, seed) = (level(30), each(Order.all), each(1..=20))
  before = checked_fill(case, order, seed)
  area = before.shape().cells_between(Cell { x: 10, y: 0 }, Cell { x: 13, y: 29 })
  after = fill(Search.repaint(before, area, order: order), seed + 1)
  expect case.accepts(after.placements()) and after.placements() != before.placements()
}

test "an old map loads with networks just if they're joined, and is mended just if it can be" {
  set_time_limit(120s)
  order = each(Order.all)
  var mended = 0, contradictions = 0
  for seed in 0..600 {
    var case = network_case(seed), rng = random.new(seed)
    :filled(grid) = run(start(Case { ..case, networks: [] }), seed) else continue
    (tileset, placed) = (Tileset(case.tiles), grid.placements())
    was_joined = case.accepts(placed)
    if was_joined {
      expect Grid.of(tileset, grid.shape(), placed, [], case.networks).placements() == placed
    } else {
      expect Grid.of(tileset, grid.shape(), placed, [], case.networks) fails :not_joined(_, _)
    }

    area = case.cells().filter(_ => rng.chance(0.7))
    for at, cell in case.cells() {
      if not area.has(cell) { case.pins.push(Pin { cell, placement: placed[at] }) }
    }

    match run(Search.repaint(grid, area, [], order, case.networks), seed) {
      :filled(repainted) => {
        expect case.accepts(repainted.placements())
        if not was_joined { mended += 1 }
      }
      :contradiction => {
        expect not case.can_be_filled()
        contradictions += 1
      }
      :paused(_) => panic("case {seed} is too small to take so long")
    }
  }

  expect mended > 10 and contradictions > 40
}

test "a repaint keeps a grid's networks joined, if it can" {
  set_time_limit(120s)
  order = each(Order.all)
  var filled = 0, contradictions = 0
  for seed in 0..400 {
    for is_filled in check_repaints(network_case(seed), seed, order) {
      if is_filled { filled += 1 } else { contradictions += 1 }
    }
  }

  expect filled > 200 and contradictions > 40
}
