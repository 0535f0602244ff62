import collapse { Order, Outcome, Pin, Placement, Rotation, Search, Shape, Side, Tile, Tileset }
import random
import ./helpers { fill, run, run_in_slices }
import ./model { Case }

fn random_tile(edit rng: random.Rng, name: Str, is_solid: Bool, has_arrows: Bool) -> Tile {
  labels = List.filled_by(6, _ => "{rng.below(3)}")
  var arrows = Map<Side, Side>()
  for side in Side.all {
    if has_arrows and labels[Int(side)] == "0" { arrows[side] = Side.all[rng.below(6)] }
  }

  Tile {
    name,
    north: labels[0],
    east: labels[1],
    south: labels[2],
    west: labels[3],
    up: labels[4],
    down: labels[5],
    arrows,
    weight: F64(rng.below(8)),
    rotations: rng.sample(
      if is_solid { Rotation.all() } else { Rotation.quarter_turns() },
      rng.between(1, 2),
    ),
  }
}

// The sizes are chosen so that about half of the cases can be filled.
fn random_case(seed: Int) -> Case {
  var rng = random.new(seed)
  is_solid = rng.chance(0.4)
  has_arrows = rng.chance(0.25)
  tiles = List.filled_by(
    rng.between(3, 9),
    number => random_tile(edit rng, "t{number}", is_solid, has_arrows),
  )
  var case = if is_solid {
    Case { tiles, width: rng.between(1, 3), height: 2, layers: rng.between(2, 3) }
  } else {
    Case { tiles, width: rng.between(1, 3), height: rng.between(2, 4) }
  }

  for cell in rng.sample(case.cells().first_items(6), rng.below(3)) {
    tile = case.tiles[rng.below(case.tiles.size)]
    case.pins.push(Pin {
      cell,
      placement: Placement { tile: tile.name, rotation: tile.rotations[0] },
    })
  }

  case
}

fn start(case: Case, order: Order = :most_constrained) -> Search {
  Search(Tileset(case.tiles), Shape(case.width, case.height, case.layers), case.pins, order)
}

test "a grid is filled correctly if it can be, and otherwise there's a contradiction" {
  set_time_limit(120s)
  order = each(Order.all)
  var filled = 0, hidden_contradictions = 0
  for seed in 0..6000 {
    case = random_case(seed)
    match run(start(case, order), seed) {
      :filled(grid) => {
        expect case.accepts(grid.placements())
        filled += 1
      }
      :contradiction => {
        expect not case.can_be_filled()
        if run(start(case), seed, 1) is :paused(_) { hidden_contradictions += 1 }
      }
      :paused(_) => panic("case {seed} is too small to take so long")
    }
  }

  // The test would show little if no contradiction took any guessing to find.
  expect filled > 2000
  expect hidden_contradictions > 20
}

fn placements(outcome: Outcome) -> List<Placement>? {
  if outcome is :filled(grid) { grid.placements() } else { none }
}

test "pausing makes no difference to the outcome" (seed: Int) {
  search = start(random_case(seed))
  expect placements(run_in_slices(search, seed, each(1, 3))) == placements(run(search, seed))
}

test "a repaint is like a fill in which every cell outside the area is pinned" (seed: Int) {
  case = random_case(seed)
  :filled(first) = run(start(case), seed) else return
  var rng = random.new(seed), grid = first
  for round in 0..3 {
    area = case.cells().filter(_ => rng.chance(0.7))
    var expected = copy case
    for at, cell in case.cells() {
      if not area.has(cell) {
        expected.pins.push(Pin { cell, placement: grid.placements()[at] })
      }
    }

    grid = fill(Search.repaint(grid, area), round)
    expect expected.accepts(grid.placements())
  }
}
