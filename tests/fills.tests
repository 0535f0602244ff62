// Fills without networks: each ends in a right grid, or a contradiction if there is none.

import collapse { Cell, Order, Search, Shape, Tile, Tileset }
import ./support/drawn_cases { random_case, wide_case, with_copies }
import ./support/jigsaw { in_place, tile_for }
import ./support/maps { start }
import ./support/pins { pin }
import ./support/runs { count_steps, fill, run }
import ./support/tilesets { roads }

test "layers stack by their up and down labels" {
  tower = Tileset([
    Tile { name: "roof", down: "beam", up: "sky" },
    Tile { name: "wall", down: "sill", up: "beam" },
    Tile { name: "base", down: "rock", up: "sill" },
  ])

  grid = fill(Search(tower, Shape(1, 1, 3)), 1)
  expect grid.placements().map(placement => placement.tile) == ["base", "wall", "roof"]
  expect grid.get(Cell { x: 0, y: 0, z: 2 })?.tile == "roof"
  expect grid.get(Cell { x: 0, y: 0, z: 3 }) is none
  expect run(Search(tower, Shape(1, 1, 4)), 1) is :contradiction
}

test "a grid can't be filled without a tile to pick" {
  expect run(Search(Tileset([]), Shape(1, 1)), 1) is :contradiction
  statue = Tileset([Tile { name: "statue", weight: 0.0 }])
  expect run(Search(statue, Shape(2, 1), [pin(0, 0, "statue")]), 1) is :contradiction
  expect run(Search(statue, Shape(1, 1), [pin(0, 0, "statue")]), 1) is :filled(_)
}

test "one step solves a jigsaw, or rules it out if a tile is pinned in the wrong cell" {
  shape = Shape(30, 30)
  tileset = Tileset(shape.cells().map(tile_for))
  (order, seed) = (each(Order.all), each(1..=20))
  expect fill(Search(tileset, shape, [], order), seed, steps: 1).placements()
    == shape.cells().map(cell => in_place(cell).placement)
  expect run(Search(tileset, shape, [pin(0, 0, "1,0")], order), seed, steps: 1) is :contradiction
}

test "numbers that aren't random at all still fill a grid" {
  number = each(u64(0), u64.max_value())
  expect Search(roads(), Shape(8, 8)).run(1000, () => number) is :filled(_)
}

test "a grid is filled correctly if it can be, and otherwise there's a contradiction" {
  set_time_limit(120s)
  order = each(Order.all)
  var filled = 0, hidden_contradictions = 0
  for seed in 0..6000 {
    case = random_case(seed)
    match run(start(case, order), seed) {
      :filled(grid) => {
        expect case.accepts(grid.placements())
        filled += 1
      }
      :contradiction => {
        expect not case.can_be_filled()
        if run(start(case), seed, 1) is :paused(_) { hidden_contradictions += 1 }
      }
      :paused(_) => panic("case {seed} is too small to take so long")
    }
  }

  // The test would show little if no contradiction took any guessing to find.
  expect filled > 2000
  expect hidden_contradictions > 20
}

test "a fill agrees with brute force when there are more turned tiles than a word has bits" {
  set_time_limit(120s)
  var filled = 0, contradictions = 0
  for seed in 0..40 {
    case = wide_case(seed)
    can_be_filled = case.can_be_filled()
    if can_be_filled { filled += 1 } else { contradictions += 1 }
    for order in Order.all {
      match run(start(case, order), seed) {
        :filled(grid) => expect can_be_filled and case.accepts(grid.placements())
        :contradiction => expect not can_be_filled
        :paused(_) => panic("case {seed} is too small to take so long")
      }
    }
  }

  expect filled > 5 and contradictions > 5
}

test "copies of the tiles make no difference, even where the search has to back up" {
  set_time_limit(120s)
  order = each(Order.all)
  var backed_up = 0, hidden_contradictions = 0
  for seed in 0..1500 {
    case = random_case(seed)
    wide = with_copies(case, seed)
    search = start(wide, order)

    // A copy may cost a guess in each cell, but doesn't multiply the arrangements to try.
    match run(search, seed, 2 * case.cells().size * count_steps(start(case, order), seed)) {
      :filled(grid) => {
        expect wide.accepts(grid.placements())
        if run(search, seed, case.cells().size + 1) is :paused(_) { backed_up += 1 }
      }
      :contradiction => {
        expect not case.can_be_filled()
        if run(search, seed, 1) is :paused(_) { hidden_contradictions += 1 }
      }
      :paused(_) => panic("case {seed} takes far longer with copies")
    }
  }

  expect backed_up > 10 and hidden_contradictions > 5
}
