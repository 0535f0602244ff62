import collapse { Cell, Grid, Order, Pin, Placement, Rotation, Search, Side, Tile, Tileset }
import random
import ./model { Case }
import ./support/maps { shape_of, start }
import ./support/runs { count_steps, fill, placements_of, run, run_in_slices }

fn random_tile(
  edit rng: random.Rng,
  name: Str,
  is_solid: Bool,
  has_arrows: Bool,
  label_count: Size = 3,
) -> Tile {
  labels = List.filled_by(6, _ => "{rng.below(label_count)}")
  var arrows = Map<Side, Side>()
  for side in Side.all {
    if has_arrows and labels[Int(side)] == "0" { arrows[side] = Side.all[rng.below(6)] }
  }

  Tile {
    name,
    north: labels[0],
    east: labels[1],
    south: labels[2],
    west: labels[3],
    up: labels[4],
    down: labels[5],
    arrows,
    weight: F64(rng.below(8)),
    rotations: rng.sample(
      if is_solid { Rotation.all() } else { Rotation.quarter_turns() },
      rng.between(1, 2),
    ),
  }
}

// The sizes are chosen so that about half of the cases can be filled.
fn random_case(seed: Int) -> Case {
  var rng = random.new(seed)
  is_solid = rng.chance(0.4)
  has_arrows = rng.chance(0.25)
  tiles = List.filled_by(
    rng.between(3, 9),
    number => random_tile(edit rng, "t{number}", is_solid, has_arrows),
  )
  var case = if is_solid {
    Case { tiles, width: rng.between(1, 3), height: 2, layers: rng.between(2, 3) }
  } else {
    Case { tiles, width: rng.between(1, 3), height: rng.between(2, 4) }
  }

  for cell in rng.sample(case.cells().first_items(6), rng.below(3)) {
    tile = case.tiles[rng.below(case.tiles.size)]
    case.pins.push(Pin {
      cell,
      placement: Placement { tile: tile.name, rotation: tile.rotations[0] },
    })
  }

  case
}

test "a grid is filled correctly if it can be, and otherwise there's a contradiction" {
  set_time_limit(120s)
  order = each(Order.all)
  var filled = 0, hidden_contradictions = 0
  for seed in 0..6000 {
    case = random_case(seed)
    match run(start(case, order), seed) {
      :filled(grid) => {
        expect case.accepts(grid.placements())
        filled += 1
      }
      :contradiction => {
        expect not case.can_be_filled()
        if run(start(case), seed, 1) is :paused(_) { hidden_contradictions += 1 }
      }
      :paused(_) => panic("case {seed} is too small to take so long")
    }
  }

  // The test would show little if no contradiction took any guessing to find.
  expect filled > 2000
  expect hidden_contradictions > 20
}

// A cell's choices take a word for every 64 turned tiles, and these cases need two or three. Each
// tile has one rotation, since a tile and its half turn would fill any flat grid.
fn wide_case(seed: Int) -> Case {
  var rng = random.new(seed)
  count = rng.between(65, 150)
  tiles = List.filled_by(count, number => {
    tile = random_tile(edit rng, "t{number}", false, true, count / 2)
    Tile { ..tile, rotations: tile.rotations[..1] }
  })

  Case { tiles, width: 3, height: rng.between(2, 3) }
}

test "that's also so with more turned tiles than a word has bits" {
  set_time_limit(120s)
  var filled = 0, contradictions = 0
  for seed in 0..40 {
    case = wide_case(seed)
    can_be_filled = case.can_be_filled()
    if can_be_filled { filled += 1 } else { contradictions += 1 }
    for order in Order.all {
      match run(start(case, order), seed) {
        :filled(grid) => expect can_be_filled and case.accepts(grid.placements())
        :contradiction => expect not can_be_filled
        :paused(_) => panic("case {seed} is too small to take so long")
      }
    }
  }

  expect filled > 5 and contradictions > 5
}

// Scatters the tiles over three words, among copies of them. That can't change whether the case can
// be filled, so brute force only has to try the original. In a flat grid nothing touches a tile's
// top, so there each copy has a label of its own.
fn with_copies(case: Case, seed: Int) -> Case {
  var tiles = copy case.tiles
  while tiles.sum(tile => tile.rotations.size) <= 150 {
    tile = case.tiles[tiles.size % case.tiles.size]
    name = "copy {tiles.size}"
    tiles.push(Tile { ..tile, name, up: if case.layers == 1 { name } else { tile.up } })
  }

  var rng = random.new(seed)
  rng.shuffle(edit tiles)
  Case { ..case, tiles }
}

// Leaves the copies for pins alone, so that brute force needn't try each of them.
fn picking_originals(case: Case) -> Case {
  tiles = case.tiles.map(tile => {
    Tile { ..tile, weight: if tile.name.starts_with("copy") { 0.0 } else { tile.weight } }
  })

  Case { ..case, tiles }
}

test "copies of the tiles make no difference, even where the search has to back up" {
  set_time_limit(120s)
  order = each(Order.all)
  var backed_up = 0, hidden_contradictions = 0
  for seed in 0..1500 {
    case = random_case(seed)
    wide = with_copies(case, seed)
    search = start(wide, order)

    // A copy may cost a guess in each cell, but doesn't multiply the arrangements to try.
    match run(search, seed, 2 * case.cells().size * count_steps(start(case, order), seed)) {
      :filled(grid) => {
        expect wide.accepts(grid.placements())
        if run(search, seed, case.cells().size + 1) is :paused(_) { backed_up += 1 }
      }
      :contradiction => {
        expect not case.can_be_filled()
        if run(search, seed, 1) is :paused(_) { hidden_contradictions += 1 }
      }
      :paused(_) => panic("case {seed} takes far longer with copies")
    }
  }

  expect backed_up > 10 and hidden_contradictions > 5
}

test "pausing makes no difference to the outcome" (seed: Int) {
  search = start(random_case(seed))
  expect placements_of(run_in_slices(search, seed, each(1, 3))) == placements_of(run(search, seed))
}

// Pins up to two cells. One that has to stay as it is can only be pinned to what it holds.
fn random_pins(edit rng: random.Rng, case: Case, fixed: [Pin]) -> List<Pin> {
  rng.sample(case.cells(), rng.below(3)).map(cell => {
    tile = case.tiles[rng.below(case.tiles.size)]
    fixed.first_where(pin => pin.cell == cell)
      else Pin { cell, placement: Placement { tile: tile.name, rotation: tile.rotations[0] } }
  })
}

test "a repaint is like a fill in which every cell outside the area is pinned" (seed: Int) {
  _ = check_repaints(random_case(seed), seed, each(Order.all))
}

test "that's so in many small cases, with new pins that may not fit, and with many tiles" {
  set_time_limit(120s)
  order = each(Order.all)
  is_wide = each(false, true)
  var filled = 0, contradictions = 0
  for seed in 0..200 {
    case = if is_wide { with_copies(random_case(seed), seed) } else { random_case(seed) }
    for is_filled in check_repaints(case, seed, order) {
      if is_filled { filled += 1 } else { contradictions += 1 }
    }
  }

  expect filled > 200 and contradictions > 40
}

// Fills a case if it can, and then repaints it a few times. Returns whether each repaint was
// filled.
fn check_repaints(take case: Case, seed: Int, order: Order) -> List<Bool> {
  :filled(first) = run(start(case), seed) else return []
  var rng = random.new(seed), grid = first, verdicts = List<Bool>()
  for round in 0..4 {
    area = case.cells().filter(_ => rng.chance(0.7))
    var expected = copy case
    for at, cell in case.cells() {
      if not area.has(cell) {
        expected.pins.push(Pin { cell, placement: grid.placements()[at] })
      }
    }

    pins = if round == 0 { [] } else { random_pins(edit rng, case, expected.pins) }
    expected.pins.extend(pins)
    outcome = run(Search.repaint(grid, area, pins, order), round)
    verdicts.push(outcome is :filled(_))
    match outcome {
      :filled(repainted) => {
        expect expected.accepts(repainted.placements())
        grid = repainted
        case.pins.extend(pins)
        expect grid.pins()
          == case.cells().filter_map(cell => case.pins.first_where(pin => pin.cell == cell))
      }
      :contradiction =>
        expect not pins.is_empty() and not picking_originals(expected).can_be_filled()
      :paused(_) => panic("case {seed} is too small to take so long")
    }
  }

  verdicts
}

test "each step settles the cell that the order asks for, with one random number" {
  set_time_limit(120s)
  order = each(Order.all)
  is_repaint = each(false, true)
  var guesses = 0
  for seed in 0..300 {
    case = random_case(seed)
    :filled(grid) = run(start(case), seed) else continue
    search = if is_repaint {
      Search.repaint(grid, case.cells(), order: order)
    } else {
      start(case, order)
    }

    guesses += check_steps(case, search, order, seed)
  }

  expect guesses > 200
}

// Follows a search until it ends or meets a dead end, and returns how many guesses it made.
fn check_steps(take case: Case, take search: Search, order: Order, seed: Int) -> Size {
  var rng = random.new(seed), drawn = 0
  for guesses in 0..=case.cells().size {
    choices = case.choices()
    if choices.any(options => options.is_empty()) { return guesses }
    outcome = search.run(1, () => {
      drawn += 1
      rng.next()
    })

    counts = choices.map(options => options.size)
    open = counts.filter(count => count > 1)
    if open.is_empty() {
      expect placements_of(outcome) == choices.map(options => options[0]) and drawn == guesses
      return guesses
    }

    next =
      counts.find_where(count => count == if order is :sweep { open.first() } else { open.min() })
    :paused(paused) = outcome else panic("case {seed} has a guess left to make")
    expect drawn == guesses + 1
    for at, cell in case.cells() {
      if at == next {
        placement = paused.get(cell) else panic("case {seed} should have settled {cell}")
        expect choices[at].has(placement)
        case.pins.push(Pin { cell, placement })
      } else {
        expect paused.get(cell) == if counts[at] == 1 { choices[at].first() } else { none }
      }
    }

    search = paused
  }

  panic("case {seed} has more guesses than cells")
}

// Has one or two networks, which may share a label. Brute force has to try every arrangement before
// it can say that none is joined, so the grid is cut down to nine cells.
fn network_case(seed: Int) -> Case {
  var rng = random.new(seed), case = random_case(seed)
  while case.cells().size > 9 {
    if case.layers > 2 {
      case.layers -= 1
    } else if case.height > 3 {
      case.height -= 1
    } else {
      case.width -= 1
    }
  }

  cells = case.cells()
  case.pins.retain(pin => cells.has(pin.cell))
  labels = Set.of(case.tiles.flat_map(tile => [tile.north, tile.east, tile.up])).keys()
  networks = List.filled_by(rng.between(1, 2), _ => {
    Set.of(List.filled_by(rng.between(1, 2), _ => labels[rng.below(labels.size)]))
  })

  Case { ..case, networks }
}

test "with networks too, there's a contradiction just if brute force finds no arrangement" {
  set_time_limit(120s)
  order = each(Order.all)
  var filled = 0, ruled_out_by_networks = 0
  for seed in 0..2000 {
    case = network_case(seed)
    match run(start(case, order), seed) {
      :filled(grid) => {
        expect case.accepts(grid.placements())
        filled += 1
      }
      :contradiction => {
        expect not case.can_be_filled()
        if run(start(Case { ..case, networks: [] }), seed) is :filled(_) {
          ruled_out_by_networks += 1
        }
      }
      :paused(_) => panic("case {seed} is too small to take so long")
    }
  }

  expect filled > 300 and ruled_out_by_networks > 100
}

test "a repaint keeps a grid's networks joined, if it can" {
  set_time_limit(120s)
  order = each(Order.all)
  var filled = 0, contradictions = 0
  for seed in 0..400 {
    for is_filled in check_repaints(network_case(seed), seed, order) {
      if is_filled { filled += 1 } else { contradictions += 1 }
    }
  }

  expect filled > 200 and contradictions > 40
}

test "an old map loads with networks just if they're joined, and is mended just if it can be" {
  set_time_limit(120s)
  order = each(Order.all)
  var mended = 0, contradictions = 0
  for seed in 0..600 {
    var case = network_case(seed), rng = random.new(seed)
    :filled(grid) = run(start(Case { ..case, networks: [] }), seed) else continue
    (tileset, placed) = (Tileset(case.tiles), grid.placements())
    was_joined = case.accepts(placed)
    if was_joined {
      expect Grid.of(tileset, grid.shape(), placed, [], case.networks).placements() == placed
    } else {
      expect Grid.of(tileset, grid.shape(), placed, [], case.networks) fails :not_joined(_, _)
    }

    area = case.cells().filter(_ => rng.chance(0.7))
    for at, cell in case.cells() {
      if not area.has(cell) { case.pins.push(Pin { cell, placement: placed[at] }) }
    }

    match run(Search.repaint(grid, area, [], order, case.networks), seed) {
      :filled(repainted) => {
        expect case.accepts(repainted.placements())
        if not was_joined { mended += 1 }
      }
      :contradiction => {
        expect not case.can_be_filled()
        contradictions += 1
      }
      :paused(_) => panic("case {seed} is too small to take so long")
    }
  }

  expect mended > 10 and contradictions > 40
}

// Returns a cell of the grid, or now and then one that's just outside it.
fn random_corner(edit rng: random.Rng, case: Case) -> Cell {
  cell = case.cells()[rng.below(case.cells().size)]
  if rng.chance(0.5) { cell.beside(Side.all[rng.below(6)]) } else { cell }
}

test "a crop is the model's, and is refused just if its box is empty or cuts a network" {
  set_time_limit(120s)
  var cropped = 0, empty = 0, cut = 0
  for seed in 0..1000 {
    var case = network_case(seed), rng = random.new(seed)
    :filled(filled) = run(start(case), seed) else continue

    // After a repaint, some cells are pinned, some were picked and some were left alone.
    grid = fill(Search.repaint(filled, case.cells().filter(_ => rng.chance(0.5))), seed)
    for _ in 0..30 {
      (a, b) = (random_corner(edit rng, case), random_corner(edit rng, case))
      placed = case.cells_in(a, b).map(cell => copy (grid.get(cell) else panic("no such cell")))
      match case.cropped(a, b) {
        none => {
          expect grid.crop(a, b) fails :box_outside_grid
          empty += 1
        }
        some(expected) if expected.accepts(placed) => {
          crop = grid.crop(a, b)
          expect crop.shape() == shape_of(expected)
          expect crop.placements() == placed and crop.pins() == expected.pins
          expect crop.networks() == grid.networks()
          expect expected.accepts(fill(Search.repaint(crop, expected.cells()), seed).placements())
          cropped += 1
        }
        else => {
          expect grid.crop(a, b) fails :not_joined(_, _)
          cut += 1
        }
      }
    }
  }

  expect cropped > 1000 and empty > 50 and cut > 50
}
