import collapse { Cell, Grid, Network, Order, Pin, Search, Shape, Tileset }
import ./model { Case }
import ./support/drawn_cases { network_case }
import ./support/dungeon { broken_row, corridors, dungeon, end, network, rock }
import ./support/maps { start }
import ./support/pins { facing, pin }
import ./support/runs { fill, run }

fn ends_only(width: Int, order: Order, networks: [Network]) -> Search {
  tiles = dungeon().filter(tile => tile.name == "corridor end")
  Search(Tileset(tiles), Shape(width, 1), [], order, networks)
}

test "one end is joined, two have to face each other, and three can't be" {
  (order, seed) = (each(Order.all), each(1..=20))
  expect run(ends_only(1, order, corridors()), seed) is :filled(_)
  expect fill(ends_only(2, order, corridors()), seed).placements() == [end(:east), end(:west)]
  expect run(ends_only(3, order, corridors()), seed) is :contradiction
  expect run(ends_only(3, order, []), seed) is :filled(_)
}

test "beside an end that leads off the grid, there's only rock" {
  pins = [pin(0, 0, "corridor end")]
  search = Search(Tileset(dungeon()), Shape(2, 1), pins, each(Order.all), corridors())
  expect fill(search, each(1..=20)).placements()[1].tile == "rock"
}

const middle: List<Cell> = [Cell { x: 1, y: 0 }, Cell { x: 2, y: 0 }, Cell { x: 3, y: 0 }]

fn runs_east_and_west(grid: Grid) -> Bool {
  through = ["corridor straight", "corridor fork"].flat_map(tile => {
    [facing(tile, :east), facing(tile, :west)]
  })

  middle.all(cell => grid.get(cell) is some(placement) and through.has(placement))
}

fn old_map() -> Grid { Grid.of(Tileset(dungeon()), Shape(5, 1), broken_row()) }

test "a repaint can add a network, and mend it if the area has room" {
  (order, seed) = (each(Order.all), each(1..=20))
  first = old_map()
  expect run(Search.repaint(first, middle[1..2], [], order, corridors()), seed) is :contradiction

  mended = fill(Search.repaint(first, middle, [], order, corridors()), seed)
  expect runs_east_and_west(mended)
  expect mended.networks() == corridors() and first.networks().is_empty()
}

test "a grid keeps its networks through saving, loading and repainting" {
  (order, seed) = (each(Order.all), each(1..=20))
  saved = fill(Search.repaint(old_map(), middle, [], order, corridors()), seed)
  loaded =
    Grid.of(Tileset(dungeon()), saved.shape(), saved.placements(), saved.pins(), saved.networks())
  repainted = fill(Search.repaint(loaded, middle, order: order), seed)
  expect runs_east_and_west(repainted) and repainted.networks() == corridors()

  block = Pin { cell: middle[1], placement: rock() }
  expect run(Search.repaint(loaded, middle, [block], order), seed) is :contradiction

  again = Search.repaint(loaded, middle, [], order, [network(["corridor", "corridor"])])
  expect fill(again, seed).networks() == corridors()
  expect Search.repaint(loaded, middle, [], order, [network(["coridor"])]) fails :unknown_label(
    "coridor"
  )
  expect Search.repaint(loaded, middle, [], order, [network([])]) fails :empty_network
}

test "a fill refuses a network that has no labels, or one that no tile has" {
  expect ends_only(1, :sweep, [network(["coridor"])]) fails :unknown_label("coridor")
  expect ends_only(1, :sweep, [network([])]) fails :empty_network
}

test "with networks too, there's a contradiction just if brute force finds no arrangement" {
  set_time_limit(120s)
  order = each(Order.all)
  var filled = 0, ruled_out_by_networks = 0
  for seed in 0..2000 {
    case = network_case(seed)
    match run(start(case, order), seed) {
      :filled(grid) => {
        expect case.accepts(grid.placements())
        filled += 1
      }
      :contradiction => {
        expect not case.can_be_filled()
        if run(start(Case { ..case, networks: [] }), seed) is :filled(_) {
          ruled_out_by_networks += 1
        }
      }
      :paused(_) => panic("case {seed} is too small to take so long")
    }
  }

  expect filled > 300 and ruled_out_by_networks > 100
}
