// Which cell a search settles next.

import collapse { Order, Pin, Search, Shape }
import random
import ./model { Case }
import ./support/drawn_cases { random_case }
import ./support/maps { start }
import ./support/pins { pin }
import ./support/runs { placements_of, run }
import ./support/tilesets { roads }

test "the most constrained cell is settled first" {
  :paused(search) =
    run(Search(roads(), Shape(9, 1), [pin(8, 0, "grass")]), 1, 1) else panic("too soon")
  expect Shape(9, 1).cells().filter(cell => search.get(cell) is not none).map(cell => cell.x)
    == [7, 8]
}

test "each step settles the cell that the order asks for, with one random number" {
  set_time_limit(120s)
  order = each(Order.all)
  is_repaint = each(false, true)
  var guesses = 0
  for seed in 0..300 {
    case = random_case(seed)
    :filled(grid) = run(start(case), seed) else continue
    search = if is_repaint {
      Search.repaint(grid, case.cells(), order: order)
    } else {
      start(case, order)
    }

    guesses += check_steps(case, search, order, seed)
  }

  expect guesses > 200
}

// Follows a search until it ends or meets a dead end, and returns how many guesses it made.
fn check_steps(take case: Case, take search: Search, order: Order, seed: Int) -> Size {
  var rng = random.new(seed), drawn = 0
  for guesses in 0..=case.cells().size {
    choices = case.choices()
    if choices.any(options => options.is_empty()) { return guesses }
    outcome = search.run(1, () => {
      drawn += 1
      rng.next()
    })

    counts = choices.map(options => options.size)
    open = counts.filter(count => count > 1)
    if open.is_empty() {
      expect placements_of(outcome) == choices.map(options => options[0]) and drawn == guesses
      return guesses
    }

    next =
      counts.find_where(count => count == if order is :sweep { open.first() } else { open.min() })
    :paused(paused) = outcome else panic("case {seed} has a guess left to make")
    expect drawn == guesses + 1
    for at, cell in case.cells() {
      if at == next {
        placement = paused.get(cell) else panic("case {seed} should have settled {cell}")
        expect choices[at].has(placement)
        case.pins.push(Pin { cell, placement })
      } else {
        expect paused.get(cell) == if counts[at] == 1 { choices[at].first() } else { none }
      }
    }

    search = paused
  }

  panic("case {seed} has more guesses than cells")
}
