type CellCount = Int where 1 <= it <= 20
type ChoiceCount = Int where 0 <= it <= 5

test "a ranking finds the same cell as a plain scan" (
  order: Order,
  size: CellCount,
  start: ChoiceCount,
  updates: List<(u8, ChoiceCount)>,
) {
  var ranking = Ranking(size, start, order), counts = List.filled(size, start)
  expect ranking.next_cell() == scan(counts, order)
  for (pick, count) in updates {
    cell = Int(pick) % size
    ranking.update(cell, count)
    counts[cell] = count
    expect ranking.next_cell() == scan(counts, order)
  }
}

fn scan(counts: [ChoiceCount], order: Order) -> Size? {
  match order {
    :most_constrained => counts.find(try counts.filter(count => count > 1).min())
    :sweep => counts.find_where(count => count > 1)
  }
}
