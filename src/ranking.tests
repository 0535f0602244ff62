type CellCount = Int where 1 <= it <= 20
type ChoiceCount = Int where 0 <= it <= 5

test "it finds the same cell as a plain scan" (
  size: CellCount,
  start: ChoiceCount,
  updates: List<(u8, ChoiceCount)>,
) {
  var ranking = Ranking(size, start), counts = List.filled(size, start)
  expect ranking.most_constrained() == scan(counts)
  for (pick, count) in updates {
    cell = Int(pick) % size
    ranking.update(cell, count)
    counts[cell] = count
    expect ranking.most_constrained() == scan(counts)
  }
}

fn scan(counts: [ChoiceCount]) -> Size? { counts.find(try counts.filter(count => count > 1).min()) }
