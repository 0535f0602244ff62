expect List.filled_by(15, at => luby(at + 1)) == [1, 1, 2, 1, 1, 2, 4, 1, 1, 2, 1, 1, 2, 4, 8]

test "retreats get longer and rarer until the search gets past the trouble" {
  var patience = Patience(), retreats = List<(Int, Size)>()
  for count in 1..=31 {
    if patience.note_setback(100) is some(kept) { retreats.push((count, kept)) }
  }

  expect retreats == [(3, 92), (6, 92), (11, 84), (14, 92), (17, 92), (22, 84), (31, 68)]
  _ = patience.note_setback(101)
  expect patience == Patience { deepest_setback: 101, setbacks: 1 }
}
