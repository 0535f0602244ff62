import system { FakeStdout }

test "the pictures join up, and the repaint leaves the west and the castle alone" {
  var stdout = FakeStdout.new()
  seed = each(1..=5)
  with Console = edit stdout { show_maps(seed) }
  text = stdout.out.utf8_lossy()
  lines = text.lines()
  (before, after) = (lines[1..25], lines[27..])
  expect before != after
  expect before.map(line => line[..39]) == after.map(line => line[..39])
  for map in [before, after] {
    expect map[10][43] == 'M'
    for y in 3..24 by 3 { expect map[y] == map[y - 1] }
    for x in 3..78 by 3 { expect map.all(line => line[x] == line[x - 1]) }
  }
}
