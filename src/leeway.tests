fn count_retries(open_count: Size, fresh_starts: Size) -> Int {
  var leeway = Leeway(open_count, fresh_starts), retries = 0
  while leeway.refuses(open_count) { retries += 1 }
  retries
}

test "at first a guess may cut off a row's worth of cells, and each retry adds to that" {
  var leeway = Leeway(10_000, 0)
  expect [100, 101, 108, 109].map(cut => leeway.refuses(cut)) == [false, true, false, true]
}

test "a cut that can't be avoided stands in the end, and sooner after each fresh start" {
  expect [0, 1, 2, 3, 4, 16].map(starts => count_retries(1 << 40, starts))
    == [2048, 512, 128, 32, 8, 8]
  expect count_retries(9, 0) == 2
}
