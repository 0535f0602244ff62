fn count_retries(open_count: Size, fresh_starts: Size) -> Int {
  var leeway = Leeway(open_count, fresh_starts), retries = 0
  while leeway.refuses(open_count, false) { retries += 1 }
  retries
}

test "at first a guess may cut off a row's worth of cells, and each retry adds to that" {
  var leeway = Leeway(1_000_000, 0)
  expect [1000, 1001, 1004, 1005].map(cut => leeway.refuses(cut, false))
    == [false, true, false, true]
}

test "a cut that can't be avoided stands in the end, and sooner after each fresh start" {
  expect [0, 1, 2, 3, 4, 16].map(starts => count_retries(1_000_000, starts))
    == [1742, 444, 114, 31, 10, 10]
  expect count_retries(9, 0) == 6
}

test "each false start but the last gives a network a foothold, and it only answers for that area" {
  var leeway = Leeway(10_000, 0)
  for count in 1..=16 {
    expect leeway.refuses(3101, true)
    leeway.start_at(Foothold { cell: 7, out_of_reach: 3000 })
    expect (leeway.foothold is not none) == (count < 16)
    expect not leeway.refuses(3100, true)
  }

  expect not leeway.refuses(10_000, true)
}
