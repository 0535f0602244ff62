test "cells come out once each, with the fewest choices first and the untouched ones last" {
  var queue = CellQueue(5), order = List<Size>()
  for (cell, choice_count) in [(3, 9), (4, 5), (1, 5), (3, 2)] { queue.push(cell, choice_count) }
  while queue.first() is some(cell) {
    order.push(cell)
    queue.remove(cell)
  }

  expect order == [3, 1, 4, 0, 2]
  queue.push(1, 4)
  expect queue.first() == 1
  queue.clear()
  expect queue.first() is none
}
