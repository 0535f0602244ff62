// Finds the cell to settle next without looking at every cell.

// Which cell a search settles next, of those that have two or more choices.
pub type Order =
  // The one with the fewest choices, or the first in reading order if there's a tie.
  | most_constrained
  // The first in reading order. This leaves no pockets behind, so it often fills a very large grid
  // on which the other order stalls.
  | sweep

const settled = u32.max_value()

// A tournament tree. Node 1 is the root, and node n holds the lesser of nodes 2n and 2n + 1. The
// second half of the list has the leaves: each cell's rank.
pub type Ranking { order: Order, nodes: List<u32> }

// Every cell starts with the same number of choices.
pub fn Ranking.new(cell_count: Size, choice_count: Size, order: Order) -> Ranking {
  var leaf_count = 1
  while leaf_count < cell_count { leaf_count *= 2 }

  var nodes = List.filled(2 * leaf_count, settled)
  nodes[leaf_count..leaf_count + cell_count].fill(rank(order, choice_count))
  for node in reverse 1..leaf_count { nodes[node] = min(nodes[2 * node], nodes[2 * node + 1]) }
  Ranking { order, nodes }
}

pub fn Ranking.update(edit self, cell: Size, choice_count: Size) {
  var node = @nodes.size / 2 + cell
  @nodes[node] = rank(@order, choice_count)
  while node > 1 {
    node /= 2
    least = min(@nodes[2 * node], @nodes[2 * node + 1])
    if @nodes[node] == least { break }
    @nodes[node] = least
  }
}

// Returns none if no cell has two or more choices.
pub fn Ranking.next_cell(self) -> Size? {
  if @nodes[1] == settled { return none }

  leaf_count = @nodes.size / 2
  var node = 1
  while node < leaf_count {
    node = if @nodes[2 * node] == @nodes[node] { 2 * node } else { 2 * node + 1 }
  }

  node - leaf_count
}

fn rank(order: Order, choice_count: Size) -> u32 {
  if choice_count <= 1 { return settled }
  match order {
    :most_constrained => u32(choice_count)
    :sweep => 0
  }
}
