// Finds the cell to settle next without looking at every cell.

// Which cell a search settles next, of those that have two or more choices.
pub type Order =
  // The one with the fewest choices, or the first in reading order if there's a tie.
  | most_constrained
  // The first in reading order. This leaves no pockets behind, so it often fills a very large grid
  // on which the other order stalls.
  | sweep

// The rank of a cell with no choice left to make, and of a leaf with no cell. It has to come after
// every other rank, so it's also a limit: a cell must have fewer choices than this.
pub const settled = u32.max_value()

// A tournament tree. Node 1 is the root, and node n holds the lesser of nodes 2n and 2n + 1. The
// second half of the list has the leaves: each cell's rank.
pub type Ranking {
  pub readonly order: Order,
  nodes: List<u32>,
  // The number of choices that each cell was last said to have.
  pub readonly counts: ProofOnly<List<Size>>,
}
  claim @nodes.size >= 2 and @nodes.size % 2 == 0 and @counts.size <= @nodes.size / 2
  claim has_leaves(@nodes, @order, @counts)
  claim every node in 1..@nodes.size / 2 { has_winner(@nodes, node) }

spec fn has_leaves(nodes: [u32], order: Order, counts: [Size]) -> Bool {
  (every count in counts { count < settled }) and every leaf in nodes.size / 2..nodes.size {
    nodes[leaf]
      == if counts.get(leaf - nodes.size / 2) is some(count) { rank(order, count) } else { settled }
  }
}

spec fn has_winner(nodes: [u32], node: Int) -> Bool {
  0 <= node < nodes.size / 2 and nodes[node] == min(nodes[2 * node], nodes[2 * node + 1])
}

// Every cell starts with the same number of choices.
pub fn Ranking.new(cell_count: Size, choice_count: Size, order: Order) -> Ranking {
  require choice_count < settled
  claim result.order == order and result.counts.size == cell_count
  claim every count in result.counts { count == choice_count }

  var leaf_count = 1
  while leaf_count < cell_count { leaf_count *= 2 }

  spec counts = range_list(0, cell_count).map(_ => choice_count)
  var nodes = List.filled(2 * leaf_count, settled)
  nodes[leaf_count..leaf_count + cell_count].fill(rank(order, choice_count))
  for node in reverse 1..leaf_count {
    invariant every later in node..leaf_count { has_winner(nodes, later) }

    nodes[node] = min(nodes[2 * node], nodes[2 * node + 1])
  }

  Ranking { order, nodes, counts: proof_only(counts) }
}

internal fn Ranking.update(edit self, cell: Size, choice_count: Size) {
  require choice_count < settled
  proved require cell < @counts.size
  claim @order == old @order and @counts == (old @counts).with_item_at(cell, choice_count)

  @counts = proof_only(@counts.with_item_at(cell, choice_count))
  var node = @nodes.size / 2 + cell
  @nodes[node] = rank(@order, choice_count)
  while node > 1 {
    invariant every other in 1..@nodes.size / 2 { other == node / 2 or has_winner(@nodes, other) }

    node /= 2
    least = min(@nodes[2 * node], @nodes[2 * node + 1])
    if @nodes[node] == least { break }
    @nodes[node] = least
  }
}

// Returns none if no cell has two or more choices.
pub fn Ranking.next_cell(self) -> Size? {
  claim if result is none {
    every count in @counts { count <= 1 }
  }

  claim if result is some(cell) { cell < @counts.size and @counts[cell] > 1 }
  claim if result is some(cell) and @order is :most_constrained {
    every count in @counts { count <= 1 or @counts[cell] <= count }
  }

  leaf_count = @nodes.size / 2
  prove every cell in 0..@counts.size { @nodes[1] <= rank(@order, @counts[cell]) } by {
    root_is_least(@nodes, leaf_count + cell)
  }

  if @nodes[1] == settled { return none }

  var node = 1
  while node < leaf_count {
    invariant 1 <= node < @nodes.size and @nodes[node] == @nodes[1]

    node = if @nodes[2 * node] == @nodes[node] { 2 * node } else { 2 * node + 1 }
  }

  node - leaf_count
}

proof fn root_is_least(nodes: [u32], node: Int) {
  require nodes.size % 2 == 0 and 1 <= node < nodes.size
  require every parent in 1..nodes.size / 2 { has_winner(nodes, parent) }
  decreases node
  claim nodes[1] <= nodes[node]

  if node > 1 { root_is_least(nodes, node / 2) }
}

fn rank(order: Order, choice_count: Size) -> u32 {
  require choice_count < settled

  if choice_count <= 1 { return settled }
  match order {
    :most_constrained => u32(choice_count)
    :sweep => 0
  }
}
