// The pieces that each cell could still hold, and a record of their loss so that it can be undone.

import ./piece_set
import ./ranking { Order, Ranking }

// The bits that one word lost.
type Loss { at: Size, bits: u64 }

// `words` has each cell's piece set in turn, and each set is `stride` words long.
pub type Choices { stride: Size, words: List<u64>, losses: List<Loss>, ranking: Ranking }

// Every cell starts with all of these pieces.
pub fn Choices.new(cell_count: Size, pieces: [u64], order: Order) -> Choices {
  var words = List<u64>()
  for _ in 0..cell_count { words.extend(pieces) }
  Choices {
    stride: pieces.size,
    words,
    losses: [],
    ranking: Ranking(cell_count, piece_set.count(pieces), order),
  }
}

pub fn Choices.at(self, cell: Size) -> [u64] { @words[cell * @stride..(cell + 1) * @stride] }

// Returns the cell to settle next, or none if no cell has a choice left to make.
pub fn Choices.next_cell(self) -> Size? { @ranking.next_cell() }

// Removes a cell's choices that aren't in `kept`. Returns true if there were any.
pub fn Choices.narrow(edit self, cell: Size, kept: [u64]) -> Bool {
  start = @mark()
  for offset in 0..@stride {
    at = cell * @stride + offset
    bits = @words[at] & ~kept[offset]
    if bits != 0 {
      @words[at] &= kept[offset]
      @losses.push(Loss { at, bits })
    }
  }

  if @mark() == start { return false }
  @rank(cell)
  true
}

// Names this moment, for `restore`.
pub fn Choices.mark(self) -> Size { @losses.size }

// Gives back every choice that was removed since the mark was taken.
pub fn Choices.restore(edit self, mark: Size) {
  for loss in @losses.split_off(mark) {
    @words[loss.at] |= loss.bits
    @rank(loss.at / @stride)
  }
}

fn Choices.rank(edit self, cell: Size) { @ranking.update(cell, piece_set.count(@at(cell))) }
