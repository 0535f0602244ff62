// The pieces that each cell could still hold, and a record of their loss so that it can be undone.

import ./piece_set
import ./ranking { Order, Ranking }

// The bits that one word lost.
type Loss { at: Size, bits: u64 }

// `words` has each cell's piece set in turn, and each set is `stride` words long.
pub type Choices { stride: Size, words: List<u64>, losses: List<Loss>, ranking: Ranking }

// Whether each cell still has its piece of this arrangement among its choices.
pub spec fn Choices.admits(self, pieces: [Size]) -> Bool { @admitted(@mark(), pieces) }

// Whether that was so when the mark was taken.
pub spec fn Choices.admitted(self, mark: Size, pieces: [Size]) -> Bool {
  opaque

  every cell, piece in pieces {
    piece / 64 < @stride and @had_bit(mark, cell * @stride + piece / 64, piece % 64)
  }
}

// Whether going back to any mark that `earlier` could have would still admit what it did then.
pub spec fn Choices.remembers(self, earlier: Choices, last_mark: Size) -> Bool {
  last_mark <= @mark() and every mark in 0..=last_mark {
    every pieces: List<Size> {
      if earlier.admitted(mark, pieces) { @admitted(mark, pieces) }
    }
  }
}

spec fn Choices.had_bit(self, mark: Size, at: Int, bit: Int) -> Bool {
  0 <= at < @words.size
    and 0 <= bit < 64
    and (has_bit(@words[at], bit) or any time in mark..@losses.size {
      @losses[time].at == at and has_bit(@losses[time].bits, bit)
    })
}

// Every cell starts with all of these pieces.
pub fn Choices.new(cell_count: Size, pieces: [u64], order: Order) -> Choices {
  claim every placed: List<Size> {
    if placed.size == cell_count and (every piece in placed { piece_set.has(pieces, piece) }) {
      result.admits(placed)
    }
  }

  var words = List<u64>()
  for cell in 0..cell_count {
    invariant words.size == cell * pieces.size
    invariant every earlier in 0..cell {
      every offset, word in pieces { words.get(earlier * pieces.size + offset) == word }
    }

    words.extend(pieces)
  }

  Choices {
    stride: pieces.size,
    words,
    losses: [],
    ranking: Ranking(cell_count, piece_set.count(pieces), order),
  }
}

pub fn Choices.at(self, cell: Size) -> [u64] {
  claim every pieces: List<Size> {
    if @admits(pieces) and cell < pieces.size { piece_set.has(result, pieces[cell]) }
  }

  @words[cell * @stride..(cell + 1) * @stride]
}

// Returns the cell to settle next, or none if no cell has a choice left to make.
pub fn Choices.next_cell(self) -> Size? { @ranking.next_cell() }

// Removes a cell's choices that aren't in `kept`. Returns true if there were any.
pub fn Choices.narrow(edit self, cell: Size, kept: [u64]) -> Bool {
  claim @remembers(old self, old @mark())
  claim every pieces: List<Size> {
    if (old self).admits(pieces) and cell < pieces.size and piece_set.has(kept, pieces[cell]) {
      @admits(pieces)
    }
  }

  start = @mark()
  for offset in 0..@stride {
    invariant every pieces: List<Size> {
      if (old self).admits(pieces) and cell < pieces.size and piece_set.has(kept, pieces[cell]) {
        @admits(pieces)
      }
    }

    @narrow_word(cell, offset, kept[offset])
  }

  if @mark() == start { return false }
  @rank(cell)
  true
}

fn Choices.narrow_word(edit self, cell: Size, offset: Size, kept: u64) {
  require offset < @stride
  claim @stride == old @stride and @remembers(old self, old @mark())
  claim every pieces: List<Size> {
    if (old self).admits(pieces)
        and cell < pieces.size
        and (pieces[cell] / 64 != offset or has_bit(kept, pieces[cell] % 64)) {
      @admits(pieces)
    }
  }

  at = cell * @stride + offset
  bits = @words[at] & ~kept
  if bits == 0 { return }
  @words[at] &= kept
  @losses.push(Loss { at, bits })
}

// Names this moment, for `restore`.
pub fn Choices.mark(self) -> Size { @losses.size }

// Gives back every choice that was removed since the mark was taken.
pub fn Choices.restore(edit self, mark: Size) {
  require mark <= @mark()
  claim @mark() == mark and @remembers(old self, mark)

  while @mark() > mark { @restore_last() }
}

fn Choices.restore_last(edit self) {
  claim @mark() == old @mark() - 1 and @remembers(old self, @mark())

  loss = @losses.pop() else panic("there's a loss after the mark")
  @words[loss.at] |= loss.bits
  @rank(loss.at / @stride)
}

fn Choices.rank(edit self, cell: Size) { @ranking.update(cell, piece_set.count(@at(cell))) }
