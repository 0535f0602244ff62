// The pieces that each cell could still hold, and a record of their loss so that it can be undone.

import ./piece_set
import ./ranking { Order, Ranking, settled }
import ./region { Region }

// The bits that one word lost.
type Loss { at: Size, bits: u64 }

// `words` has each cell's piece set in turn, and each set is `stride` words long.
pub type Choices {
  stride: Size,
  words: List<u64>,
  losses: List<Loss>,
  ranking: Ranking,
  // Where `next_cell` looks. The ranking is told that every other cell has no choices.
  pub readonly focus: Region = :whole_grid,
}
  claim @words.size == @ranking.counts.size * @stride
  claim @stride * 64 < settled
  claim every loss in @losses { loss.at < @words.size }
  claim @focus.is_within(@ranking.counts.size)
  // The ranking is never out of date.
  claim every cell, set in split(@words, @ranking.counts.size, @stride) {
    @ranking.counts[cell] == if @focus.has(cell) { piece_set.size_of(set) } else { 0 }
  }

// Each cell's set of choices.
pub spec fn Choices.sets(self) -> List<List<u64>> { split(@words, @ranking.counts.size, @stride) }

// What they were when the mark was taken.
pub spec fn Choices.sets_at(self, mark: Size) -> List<List<u64>> {
  claim result.size == @sets().size
  claim if mark == @mark() { result == @sets() }

  split(rewound(@words, @losses, mark), @ranking.counts.size, @stride)
}

// The number of choices that all the cells have between them.
pub spec fn Choices.total(self) -> Int { piece_set.size_of(@words) }

// Whether each cell still has its piece of this arrangement among its choices.
pub spec fn Choices.admits(self, pieces: [Size]) -> Bool { are_among(pieces, @sets()) }

pub spec fn are_among(pieces: [Size], sets: [List<u64>]) -> Bool {
  every cell, piece in pieces { cell < sets.size and piece_set.has(sets[cell], piece) }
}

// Whether going back to any mark up to this one would give just what it would in `earlier`.
pub spec fn Choices.remembers(self, earlier: Choices, last_mark: Size) -> Bool {
  identical(@focus, earlier.focus)
    and last_mark <= @mark()
    and every mark in 0..=last_mark { @sets_at(mark) == earlier.sets_at(mark) }
}

// Every choice that's left was there at any earlier mark too.
pub proof fn choices_only_shrink(choices: Choices, mark: Size) {
  claim every cell, set in choices.sets() {
    every piece: Size {
      if piece_set.has(set, piece) { piece_set.has(choices.sets_at(mark)[cell], piece) }
    }
  }

  rewinding_adds(choices.words, choices.losses, mark)
}

proof fn rewinding_adds(words: [u64], losses: [Loss], mark: Size) {
  claim every at, word in words {
    every bit in 0..64 {
      if has_bit(word, bit) { has_bit(rewound(words, losses, mark)[at], bit) }
    }
  }

  if losses.size > mark {
    rewinding_adds(undone(words, losses[losses.size - 1]), losses[..losses.size - 1], mark)
  }
}

// Whether `after` is `before` without the pieces of one cell that aren't in `kept`.
pub spec fn is_narrowed(after: [List<u64>], before: [List<u64>], cell: Size, kept: [u64]) -> Bool {
  after.size == before.size
    and cell < after.size
    and after[cell].size == before[cell].size
    and (every other, set in after { other == cell or set == before[other] })
    and every piece: Size {
      piece_set.has(after[cell], piece)
        == (piece_set.has(before[cell], piece) and piece_set.has(kept, piece))
    }
}

spec fn split(words: [u64], count: Int, stride: Size) -> List<List<u64>> {
  opaque

  require count >= 0 and words.size == count * stride
  claim result.size == count
  claim every cell, set in result {
    set.size == stride and set == words[cell * stride..(cell + 1) * stride]
  }

  range_list(0, count).map(cell => words[cell * stride..(cell + 1) * stride])
}

// The words with every loss since the mark given back.
spec fn rewound(words: [u64], losses: [Loss], mark: Size) -> [u64] {
  claim result.size == words.size

  if losses.size <= mark { return words }
  rewound(undone(words, losses[losses.size - 1]), losses[..losses.size - 1], mark)
}

spec fn undone(words: [u64], loss: Loss) -> [u64] {
  if loss.at < words.size { words.with_item_at(loss.at, words[loss.at] | loss.bits) } else { words }
}

// A change to one cell's words leaves the other cells' sets alone.
proof fn others_are_apart(after: [u64], before: [u64], count: Int, stride: Size, cell: Size) {
  require cell < count and after.size == count * stride and before.size == after.size
  require every at, word in after {
    cell * stride <= at < (cell + 1) * stride or word == before[at]
  }

  claim every other in 0..count {
    other == cell or split(after, count, stride)[other] == split(before, count, stride)[other]
  }
}

// Every cell starts with all of these pieces.
pub fn Choices.new(cell_count: Size, pieces: [u64], order: Order) -> Choices {
  require pieces.size * 64 < settled
  claim result.sets().size == cell_count and every set in result.sets() { set == pieces }
  claim result.focus is :whole_grid

  var words = List<u64>()
  for cell in 0..cell_count {
    invariant words.size == cell * pieces.size
    invariant every earlier in 0..cell {
      words[earlier * pieces.size..(earlier + 1) * pieces.size] == pieces
    }

    words.extend(pieces)
  }

  Choices {
    stride: pieces.size,
    words,
    losses: [],
    ranking: Ranking(cell_count, piece_set.count(pieces), order),
  }
}

internal fn Choices.at(self, cell: Size) -> [u64] {
  proved require cell < @sets().size
  claim never panics
  claim result == @sets()[cell]

  set_in(@words, @stride, cell)
}

fn set_in(words: [u64], stride: Size, cell: Size) -> [u64] {
  words[cell * stride..(cell + 1) * stride]
}

fn count_in(focus: Region, cell: Size, set: [u64]) -> Size {
  claim result == if focus.has(cell) { piece_set.size_of(set) } else { 0 }
  claim result <= set.size * 64

  if focus.has(cell) { piece_set.count(set) } else { 0 }
}

internal fn Choices.focus_on(edit self, take focus: Region, cell_count: Size) {
  proved require cell_count == @sets().size and focus.is_within(cell_count)
  claim never panics
  claim identical(@focus, old focus) and @mark() == old @mark()
  claim @sets() == old @sets()

  cells = @focus.cells(cell_count) + focus.cells(cell_count)
  @focus = focus
  for at, cell in cells {
    invariant @ranking.counts.size == cell_count
    invariant every each, set in split(@words, cell_count, @stride) {
      cells[at..].has(each)
        or @ranking.counts[each] == if @focus.has(each) { piece_set.size_of(set) } else { 0 }
    }

    @ranking.update(cell, count_in(@focus, cell, set_in(@words, @stride, cell)))
  }
}

pub fn Choices.order(self) -> Order { @ranking.order }

// Returns the cell to settle next, or none if no cell in focus has a choice left to make.
pub fn Choices.next_cell(self) -> Size? {
  claim if result is none {
    every each, set in @sets() { not @focus.has(each) or piece_set.size_of(set) <= 1 }
  }

  claim if result is some(cell) {
    cell < @sets().size and @focus.has(cell) and piece_set.size_of(@sets()[cell]) > 1
  }

  claim if result is some(cell) and @ranking.order is :most_constrained {
    every each, set in @sets() {
      not @focus.has(each)
        or piece_set.size_of(set) <= 1
        or piece_set.size_of(@sets()[cell]) <= piece_set.size_of(set)
    }
  }

  @ranking.next_cell()
}

// Removes a cell's choices that aren't in `kept`. Returns true if there were any.
internal fn Choices.narrow(edit self, cell: Size, kept: [u64]) -> Bool {
  proved require cell < @sets().size and kept.size == @sets()[cell].size
  claim never panics
  claim @remembers(old self, old @mark())
  claim is_narrowed(@sets(), old @sets(), cell, kept)
  claim result or @sets() == old @sets()
  claim if result { @total() < old @total() } else { @total() == old @total() }

  start = @mark()
  for offset in 0..@stride {
    invariant @words.size == old @words.size and @losses.size >= start and offset <= kept.size

    invariant if @losses.size > start {
      piece_set.size_of(@words) < piece_set.size_of(old @words)
    } else {
      @words == old @words
    }

    // Only the words before the offset have changed.
    invariant every at, word in @words {
      word
        == if cell * @stride <= at < cell * @stride + offset {
          (old @words)[at] & kept[at - cell * @stride]
        } else {
          (old @words)[at]
        }
    }

    // Undoing those changes gives back just what was there.
    invariant every mark in 0..=start {
      rewound(@words, @losses, mark) == rewound(old @words, old @losses, mark)
    }

    narrow_word(edit @words, edit @losses, cell * @stride + offset, kept[offset])
  }

  proof others_are_apart(@words, old @words, @ranking.counts.size, @stride, cell)
  if @losses.size == start { return false }
  @ranking.update(cell, count_in(@focus, cell, set_in(@words, @stride, cell)))
  true
}

fn narrow_word(edit words: [u64], edit losses: List<Loss>, at: Size, kept: u64) {
  claim at < words.size and words == (old words).with_item_at(at, (old words)[at] & kept)
  claim losses == old losses
    or (losses.size == old losses.size + 1
      and losses[..losses.size - 1] == old losses
      and losses[losses.size - 1].at == at)
  claim every mark in 0..=old losses.size {
    rewound(words, losses, mark) == rewound(old words, old losses, mark)
  }

  claim if losses.size > old losses.size {
    piece_set.size_of(words) < piece_set.size_of(old words)
  } else {
    words == old words
  }

  bits = words[at] & ~kept
  if bits == 0 { return }
  proof piece_set.masking_shrinks(words, at, kept)
  words[at] &= kept
  losses.push(Loss { at, bits })
  prove undone(words, Loss { at, bits }) == old words
}

// Names this moment, for `restore`.
pub fn Choices.mark(self) -> Size { @losses.size }

// Lists the cells that have lost choices since the mark was taken, some of them more than once.
internal fn Choices.changed_since(self, mark: Size) -> List<Size> {
  proved require mark <= @mark()
  claim never panics
  claim every cell in result { cell < @sets().size }

  @losses[mark..].map(loss => Size(loss.at / @stride))
}

// Gives back every choice that was removed since the mark was taken.
pub fn Choices.restore(edit self, mark: Size) {
  require mark <= @mark()
  claim never panics
  claim @mark() == mark and @remembers(old self, mark)

  while @mark() > mark { @restore_last() }
}

fn Choices.restore_last(edit self) {
  proved require @mark() > 0
  claim never panics
  claim @mark() == old @mark() - 1 and @remembers(old self, @mark())

  loss = @losses.pop() else panic("there's a loss after the mark")
  @words[loss.at] |= loss.bits
  cell = loss.at / @stride
  proof others_are_apart(@words, old @words, @ranking.counts.size, @stride, cell)
  @ranking.update(cell, count_in(@focus, cell, set_in(@words, @stride, cell)))
}
