// A set of pieces as a slice of words, with one bit for each piece. Unlike a BitSet, it doesn't own
// its words, so the sets of all of a grid's cells can share one list.

pub spec fn has(set: [u64], piece: Size) -> Bool {
  piece / 64 < set.size and has_bit(set[piece / 64], piece % 64)
}

pub fn word_count(piece_count: Size) -> Size { (piece_count + 63) / 64 }

pub fn empty(piece_count: Size) -> List<u64> {
  claim result.size == word_count(piece_count)
  claim every piece: Size { not has(result, piece) }

  List.filled(word_count(piece_count), u64(0))
}

// Returns the set of the positions that are true.
pub fn of(members: [Bool]) -> List<u64> {
  claim never panics
  claim result.size == word_count(members.size)
  claim every piece: Size {
    has(result, piece) == (piece < members.size and members[piece])
  }

  var set = empty(members.size)
  for piece, is_member in members {
    if is_member { add(edit set, piece) }
  }

  set
}

internal fn only(piece_count: Size, piece: Size) -> List<u64> {
  proved require piece < piece_count
  claim never panics
  claim result.size == word_count(piece_count)
  claim every each: Size { has(result, each) == (each == piece) }

  var set = empty(piece_count)
  add(edit set, piece)
  set
}

pub fn add(edit set: [u64], piece: Size) {
  claim every each: Size { has(set, each) == (has(old set, each) or each == piece) }

  set[piece / 64] |= u64(1) << (piece % 64)
}

pub fn add_all(edit set: [u64], other: [u64]) {
  require set.size == other.size
  claim every piece: Size {
    has(set, piece) == (has(old set, piece) or has(other, piece))
  }

  for at in 0..set.size { set[at] |= other[at] }
}

pub fn remove_all(edit set: [u64], other: [u64]) {
  require set.size == other.size
  claim every piece: Size {
    has(set, piece) == (has(old set, piece) and not has(other, piece))
  }

  claim every piece: Size {
    if has(old set, piece) and has(other, piece) { size_of(set) < size_of(old set) }
  }

  for at in 0..set.size {
    invariant set == old set or size_of(set) < size_of(old set)

    proof masking_shrinks(set, at, ~other[at])
    set[at] &= ~other[at]
  }
}

// Whether some piece is in both.
pub fn overlap(set: [u64], other: [u64]) -> Bool {
  require set.size == other.size
  claim result == any piece: Size { has(set, piece) and has(other, piece) }

  for at in 0..set.size {
    if set[at] & other[at] != 0 { return true }
  }

  false
}

pub fn count(set: [u64]) -> Size {
  claim result == size_of(set) and result <= set.size * 64

  set.sum(word => word.count_ones())
}

pub spec fn size_of(set: [u64]) -> Int { set.sum(word => word.count_ones()) }

// A set that has two different pieces counts as two or more.
pub proof fn counts_both(set: [u64], a: Size, b: Size) {
  require has(set, a) and has(set, b) and a != b
  claim size_of(set) >= 2

  prove set[a / 64].count_ones() >= 1 by bits
  prove set[b / 64].count_ones() >= 1 by bits

  if a / 64 == b / 64 { two_bits(set[a / 64], a % 64, b % 64) }
}

proof fn two_bits(word: u64, a: Int, b: Int) {
  require has_bit(word, a) and has_bit(word, b) and a != b
  claim word.count_ones() >= 2 by bits
}

// A set that loses some of a word's pieces counts as less.
pub proof fn masking_shrinks(set: [u64], at: Size, kept: u64) {
  require at < set.size
  claim set[at] & kept == set[at] or size_of(set.with_item_at(at, set[at] & kept)) < size_of(set)

  fewer_bits(set[at], kept)
}

proof fn fewer_bits(word: u64, kept: u64) {
  claim word & kept == word or (word & kept).count_ones() < word.count_ones() by bits
}

// Returns the piece with the lowest number.
pub fn first(set: [u64]) -> Size? {
  claim if result is some(piece) { has(set, piece) }
  claim if result is none {
    every piece: Size { not has(set, piece) }
  }

  at = try set.find_where(word => word != 0)
  at * 64 + set[at].trailing_zeros()
}

// Lists the pieces in order.
pub fn list(set: [u64]) -> List<Size> {
  claim every piece: Size { result.has(piece) == has(set, piece) }

  var pieces = List<Size>()
  for at, word in set {
    var rest = word
    while rest != 0 {
      invariant rest & word == rest
      invariant every piece: Size {
        pieces.has(piece)
          == (has(set, piece)
            and (piece / 64 < at or (piece / 64 == at and not has_bit(rest, piece % 64))))
      }

      proof lowest_bit(rest)
      pieces.push(at * 64 + rest.trailing_zeros())
      rest &= rest - 1
    }
  }

  pieces
}

proof fn lowest_bit(word: u64) {
  require word != 0
  claim has_bit(word, word.trailing_zeros())
  claim every bit in 0..64 {
    has_bit(word & (word - 1), bit) == (has_bit(word, bit) and bit != word.trailing_zeros())
  }
}
