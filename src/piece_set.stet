// A set of pieces as a slice of words, with one bit for each piece. Unlike a BitSet, it doesn't own
// its words, so the sets of all of a grid's cells can share one list.

pub fn empty(piece_count: Size) -> List<u64> { List.filled(piece_count.ceil_div(64), u64(0)) }

// Returns the set of the pieces that pass a test.
pub fn of(piece_count: Size, is_member: fn(Size) -> Bool) -> List<u64> {
  var set = empty(piece_count)
  for piece in 0..piece_count {
    if is_member(piece) { add(edit set, piece) }
  }

  set
}

pub fn only(piece_count: Size, piece: Size) -> List<u64> {
  var set = empty(piece_count)
  add(edit set, piece)
  set
}

pub fn has(set: [u64], piece: Size) -> Bool { set[piece / 64] & bit(piece) != 0 }

pub fn add(edit set: [u64], piece: Size) { set[piece / 64] |= bit(piece) }

pub fn add_all(edit set: [u64], other: [u64]) {
  for at in 0..set.size { set[at] |= other[at] }
}

pub fn remove_all(edit set: [u64], other: [u64]) {
  for at in 0..set.size { set[at] &= ~other[at] }
}

pub fn count(set: [u64]) -> Size { set.sum(word => word.count_ones()) }

// Returns the piece with the lowest number.
pub fn first(set: [u64]) -> Size? {
  at = try set.find_where(word => word != 0)
  at * 64 + set[at].trailing_zeros()
}

// Lists the pieces in order.
pub fn list(set: [u64]) -> List<Size> {
  var pieces = List<Size>()
  for at, word in set {
    var rest = word
    while rest != 0 {
      pieces.push(at * 64 + rest.trailing_zeros())
      rest &= rest - 1
    }
  }

  pieces
}

fn bit(piece: Size) -> u64 { u64(1) << (piece % 64) }
