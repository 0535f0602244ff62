// Works out which pieces can go beside which, a whole set at a time.

import ./piece_set
import ./space { Side, per_side }
import ./tiles { Label, Piece }

// Each label has a number. `showing[label][side]` is the set of pieces that have it on that side.
pub type Adjacency { labels: List<[Size; 6]>, showing: List<[List<u64>; 6]> }
  claim has_room(@showing, @labels)
  claim every label, sides in @showing {
    every side in 0..6 {
      every piece in 0..@labels.size {
        piece_set.has(sides[side], piece) == (@labels[piece][side] == label)
      }
    }
  }

spec fn has_room(showing: [[List<u64>; 6]], labels: [[Size; 6]]) -> Bool {
  (every sides in labels {
    every label in sides { label < showing.size }
  })
    and every sides in showing {
      every set in sides { set.size == piece_set.word_count(labels.size) }
    }
}

// Whether `other` may touch this side of `piece`.
pub spec fn Adjacency.may_touch(self, piece: Size, side: Side, other: Size) -> Bool {
  piece < @labels.size
    and other < @labels.size
    and @labels[piece][Int(side)] == @labels[other][Int(side.opposite())]
}

pub spec fn Adjacency.allows_just_what_fits(self, pieces: [Piece]) -> Bool {
  @labels.size == pieces.size and every piece in 0..pieces.size {
    every other in 0..pieces.size {
      every side: Side {
        pieces[piece].fits(side, pieces[other]) == @may_touch(piece, side, other)
      }
    }
  }
}

// Whether `other` may touch this side of one of the set's pieces.
pub spec fn Adjacency.may_touch_any(self, set: [u64], side: Side, other: Size) -> Bool {
  any piece in 0..@labels.size { piece_set.has(set, piece) and @may_touch(piece, side, other) }
}

pub fn Adjacency.new(pieces: [Piece]) -> Adjacency {
  claim never panics
  claim result.allows_just_what_fits(pieces)

  var numbers = Map<Label, Size>()
  for at, piece in pieces {
    invariant are_numbered_apart(numbers) and has_labels(numbers, pieces[..at])

    for side, label in piece.labels {
      invariant are_numbered_apart(numbers) and has_labels(numbers, pieces[..at])
      invariant every earlier in 0..side { numbers.has(piece.labels[earlier]) }

      _ = numbers.get_or_insert(label, numbers.size)
    }
  }

  labels = pieces.map(piece => per_side(side => numbers[piece.labels[Int(side)]]))
  var showing = List.filled(numbers.size, per_side(_ => piece_set.empty(pieces.size)))
  for piece, sides in labels {
    invariant has_room(showing, labels) and lists_sides(showing, labels, piece, 0)

    for side, label in sides {
      invariant has_room(showing, labels) and lists_sides(showing, labels, piece, side)

      piece_set.add(edit showing[label][side], piece)
    }
  }

  Adjacency { labels, showing }
}

spec fn has_labels(numbers: Map<Label, Size>, pieces: [Piece]) -> Bool {
  every piece in pieces {
    every label in piece.labels { numbers.has(label) }
  }
}

spec fn are_numbered_apart(numbers: Map<Label, Size>) -> Bool {
  every label, number in numbers {
    number < numbers.size
      and every other, other_number in numbers { other_number != number or other == label }
  }
}

// Whether `showing` has just the sides that come before this side of this piece.
spec fn lists_sides(
  showing: [[List<u64>; 6]],
  labels: [[Size; 6]],
  next_piece: Int,
  next_side: Int,
) -> Bool {
  every label, sides in showing {
    every side in 0..6 {
      every piece in 0..labels.size {
        piece_set.has(sides[side], piece)
          == (labels[piece][side] == label
            and (piece < next_piece or (piece == next_piece and side < next_side)))
      }
    }
  }
}

// Each label costs a pass over the words of two sets. This many cost more than a look at every
// piece.
const many_labels = 256

// Sets `fitting` to the pieces that may touch this side of any of `pieces`, which it may empty. The
// work is done once for each label, however many pieces have it, unless there may be many labels.
internal fn Adjacency.find_fitting(self, edit pieces: [u64], side: Side, edit fitting: [u64]) {
  proved require pieces.size == piece_set.word_count(@labels.size) and fitting.size == pieces.size
  proved require every piece: Size {
    if piece_set.has(pieces, piece) { piece < @labels.size }
  }

  claim never panics
  claim every piece: Size {
    every other: Size {
      if piece_set.has(old pieces, piece) and @may_touch(piece, side, other) {
        piece_set.has(fitting, other)
      }
    }
  }

  claim every other in 0..@labels.size {
    if piece_set.has(fitting, other) { @may_touch_any(old pieces, side, other) }
  }

  if @showing.size > many_labels and piece_set.count(pieces) > many_labels {
    fitting.copy_from(@fitting_by_piece(pieces, side))
    return
  }

  fitting.fill(0)
  while piece_set.first(pieces) is some(piece) {
    decreases piece_set.size_of(pieces)
    invariant every each: Size {
      if piece_set.has(pieces, each) { piece_set.has(old pieces, each) }
    }

    invariant every each: Size {
      every other: Size {
        if piece_set.has(old pieces, each) and @may_touch(each, side, other) {
          piece_set.has(pieces, each) or piece_set.has(fitting, other)
        }
      }
    }

    showing = @showing[@labels[piece][Int(side)]]
    piece_set.add_all(edit fitting, showing[Int(side.opposite())])
    piece_set.remove_all(edit pieces, showing[Int(side)])
  }
}

fn Adjacency.fitting_by_piece(self, pieces: [u64], side: Side) -> List<u64> {
  proved require every piece: Size {
    if piece_set.has(pieces, piece) { piece < @labels.size }
  }

  claim never panics
  claim result.size == piece_set.word_count(@labels.size)
  claim every other in 0..@labels.size {
    piece_set.has(result, other) == @may_touch_any(pieces, side, other)
  }

  var is_shown = List.filled(@showing.size, false)
  members = piece_set.list(pieces)
  for at, piece in members {
    invariant is_shown.size == @showing.size and every label, flag in is_shown {
      flag == any earlier in members[..at] { @labels[earlier][Int(side)] == label }
    }

    is_shown[@labels[piece][Int(side)]] = true
  }

  piece_set.of(@labels.map(sides => is_shown[sides[Int(side.opposite())]]))
}
