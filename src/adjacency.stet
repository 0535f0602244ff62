// Works out which pieces can go beside which, a whole set at a time.

import arrays
import ./piece_set
import ./space { Side }
import ./tiles { Label, Piece }

// Each label has a number. `showing[label][side]` is the set of pieces that have it on that side.
pub type Adjacency { labels: List<[Size; 6]>, showing: List<[List<u64>; 6]> }

pub fn Adjacency.new(pieces: [Piece]) -> Adjacency {
  var numbers = Map<Label, Size>()
  labels = pieces.map(
    piece => arrays.map(piece.labels, label => numbers.get_or_insert(label, numbers.size))
  )

  var showing = List.filled(numbers.size, arrays.map(Side.all, _ => piece_set.empty(pieces.size)))
  for piece, sides in labels {
    for side, label in sides { piece_set.add(edit showing[label][side], piece) }
  }

  Adjacency { labels, showing }
}

// Sets `fitting` to the pieces that may touch this side of any of `pieces`, which it empties. The
// work is done once for each label, however many pieces have it.
pub fn Adjacency.find_fitting(self, edit pieces: [u64], side: Side, edit fitting: [u64]) {
  fitting.fill(0)
  while piece_set.first(pieces) is some(piece) {
    showing = @showing[@labels[piece][Int(side)]]
    piece_set.add_all(edit fitting, showing[Int(side.opposite())])
    piece_set.remove_all(edit pieces, showing[Int(side)])
  }
}
