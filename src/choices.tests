// There are enough pieces to need three words.
const piece_count = 130

type CellNumber = Int where 0 <= it < 3
type Divisor = Int where 1 <= it <= 70

// `keep` narrows a cell to the pieces that are one less than a multiple of the divisor.
type Step = keep(CellNumber, Divisor) | mark | restore

test "choices behave like lists of pieces that are copied at each mark" (steps: List<Step>) {
  var choices = Choices(3, piece_set.of(List.filled(piece_count, true)), :most_constrained)
  var model = List.filled(3, List.filled_by(piece_count, piece => Size(piece)))
  var saved = List<(Size, List<List<Size>>)>()
  for step in steps {
    match step {
      :keep(cell, divisor) => {
        kept = model[cell].filter(piece => (piece + 1) % divisor == 0)
        has_lost = choices.narrow(
          cell,
          piece_set.of(List.filled_by(piece_count, piece => (piece + 1) % divisor == 0)),
        )
        expect has_lost == (kept != model[cell])
        model[cell] = kept
      }
      :mark => saved.push((choices.mark(), model))
      :restore => if saved.pop() is some((mark, earlier)) {
        choices.restore(mark)
        model = earlier
      }
    }

    for cell, pieces in model {
      expect piece_set.list(choices.at(cell)) == pieces
      expect piece_set.first(choices.at(cell)) == pieces.first()
    }

    fewest = model.map(pieces => pieces.size).filter(size => size > 1).min()
    expect choices.next_cell() == model.find_where(pieces => pieces.size == fewest)
  }
}
