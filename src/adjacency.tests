import random
import ./tiles { Tile, Tileset }

test "just the pieces that fit one of a set's are found, with few labels or many" (seed: Int) {
  var rng = random.new(seed)
  (label_count, share) = (each(5, 600), each(0.1, 0.9))
  tiles = List.filled_by(400, number => Tile {
    name: "{number}",
    east: "{rng.below(label_count)}",
    west: "{rng.below(label_count)}",
  })

  pieces = copy Tileset(tiles).pieces.value
  var set = piece_set.of(List.filled_by(400, _ => rng.chance(share))), fitting = copy set
  shown = Set.of(piece_set.list(set).map(piece => tiles[piece].east))
  Adjacency(pieces).find_fitting(edit set, :east, edit fitting)
  expect fitting == piece_set.of(tiles.map(tile => shown.has(tile.west)))
}
