// Compares one heard name with filed ones.
import ./catalog { Catalog }
import ./pairing { Figures, Pair }
import ./pieces { Name }

pub type Query {
  pub readonly heard: Name,
  // Each heard piece under its position, so that long names aren't compared piece by piece.
  positions: Catalog,
}

pub fn Query.new(take heard: Name) -> Query {
  var positions = Catalog.new()
  for at, piece in heard.pieces { positions.add(at, [piece]) }
  Query { heard, positions }
}

// Returns the figures of the best pairing, or none if there's no pairing.
pub fn Query.compare(self, filed: Name) -> Figures? {
  pairing.best(@pairs_with(filed), @heard.word_count, filed.word_count)
}

fn Query.pairs_with(self, filed: Name) -> List<Pair> {
  var pairs = List<Pair>()
  for piece in filed.pieces {
    for at in @positions.find([piece]) {
      partner = @heard.pieces[at]
      if partner.cost_with(piece) is some(cost) {
        pairs.push(Pair { heard: partner.words, filed: piece.words, cost })
      }
    }
  }

  pairs
}
