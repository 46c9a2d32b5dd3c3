// Compares one heard name with filed ones.
import ./catalog { Catalog }
import ./pairing { Figures, Pair }
import ./pieces { Piece, Span, Words }
import ./terms { Term, terms_of }

pub type Query {
  pub readonly heard: read Words,
  // Each heard piece under its position, so that long names aren't compared piece by piece.
  positions: Catalog,
}
  claim has_positions_of(@positions, @heard.pieces)

pub fn Query.new(heard: Words) -> Query {
  claim result.heard == heard

  var positions = Catalog.new()
  for at, piece in heard.pieces { positions.add(at, terms_of([piece])) }

  Query { heard, positions }
}

// Returns the figures of the best pairing, or none if there's no pairing.
pub fn Query.compare(self, filed: Words) -> Figures? {
  claim (result is not none) == pieces.have_a_pair(@heard.pieces, filed.pieces)
  claim every figures: Figures { (result == figures) == are_best(figures, @heard, filed) }

  pairs = @pairs_with(filed)
  pairing.best(pairs, @heard.count, filed.count)
}

fn Query.pairs_with(self, filed: Words) -> List<Pair> {
  claim every pair: Pair { result.has(pair) == is_pair(pair, @heard, filed) }
  claim result.is_empty() != pieces.have_a_pair(@heard.pieces, filed.pieces)

  var pairs = List<Pair>()
  for done, piece in filed.pieces {
    invariant every pair in pairs { is_pair(pair, @heard, filed) }
    invariant every earlier in filed.pieces[..done] {
      every partner in @heard.pieces { include(pairs, partner, earlier) }
    }

    partners = @partners_of(piece)
    for at in partners {
      invariant every i, other in @heard.pieces { _rest.has(i) or include(pairs, other, piece) }

      partner = @heard.pieces[at]
      if partner.cost_with(piece) is some(cost) {
        pairs.push(Pair { heard: partner.span, filed: piece.span, cost })
      }
    }
  }

  pairs
}

// Returns the positions of the heard pieces that pair with a filed one.
fn Query.partners_of(self, piece: Piece) -> Set<Int> {
  claim every at: Int {
    result.has(at) == (@heard.pieces.get(at) is some(partner) and partner.pairs_with(piece))
  } by {
    if @heard.pieces.get(at) is some(partner) { terms.pair_by_a_term([partner], [piece]) }
  }

  @positions.find(terms_of([piece]))
}

// Whether each piece's position is listed under its terms, and nothing else is listed.
spec fn has_positions_of(positions: Catalog, all: [Piece]) -> Bool {
  every at: Int {
    every term: Term {
      positions.lists(at, term) == (all.get(at) is some(piece) and terms.have_term([piece], term))
    }
  }
}

// Whether some pairing of the two names has these figures, and none has better ones.
pub spec fn are_best(figures: Figures, heard: Words, filed: Words) -> Bool {
  opaque
  pairing.none_is_negative(figures)
    and (any chosen: List<Pair> {
      is_pairing(chosen, heard, filed)
        and pairing.are_figures_of(figures, chosen, heard.count, filed.count)
    })
    and every chosen: List<Pair> {
      not is_pairing(chosen, heard, filed)
        or pairing.are_as_good(figures, chosen, heard.count, filed.count)
    }
}

spec fn is_pairing(chosen: [Pair], heard: Words, filed: Words) -> Bool {
  pairing.can_go_together(chosen) and every pair in chosen { is_pair(pair, heard, filed) }
}

spec fn is_pair(pair: Pair, heard: Words, filed: Words) -> Bool {
  any a in heard.pieces {
    any b in filed.pieces { joins(pair, a, b) }
  }
}

spec fn joins(pair: Pair, heard: Piece, filed: Piece) -> Bool {
  pair.heard == heard.span and pair.filed == filed.span and heard.pairs_at(filed, pair.cost)
}

// Whether the pair of these two pieces is here, if they have one.
spec fn include(pairs: [Pair], heard: Piece, filed: Piece) -> Bool {
  not heard.pairs_with(filed) or any pair in pairs { joins(pair, heard, filed) }
}

pub proof fn best_are_unique(a: Figures, b: Figures, heard: Words, filed: Words) {
  require are_best(a, heard, filed), are_best(b, heard, filed)
  claim a == b
}

pub proof fn best_need_a_pair(figures: Figures, heard: Words, filed: Words) {
  require are_best(figures, heard, filed)
  claim pieces.have_a_pair(heard.pieces, filed.pieces)
}

pub proof fn wholes_pair_exactly(heard: Words, filed: Words, letters: Str) {
  require heard.has_whole(letters), filed.has_whole(letters)
  claim pieces.have_a_pair(heard.pieces, filed.pieces)
  claim every figures: Figures {
    if are_best(figures, heard, filed) { figures == pairing.exact }
  }

  spec pair = Pair {
    heard: Span { start: 0, end: heard.count },
    filed: Span { start: 0, end: filed.count },
    cost: 0,
  }

  prove pairing.is_in_order([pair], 0) and is_pairing([pair], heard, filed)
}
