// Finds the pieces that pair with a given one, without looking at any others.
import ./pieces { Piece }

// Two pieces pair just when they share one of these.
type Term = letters(Text) | key(Text)

// Holds pieces under ids. Several may have the same one.
pub type Catalog { ids: Map<Term, Set<Int>> }

pub fn Catalog.new() -> Catalog {
  claim every id: Int { result.holds(id, []) }

  Catalog { ids: Map() }
}

pub fn Catalog.add(edit self, id: Int, added: [Piece]) {
  claim if (old self).holds(id, []) { @holds(id, added) }
  claim @differs_only_in(id, old self)

  terms = terms_of(added)
  for done, term in terms {
    invariant every other: Int {
      every listed: Term {
        @lists(other, listed)
          == ((old self).lists(other, listed) or (other == id and terms[..done].has(listed)))
      }
    }

    @ids.get_or_insert(term, Set()).add(id)
  }
}

// This has to be given all of the id's pieces.
pub fn Catalog.remove(edit self, id: Int, removed: [Piece]) {
  claim if (old self).holds(id, removed) { @holds(id, []) }
  claim @differs_only_in(id, old self)

  terms = terms_of(removed)
  for done, term in terms {
    invariant every other: Int {
      every listed: Term {
        @lists(other, listed)
          == ((old self).lists(other, listed) and not (other == id and terms[..done].has(listed)))
      }
    }

    // The term is gone already if two of the pieces have it, and no other id does.
    edit ids = @ids.get(term) else continue
    ids.swap_remove(id)
    if ids.is_empty() { @ids.swap_remove(term) }
  }
}

// Returns the ids of the pieces that pair with any of these.
pub fn Catalog.find(self, wanted: [Piece]) -> Set<Int> {
  claim every id: Int {
    every held: List<Piece> {
      if @holds(id, held) { result.has(id) == pieces.have_a_pair(wanted, held) }
    }
  } by {
    pair_by_a_term(wanted, held)
  }

  var found = Set<Int>()
  terms = terms_of(wanted)
  for done, term in terms {
    invariant every id: Int {
      found.has(id) == any listed in terms[..done] { @lists(id, listed) }
    }

    if @ids.get(term) is some(ids) { found.add_all(ids) }
  }

  found
}

fn terms_of(all: [Piece]) -> List<Term> {
  claim every term: Term { result.has(term) == have_term(all, term) }

  var terms = List<Term>()
  for done, piece in all {
    invariant every term: Term { terms.has(term) == have_term(all[..done], term) }

    terms.push(:letters(piece.letters))
    spec before = terms
    for place, key in piece.keys {
      invariant every term: Term {
        terms.has(term)
          == (before.has(term)
            or (term is :key(text) and not text.is_empty() and piece.keys[..place].has(text)))
      }

      if not key.is_empty() { terms.push(:key(key)) }
    }
  }

  terms
}

// Whether the id is listed under the terms of these pieces, and no others.
pub spec fn Catalog.holds(self, id: Int, held: [Piece]) -> Bool {
  opaque
  every term: Term { @lists(id, term) == have_term(held, term) }
}

pub spec fn Catalog.differs_only_in(self, id: Int, before: Catalog) -> Bool {
  every other: Int {
    every held: List<Piece> {
      if other != id and before.holds(other, held) { @holds(other, held) }
    }
  }
}

spec fn Catalog.lists(self, id: Int, term: Term) -> Bool {
  @ids.get(term) is some(ids) and ids.has(id)
}

spec fn have_term(all: [Piece], term: Term) -> Bool {
  any piece in all { has_term(piece, term) }
}

spec fn has_term(piece: Piece, term: Term) -> Bool {
  match term {
    :letters(letters) => letters == piece.letters
    :key(key) => not key.is_empty() and piece.keys.has(key)
  }
}

proof fn pair_by_a_term(these: [Piece], those: [Piece]) {
  claim pieces.have_a_pair(these, those)
    == any term: Term { have_term(these, term) and have_term(those, term) }

  prove every piece in these {
    have_term(these, :letters(piece.letters))
      and every key in piece.keys { key.is_empty() or have_term(these, :key(key)) }
  }
}
