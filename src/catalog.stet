// Finds the pieces that pair with a given one, without looking at any others.
import ./pieces { Piece }

// Two pieces pair just when they share one of these.
type Term = letters(Text) | key(Text)

// Holds pieces under ids. Several may have the same one.
pub type Catalog { ids: Map<Term, Set<Int>> }

pub fn Catalog.new() -> Catalog { Catalog { ids: Map() } }

pub fn Catalog.add(edit self, id: Int, added: [Piece]) {
  for term in terms_of(added) { @ids.get_or_insert(term, Set()).add(id) }
}

// This has to be given all of the id's pieces.
pub fn Catalog.remove(edit self, id: Int, removed: [Piece]) {
  for term in terms_of(removed) {
    // The term is gone already if two of the pieces have it, and no other id does.
    edit ids = @ids.get(term) else continue
    ids.swap_remove(id)
    if ids.is_empty() { @ids.swap_remove(term) }
  }
}

// Returns the ids of the pieces that pair with any of these.
pub fn Catalog.find(self, wanted: [Piece]) -> Set<Int> {
  var found = Set<Int>()
  for term in terms_of(wanted) {
    if @ids.get(term) is some(ids) { found.add_all(ids) }
  }

  found
}

fn terms_of(all: [Piece]) -> List<Term> {
  var terms = List<Term>()
  for piece in all {
    terms.push(:letters(piece.letters))
    for key in piece.keys {
      if not key.is_empty() { terms.push(:key(key)) }
    }
  }

  terms
}
