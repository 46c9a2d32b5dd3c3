// What a piece or a name is looked up by. Two pieces pair, and two names match, just when they
// share a term.
import ./pieces { ParsedName, Piece }

pub type Term =
  // The letters of a piece, or one of its keys.
  | letters(Text)
  | key(Text)
  // All of a name's letters, titles included.
  | whole_name(Text)

pub fn terms_of_name(parsed: ParsedName) -> List<Term> {
  claim every term: Term { result.has(term) == is_term_of(term, parsed) }

  var terms = terms_of(parsed.words.pieces)
  if not parsed.letters.is_empty() { terms.push(:whole_name(parsed.letters)) }
  terms
}

pub fn terms_of(all: [Piece]) -> List<Term> {
  claim every term: Term { result.has(term) == have_term(all, term) }

  // Most pieces have a key or two, so this saves growing the list.
  var terms = List<Term>()
  terms.reserve(4 * all.size)
  for done, piece in all {
    // The list has just the terms of the pieces so far.
    invariant every term: Term { terms.has(term) == have_term(all[..done], term) }

    terms.push(:letters(piece.letters))
    spec before = terms
    for place, key in piece.keys {
      invariant every term: Term {
        terms.has(term)
          == (before.has(term)
            or (term is :key(text) and not text.is_empty() and piece.keys[..place].has(text)))
      }

      if not key.is_empty() { terms.push(:key(key)) }
    }
  }

  terms
}

pub spec fn have_term(all: [Piece], term: Term) -> Bool {
  any piece in all { has_term(piece, term) }
}

spec fn has_term(piece: Piece, term: Term) -> Bool {
  match term {
    :letters(letters) => letters == piece.letters
    :key(key) => not key.is_empty() and piece.keys.has(key)
    :whole_name(_) => false
  }
}

pub spec fn is_term_of(term: Term, parsed: ParsedName) -> Bool {
  if term is :whole_name(letters) {
    not letters.is_empty() and letters == parsed.letters
  } else {
    have_term(parsed.words.pieces, term)
  }
}

pub proof fn pair_by_a_term(these: [Piece], those: [Piece]) {
  claim pieces.have_a_pair(these, those)
    == any term: Term { have_term(these, term) and have_term(those, term) }

  prove every piece in these {
    have_term(these, :letters(piece.letters))
      and every key in piece.keys { key.is_empty() or have_term(these, :key(key)) }
  }
}

pub proof fn match_by_a_term(heard: ParsedName, filed: ParsedName) {
  claim (heard.has_letters_of(filed) or pieces.have_a_pair(heard.words.pieces, filed.words.pieces))
    == any term: Term { is_term_of(term, heard) and is_term_of(term, filed) }

  pair_by_a_term(heard.words.pieces, filed.words.pieces)
  prove heard.letters.is_empty() or is_term_of(:whole_name(heard.letters), heard)
}
