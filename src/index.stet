// Finds people by their full names. README.md says how names are compared.

part of soundkeys

// Names, each under an id of the caller's.
pub type Index { rules: Rules, key_limit: Limit, filed: Map<Int, ParsedName>, catalog: Catalog }
  // The catalog has what's filed now, and nothing that was removed or replaced.
  claim every id: Int {
    every term: Term {
      @catalog.lists(id, term) == (@filed.get(id) is some(filed) and terms.is_term_of(term, filed))
    }
  }
  claim every pub method {
    if (old self).is_current() { @is_current() }
  }

pub data Match {
  id: Int,
  // This is exactly as it was filed.
  name: Text,
  figures: Figures,
}

pub data Matches {
  // The best comes first. In a tie, a name that only a title's letters make exact comes after the
  // others, and otherwise the lower id goes first.
  ranked: List<Match>,
  // Whether there were more matches than the search's limit allowed.
  is_cut_off: Bool,
}

pub const default_search_limit: Limit = 10

// Each piece of a name gets at most `key_limit` keys, and a key beyond that finds nobody.
pub fn Index.new(take rules: Rules, key_limit: Limit = default_limit) -> Index {
  claim result.reads_by(rules, key_limit) and result.is_current()
  claim every id: Int { result.name_under(id) is none }

  Index { rules, key_limit, filed: Map(), catalog: Catalog.new() }
}

// Files a name, in place of any that the id has.
pub fn Index.file(edit self, id: Int, name: Str) {
  claim terminates
  claim @name_under(id) == name and @differs_only_in(id, old self)

  @remove(id)
  filed = pieces.read_name(name, @rules.book, @key_limit)
  @catalog.add(id, terms_of_name(filed))
  @filed[id] = filed
}

// Returns whether the id was there.
pub fn Index.remove(edit self, id: Int) -> ignorable Bool {
  claim terminates
  claim result == ((old self).name_under(id) is not none)
  claim @name_under(id) is none and @differs_only_in(id, old self)

  filed = @filed.swap_remove(id) else return false
  @catalog.remove(id, terms_of_name(filed))
  true
}

// Returns the filed names that are most like the one that was heard.
pub fn Index.search(self, heard: Str, limit: Limit = default_search_limit) -> Matches {
  spec name = pieces.read_name(heard, @rules.book, @key_limit)

  claim terminates
  claim @is_answer(result, name, limit)

  // This lets a proof about a search speak of the heard name's pieces.
  claim pieces.read_name(heard, @rules.book, @key_limit) returns _

  parsed = pieces.read_name(heard, @rules.book, @key_limit)
  wanted = Query.new(parsed.words)

  var ranked = List<Match>(), needing_titles = Set<Int>()
  ids = @candidates(parsed)
  for id in ids {
    invariant every found in ranked {
      @is_match(found, name) and ids.has(found.id) and not _rest.has(found.id)
    }

    invariant every other: Int {
      needing_titles.has(other)
        == (ids.has(other) and not _rest.has(other) and @needs_titles(other, name))
    }

    filed = @filed[id]
    paired = wanted.compare(filed.words)

    // A name's own letters have to find it, so "Drlee" finds "Dr Lee", and "Mrs" finds "Mrs".
    if paired != exact and parsed.has_letters_of(filed) {
      ranked.push(Match { id, name: filed.name, figures: exact })
      needing_titles.add(id)
    } else if paired is some(figures) {
      ranked.push(Match { id, name: filed.name, figures })
    }
  }

  ranked.sort_by(found => (found.figures, needing_titles.has(found.id), found.id))
  prove have_distinct_ids(ranked)
  prove every id in ids {
    any found in ranked { found.id == id }
  }

  is_cut_off = ranked.size > limit
  proof first_are_the_best(self, name, ranked, min(limit, ranked.size))
  ranked.truncate(limit)
  Matches { ranked, is_cut_off }
}

// Returns the ids of the names that match, without looking at any others.
fn Index.candidates(self, heard: ParsedName) -> Set<Int> {
  claim every id: Int { result.has(id) == @is_found(id, heard) } by {
    if @filed.get(id) is some(filed) { terms.match_by_a_term(heard, filed) }
  }

  @catalog.find(terms_of_name(heard))
}
