// Finds people by their full names. README.md says how names are compared.

part of soundkeys

// Names, each under an id of the caller's.
pub type Index { rules: Rules, key_limit: Limit, filed: Map<Int, ParsedName>, catalog: Catalog }
  // The catalog has what's filed now, and nothing that was removed or replaced.
  claim every id: Int {
    every term: Term {
      @catalog.lists(id, term) == (@filed.get(id) is some(filed) and terms.is_term_of(term, filed))
    }
  }
  claim every pub method {
    if (old self).is_current() { @is_current() }
  }

pub data Match {
  id: Int,
  // This is exactly as it was filed.
  name: Text,
  figures: Figures,
}

pub data Matches {
  // The best comes first. In a tie, a name that only a title's letters make exact comes after the
  // others, and otherwise the lower id goes first.
  ranked: List<Match>,
  // Whether there were more matches than the search's limit allowed.
  is_cut_off: Bool,
}

pub const default_search_limit: Limit = 10

// Each piece of a name gets at most `key_limit` keys, and a key beyond that finds nobody.
pub fn Index.new(take rules: Rules, key_limit: Limit = default_limit) -> Index {
  claim result.reads_by(rules, key_limit) and result.is_current()
  claim every id: Int { result.name_under(id) is none }

  Index { rules, key_limit, filed: Map(), catalog: Catalog.new() }
}

// Files a name, in place of any that the id has.
pub fn Index.file(edit self, id: Int, name: Str) {
  claim terminates
  claim @name_under(id) == name and @differs_only_in(id, old self)

  @remove(id)
  filed = pieces.read_name(name, @rules.book, @key_limit)
  @catalog.add(id, terms_of_name(filed))
  @filed[id] = filed
}

// Returns whether the id was there.
pub fn Index.remove(edit self, id: Int) -> ignorable Bool {
  claim terminates
  claim result == ((old self).name_under(id) is not none)
  claim @name_under(id) is none and @differs_only_in(id, old self)

  filed = @filed.swap_remove(id) else return false
  @catalog.remove(id, terms_of_name(filed))
  true
}

// Returns the filed names that are most like the one that was heard.
pub fn Index.search(self, heard: Str, limit: Limit = default_search_limit) -> Matches {
  spec wanted = pieces.read_name(heard, @rules.book, @key_limit)

  claim terminates
  claim @is_answer(result, wanted, limit)

  // This lets a proof about a search speak of the heard name's pieces.
  claim pieces.read_name(heard, @rules.book, @key_limit) returns _

  parsed = pieces.read_name(heard, @rules.book, @key_limit)
  var ranks = @score_all(@candidates(parsed), parsed)
  spec unsorted = ranks
  ranks.sort()
  proof any_order_has_all_ranks(self, parsed, unsorted, ranks)
  matches = @first_matches(ranks, limit)
  proof first_ranks_are_the_answer(self, parsed, ranks, matches, limit)
  matches
}
